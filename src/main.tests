// These tests run the real server on a simulated network, disk and clock. It's 2027-03-01 there.
import json
import random
import server/request_search
import server/scenarios { Reply, TestClient, kill, move_clock, start }
import ./model { pick }
import ./scenes/access { set_up_clients }
import ./scenes/calls {
  add_client, at_once, create, designer, expect_written_back, join, path_of, post, publish, put,
  put_changed, race, record_body, refusal, repin, signed_in, under_key,
}
import ./scenes/ops {
  add_customer, add_field, add_kind, add_order, add_person, add_plan, limit, make_list, nest_city,
  rename, rename_name, retire,
}
import ./scenes/setups { Trio, paused_ada, with_first_client, with_trio, with_two_versions }

with scenarios

pub const designer_token = "a-token-for-the-tests-only"

pub fn with_server(scene: fn()) {
  scenarios.run(main, settings: ["DESIGNER_TOKENS=dana:{designer_token}"], scene)
}

test "a limit is among its version's changes, and in the shapes from then on" {
  with_first_client(ann => {
    before = ann.get("/shapes").body
    change = limit("city", 100_000)
    expect publish("2026-02-01", [change.replace("}", ".0}")]).json_at("changes") == "[{change}]"
    _ = publish("2026-03-01", [rename_name])
    kill()
    start([])

    city = `{"field":"city","type":"text","required":false,"list":false,"max_length":100000}`
    shown = designer().get("/versions/2026-02-01")
    expect shown.json_at("version.changes") == "[{change}]"
    expect shown.json_at("kinds.customer.1") == city
    expect join("bo").get("/shapes").json_at("kinds.customer.1") == city
    expect ann.get("/shapes").body == before and not before.contains("max_length")
  })
}

test "a limit is a whole number in its range, and a field can't be declared with one" {
  with_first_client(_ => {
    for wrong in ["0", "-1", "100001", "5.5", "5e0", `"5"`, "null"] {
      refused = publish("2026-02-01", [limit("name", 5).replace("5", wrong)])
      expect refused.status() == 400 and refused.text_at("field") == "changes[0].max_length"
    }

    members = `"field":"note","type":"text","max_length":5`
    expect refusal(publish("2026-02-01", [add_field(members)]))
      == "400 unknown_name changes[0].max_length"
    expect refusal(publish("2026-02-01", [add_kind("k", ["\{" + members + "}"])]))
      == "400 unknown_name changes[0].fields[0].max_length"
    expect designer().get("/versions").int_at("versions.size") == 1
  })
}

test "a longer text that's already there can be written back, but not changed or copied" {
  with_first_client(ann => {
    earlier = create(ann, `{"name":"Alexandra"}`)
    _ = publish("2026-02-01", [limit("name", 5), limit("city", 5)])
    bo = join("bo")
    for path in [earlier, create(ann, `{"name":"Alexandra"}`)] {
      expect_written_back(bo, path, revision: 1)
      in_oslo = `{"name":"Alexandra","city":"Oslo"}`
      expect put(bo, path, in_oslo).int_at("revision") == 2
      expect refusal(put_changed(bo, path, "Alexandra", "Alexandr")) == "422 invalid_field name"
      expect refusal(put_changed(bo, path, "Oslo", "Alexandra")) == "422 invalid_field city"
      expect refusal(post(bo, in_oslo)) == "422 invalid_field name"
      expect ann.get(path).json_at("fields") == `{"name":"Alexandra","city":"Oslo","email":null}`

      // Once it's been replaced, Bo can't bring it back.
      expect put_changed(ann, path, "Alexandra", "Cassandra").int_at("revision") == 3
      expect refusal(put(bo, path, in_oslo)) == "422 invalid_field name"
      expect bo.delete(path).status() == 204
    }
  })
}

test "an edit can keep a long item that its client is shown, but not copy one that it can't see" {
  with_first_client(_ => {
    _ = publish("2026-02-01", [limit("email", 3)])
    single = join("bo")
    _ = publish("2026-03-01", [make_list("email")])
    strict = join("cy")
    _ = publish("2026-04-01", [limit("email", 9)])
    path = create(join("di"), `{"name":"Ada","email":["first@x","second@x"]}`)
    expect_written_back(single, path, revision: 1)
    expect_written_back(strict, path, revision: 1)

    expect refusal(put_changed(single, path, "first@x", "second@x")) == "422 invalid_field email"
    expect put_changed(single, path, "first@x", "a@x").status() == 200
    expect strict.get(path).json_at("fields.email") == `["a@x","second@x"]`
    expect put_changed(strict, path, "a@x", "c@x").json_at("fields.email") == `["c@x","second@x"]`
    expect refusal(put_changed(strict, path, "c@x", "second@x")) == "422 invalid_field email[1]"
    expect put_changed(strict, path, "second@x", "b@x").json_at("fields.email") == `["c@x","b@x"]`
  })
}

test "a default that's over a client's limit can be written back, but not sent in a new record" {
  with_first_client(ann => {
    earlier = create(ann, `{"name":"Ada"}`)
    add_note = add_field(`"field":"note","type":"text","required":true,"default":"unknown"`)
    expect publish("2026-02-01", [add_note, limit("note", 3)]).status() == 201
    bo = join("bo")
    expect publish("2026-03-01", [limit("note", 7), retire("note", `"retired"`)]).status() == 201

    for (path, note) in [
      (earlier, "unknown"),
      (create(ann, `{"name":"Ada"}`), "unknown"),
      (create(join("cy"), `{"name":"Ada"}`), "retired"),
    ] {
      seen = bo.get(path)
      expect seen.text_at("fields.note") == note
      expect_written_back(bo, path, revision: 1)
      expect refusal(post(bo, seen.json_at("fields"))) == "422 invalid_field note"
    }
  })
}

test "writing back a longer text never restores one that's shortened at the same time" {
  with_first_client(ann => {
    path = create(ann, `{"name":"Alexandra"}`)
    _ = publish("2026-02-01", [limit("name", 5)])
    bo = join("bo")
    (shortened, written_back) =
      race(() => put(ann, path, `{"name":"Al"}`), () => put(bo, path, `{"name":"Alexandra"}`))

    expect shortened.int_at("revision") == 2 and ann.get(path).body == shortened.body
    if written_back.status() == 200 {
      expect written_back.int_at("revision") == 1
    } else {
      expect refusal(written_back) == "422 invalid_field name"
    }
  })
}

const add_tagged_customer = add_kind("customer", [
  `{"field":"name","type":"text","required":true}`,
  `{"field":"contact.email","type":"text"}`,
  `{"field":"tags","type":"text","list":true}`,
  `{"field":"age","type":"integer"}`,
])

fn expect_bad_limits_refused() {
  for (field, code) in [
    ("age", "not_text"),
    ("contact", "unknown_field"),
    ("nickname", "unknown_field"),
  ] {
    expect refusal(publish("2026-03-01", [limit(field, 5)])) == "422 {code} changes[0]"
  }

  missing = Text(`{"op":"limit_length","kind":"customer","field":"name"}`)
  for change in [limit("name", 0), limit("name", 100_001), missing] {
    refused = publish("2026-03-01", [change])
    expect refused.status() == 400 and refused.text_at("field") == "changes[0].max_length"
  }
}

test "lengths are limited among other changes, and each client keeps its own version's limits" {
  with_server(() => {
    _ = publish("2026-01-01", [add_tagged_customer])
    a = join("a")
    first_shapes = a.get("/shapes").body

    expect publish("2026-02-01", [limit("name", 5), limit("tags", 3)]).status() == 201
    b = join("b")
    expect a.get("/shapes").body == first_shapes
    expect b.get("/shapes").json_at("kinds.customer")
      == `[{"field":"name","type":"text","required":true,"list":false,"max_length":5},`
        + `{"field":"contact.email","type":"text","required":false,"list":false},`
        + `{"field":"tags","type":"text","required":false,"list":true,"max_length":3},`
        + `{"field":"age","type":"integer","required":false,"list":false}]`

    grace = create(b, `{"name":"Grace","tags":["vip",""]}`)
    expect post(b, `{"name":"😀😀😀😀😀"}`).status() == 201
    gracie = post(b, `{"name":"Gracie"}`)
    expect refusal(gracie) == "422 invalid_field name"
    expect gracie.text_at("message") == "name: must be at most 5 characters"
    expect refusal(post(b, `{"name":"Al","tags":["vip","gold"]}`)) == "422 invalid_field tags[1]"
    expect b.get("/records/customer").int_at("records.size") == 2

    before = b.get(grace)
    expect refusal(put_changed(b, grace, "Grace", "Gracie")) == "422 invalid_field name"
    expect b.get(grace).body == before.body and before.int_at("revision") == 1
    gray = put_changed(b, grace, "Grace", "Gray")
    expect gray.status() == 200 and gray.int_at("revision") == 2

    expect a.get(create(a, `{"name":"Alexandra"}`)).text_at("fields.name") == "Alexandra"
    expect_bad_limits_refused()

    expect publish("2026-03-01", [
      rename("name", to: "names"),
      make_list("names"),
      limit("tags", 4),
    ]).status() == 201

    c = join("c")
    expect refusal(post(c, `{"names":["Al","Gracie"]}`)) == "422 invalid_field names[1]"
    expect post(c, `{"names":["Al"],"tags":["gold"]}`).status() == 201
    expect refusal(post(b, `{"name":"Al","tags":["gold"]}`)) == "422 invalid_field tags[0]"

    expect refusal(publish("2026-04-01", [retire("names", `["unknown"]`)]))
      == "422 invalid_default changes[0]"
    add_names = add_field(`"field":"names","type":"text"`)
    expect publish("2026-04-01", [retire("names", `["none"]`), add_names]).status() == 201
    d = join("d")
    expect post(d, `{"names":"Alexandra"}`).status() == 201

    clients = [copy a, copy b, copy c, copy d]
    shapes = clients.map(client => client.get("/shapes").body)
    kill()
    start([])
    expect clients.map(client => client.get("/shapes").body) == shapes
    expect refusal(post(b, `{"name":"Gracie"}`)) == "422 invalid_field name"
  })
}

test "what a client read before it was moved isn't taken for its new version" {
  with_server(() => {
    _ = publish("2026-01-01", [add_customer])
    joined = add_client("ann")
    ann = signed_in(joined)
    path = create(ann, `{"name":"Ada"}`)
    seen = ann.get(path).body

    _ = publish("2026-02-01", [rename_name])
    _ = repin(joined.text_at("id"), "2026-02-01")
    expect ann.put(path, seen).text_at("error") == "wrong_version"
    expect ann.get(path).text_at("fields.full_name") == "Ada"
  })
}

test "a retry that comes after a move isn't answered in the version that was left" {
  with_two_versions(() => {
    joined = add_client("ann")
    retrying = signed_in(joined).with_header("idempotency-key", "once")
    expect post(retrying, `{"full_name":"Ada"}`).status() == 201

    _ = repin(joined.text_at("id"), "2026-01-01")
    retried = post(retrying, `{"full_name":"Ada"}`)
    expect not retried.contains("full_name")
    expect refusal(retried) == "409 already_done"
    expect retrying.get("/records/customer").int_at("records.size") == 1
  })
}

const swap_names: List<Text> = [
  rename("first", to: "spare", kind: "person"),
  rename("last", to: "first", kind: "person"),
  rename("spare", to: "last", kind: "person"),
  rename("visits", to: "calls", kind: "person"),
]

// Runs a scene in which 2026-02-01 has swapped a person's names. It's given two clients who are
// still pinned to 2026-01-01, and the first one's id.
fn with_swapped_names(scene: fn(TestClient, TestClient, Str)) {
  with_server(() => {
    _ = publish("2026-01-01", [add_person])
    (joined, bo) = (add_client("ann"), join("bo"))
    expect publish("2026-02-01", swap_names).status() == 201
    scene(signed_in(joined), bo, joined.text_at("id"))
  })
}

test "a new record that crosses a move is refused, and isn't stored with its names swapped" {
  with_swapped_names((ann, bo, ann_id) => {
    (people, retrying) = ("/records/person", under_key(ann, "once"))
    mary = `{"first":"Mary","last":"Shelley"}`
    expect post(retrying, mary, kind: "person", version: "2026-01-01").status() == 201
    listed = bo.get(people)
    expect listed.int_at("records.size") == 1

    _ = repin(ann_id, "2026-02-01")
    expect refusal(post(retrying, mary, kind: "person", version: "2026-01-01"))
      == "409 already_done"
    expect refusal(post(ann, mary, kind: "person", version: "2026-01-01")) == "409 wrong_version"
    expect refusal(post(ann, `{"visits":1}`, kind: "person", version: "2026-01-01"))
      == "409 wrong_version"
    expect bo.get(people).body == listed.body

    expect refusal(post(bo, "\{}", kind: "person", version: "2026-02-01")) == "409 wrong_version"
    expect refusal(post(bo, "\{}", kind: "person", version: "soon")) == "400 bad_request version"
    expect bo.post(people, `{"version":null,"fields":{}}`).status() == 201

    jane = post(
      ann,
      `{"last":"Jane","first":"Austen","calls":3.0}`,
      kind: "person",
      version: "2026-02-01",
    )
    expect jane.status() == 201
    expect bo.get(path_of(jane, kind: "person")).json_at("fields")
      == `{"first":"Jane","last":"Austen","visits":3,"scores":[]}`
  })
}

// Each of `with_swapped_names`' dates, and how it writes the same person.
const ada_by_date: List<(Text, Text)> = [
  ("2026-01-01", `{"first":"Ada","last":"Byron"}`),
  ("2026-02-01", `{"first":"Byron","last":"Ada"}`),
]

// Sends a new person, or an edit of the one at `path`.
fn write_person(client: TestClient, is_new: Bool, path: Str, fields: Str, version: Str?) -> Reply {
  if is_new {
    post(client, fields, kind: "person", version)
  } else {
    put(client, path, fields, version)
  }
}

fn add_blank_person(client: TestClient) -> Text { create(client, "\{}", kind: "person") }

// Returns whether a write saved Ada Byron, as a client on 2026-01-01 reads it.
fn saved_ada(reader: TestClient, written: Reply) -> Bool {
  saved = reader.get(path_of(written, kind: "person"))
  saved.text_at("fields.first") == "Ada" and saved.text_at("fields.last") == "Byron"
}

test "any write that names a version is read in that one, or refused whatever its fields are" {
  (is_new, (pin, ada)) = (each(true, false), ada_by_date[each(0, 1)])
  with_swapped_names((ann, bo, ann_id) => {
    _ = repin(ann_id, pin)
    path = add_blank_person(bo)
    before = bo.get("/records/person").body
    for named in ["0001-01-01", "2026-01-01", "2026-01-15", "2026-02-01", "9999-12-31"] {
      if named == pin { continue }
      for fields in [ada[..], "\{}", `{"visits":1}`, `{"calls":1}`, `{"first":7}`, "[]", "null"] {
        refused = write_person(ann, is_new, path, fields, version: named)
        expect refusal(refused) == "409 wrong_version"
        expect refused.text_at("message")
          == "you're pinned to another version, so write in the one that GET /shapes gives"
        expect bo.get("/records/person").body == before
      }
    }

    expect saved_ada(bo, write_person(ann, is_new, add_blank_person(bo), ada, version: pin))

    // One that names no version is read in the caller's own, if that's the only one it has had.
    unnamed = write_person(ann, is_new, add_blank_person(bo), ada, version: none)
    if pin == "2026-01-01" {
      expect saved_ada(bo, unnamed)
    } else {
      expect refusal(unnamed) == "409 version_required"
    }
  })
}

test "a write that names a version isn't read in another, if its client is moved at the same time" {
  (is_new, start) = (each(true, false), each(0, 1))
  ((date, ada), (target, _)) = (ada_by_date[start], ada_by_date[1 - start])
  with_swapped_names((ann, bo, ann_id) => {
    _ = repin(ann_id, date)
    path = add_blank_person(bo)
    before = bo.get("/records/person").body
    (written, moved) =
      race(() => write_person(ann, is_new, path, ada, version: date), () => repin(ann_id, target))

    expect moved.status() == 200
    if written.status() < 300 {
      expect saved_ada(bo, written)
    } else {
      expect refusal(written) == "409 wrong_version"
      expect bo.get("/records/person").body == before
    }
  })
}

test "an edit that crosses a move can't erase what its client hadn't been shown" {
  with_trio(Trio { m, m_id, b, .. } => {
    ada = create(b, paused_ada)
    (before, seen) = (b.get(ada), m.get(ada).json_at("fields"))
    _ = repin(m_id, "2026-02-01")

    members = `"revision":1,"fields":` + seen + "}"
    expect refusal(m.put(ada, "\{" + members)) == "409 version_required"
    expect refusal(m.put(ada, `{"version":"2026-01-01",` + members)) == "409 wrong_version"
    expect b.get(ada).body == before.body
    expect before.text_at("fields.status") == "paused" and before.text_at("fields.phone") == "555"
    expect_written_back(m, ada, revision: 1)
  })
}

test "a write that names no version erases nothing, if its client is moved at the same time" {
  is_delete = each(false, true)
  with_trio(Trio { m, m_id, b, .. } => {
    ada = create(b, paused_ada)
    (before, seen) = (b.get(ada).body, m.get(ada).json_at("fields"))
    (moved, written) = race(
      () => repin(m_id, "2026-02-01"),
      () => if is_delete { m.delete(ada) } else { put(m, ada, seen) },
    )

    expect moved.status() == 200 and b.get(ada).body == before
    if written.status() == 200 {
      expect not is_delete and written.text_at("version") == "2026-01-01"
    } else if refusal(written) != "409 version_required" {
      expect is_delete and refusal(written) == "409 would_erase"
    }
  })
}

test "a client that's been moved names its version in every write, even once it's moved back" {
  with_trio(Trio { a, a_id, m, m_id, b } => {
    (ada, al) = (create(b, paused_ada), `{"name":"Al"}`)
    _ = repin(m_id, "2026-02-01")
    for refused in [
      post(m, al),
      m.post("/records/customer", `{"version":null,"fields":` + al + "}"),
      post(m, `{"name":7}`),
      m.delete(ada),
    ] {
      expect refusal(refused) == "409 version_required"
    }

    expect put(m, "{ada}0", al).status() == 404
    expect refusal(m.put(ada, `{"id":"0","fields":{}}`)) == "400 bad_request id"
    expect refusal(m.put(ada, `{"revision":2,"fields":{}}`)) == "409 version_required"
    added = post(m, al, version: "2026-02-01")
    expect added.status() == 201
    expect m.delete("{path_of(added)}?version=2026-02-01").status() == 204

    _ = repin(m_id, "2026-01-01")
    _ = repin(a_id, "2026-01-01")
    kill()
    start([])
    expect refusal(post(m, al)) == "409 version_required"
    expect post(a, al).status() == 201 and post(b, al).status() == 201
  })
}

fn put_tags(client: TestClient, path: Str, tags: Str) -> Reply {
  put(client, path, `{"tags":` + tags + "}")
}

test "someone else's long item doesn't block edits to its list, but can't be copied or brought back" {
  with_trio(Trio { a, b, .. } => {
    path = create(a, `{"tags":["gold","vip"]}`)
    for tags in [`["gold","vip","new"]`, `["vip","gold"]`, `["gold"]`] {
      expect put_tags(b, path, tags).status() == 200 and a.get(path).json_at("fields.tags") == tags
    }

    expect refusal(put_tags(b, path, `["gold","gold"]`)) == "422 invalid_field tags[1]"
    expect refusal(put_tags(b, path, `["blue","gold"]`)) == "422 invalid_field tags[0]"
    expect put_tags(b, path, `["vip"]`).status() == 200
    expect refusal(put_tags(b, path, `["vip","gold"]`)) == "422 invalid_field tags[1]"
  })
}

test "a refusal gives its limit in the singular or the plural" {
  with_trio(Trio { b, .. } => {
    (initial, tags) = (post(b, `{"initial":"Bo"}`), post(b, `{"tags":["gold"]}`))
    expect initial.status() == 422 and tags.status() == 422
    expect initial.text_at("message") == "initial: must be at most 1 character"
    expect tags.text_at("message") == "tags[0]: must be at most 3 characters"
  })
}

test "a write that's made just after a move keeps its reply, until the next move" {
  with_trio(Trio { m, m_id, b, .. } => {
    expect post(under_key(m, "earlier"), "\{}").status() == 201
    move_clock(-30s)  // The store's time then stands still, so the rest is in one millisecond.
    expect post(under_key(b, "once"), "\{}").status() == 201
    _ = repin(m_id, "2026-02-01")

    retrying = under_key(m, "once")
    first = post(retrying, "\{}", version: "2026-02-01")
    again = post(retrying, "\{}", version: "2026-02-01")
    expect first.status() == 201 and again.status() == 201 and again.body == first.body

    _ = repin(m_id, "2026-01-01")
    expect refusal(post(retrying, "\{}", version: "2026-02-01")) == "409 already_done"
  })
}

// Each of `with_two_versions`' dates, and what it calls a customer's name.
const name_by_date: List<(Text, Text)> = [("2026-01-01", "name"), ("2026-02-01", "full_name")]

// A write that a client may send again, and the reply that it got, until the client is moved.
data Sent { method: Text, path: Text, body: Text, reply: Reply? }

fn Sent.send(self, client: TestClient, key: Int) -> Reply {
  under_key(client, "{key}").call(@method, @path, @body)
}

fn header_names(reply: Reply) -> List<Text> {
  reply.header_text.lines().map(line => Text(line.cut(':').0)).sorted()
}

// The clock may be set back, by so little that the store's time stands still, or by more.
test "through any moves and retries, a client is answered in the version it has now" (seed: u32) {
  with_two_versions(() => {
    joined = add_client("ann")
    (ann, bo) = (signed_in(joined), join("bo"))
    path = create(bo, `{"full_name":"Ada"}`)
    var rng = random.new(seed), pin = 1, writes = List<Sent>()
    for round in 0..6 {
      (date, name) = name_by_date[pin]
      body = record_body(json.object().put(name, "Ada {writes.size}").finish(), version: date)
      spare = create(under_key(bo, "{round}"), `{"full_name":"Bob"}`)
      move_clock(pick(edit rng, [0s, -5s, -10m, 10m]))
      var write = pick(edit rng, [
        Sent { method: "POST", path: "/records/customer", body, reply: none },
        Sent { method: "PUT", path, body, reply: none },
        Sent { method: "DELETE", path: "{spare}?version={date}", body: "", reply: none },
      ])

      first = write.send(ann, key: writes.size)
      expect if write.method == "DELETE" {
        first.status() == 204
      } else {
        first.text_at("version") == date
      }

      write.reply = first
      writes.push(write)

      // A move to the version that it already has changes nothing.
      target = rng.below(2)
      expect repin(joined.text_at("id"), name_by_date[target].0).status() == 200
      if target != pin {
        for edit earlier in writes { earlier.reply = none }
      }

      pin = target
      if rng.below(6) == 0 {
        kill()
        start([])
      }

      stored = bo.get("/records/customer").body
      for key, earlier in writes {
        again = earlier.send(ann, key)
        expect again.header("x-already-done") == "1"
        if earlier.reply is some(reply) {
          expect again.status() == reply.status() and again.body == reply.body
          expect earlier.method == "DELETE" or again.text_at("version") == name_by_date[pin].0
          expect header_names(again) == (header_names(reply) + ["x-already-done"]).sorted()
        } else {
          expect refusal(again) == "409 already_done"
        }
      }

      expect bo.get("/records/customer").body == stored
    }
  })
}

test "what's kept for a retry doesn't show in a client's replies" {
  with_trio(Trio { m, m_id, .. } => {
    (retrying, joining) = (under_key(m, "once"), under_key(designer(), "once"))
    (added, joined) = (post(retrying, "\{}"), joining.post("/clients", `{"name":"c"}`))
    expect header_names(added) == header_names(joined)
      and added.header("content-type") == "application/json"
    expect header_names(m.delete(create(m, "\{}")))
      == header_names(designer().delete("/clients/{joined.text_at("id")}"))

    // The library itself withholds the second, which had a key in it.
    _ = repin(m_id, "2026-02-01")
    (moved, secret) = (post(retrying, "\{}"), joining.post("/clients", `{"name":"c"}`))
    expect refusal(moved) == "409 already_done" and moved.body == secret.body
    expect header_names(moved) == header_names(secret)
  })
}

test "a write and its retry are done once, if their client is moved at the same time" {
  with_trio(Trio { m, m_id, b, .. } => {
    expect post(under_key(m, "earlier"), "\{}").status() == 201
    move_clock(-30s)
    retrying = under_key(m, "once")
    replies = at_once(3, i => {
      if i == 0 { repin(m_id, "2026-02-01") } else { post(retrying, "\{}", version: "2026-02-01") }
    })

    last = post(retrying, "\{}", version: "2026-02-01")
    expect last.status() == 201 and b.get("/records/customer").int_at("records.size") == 2
    for reply in replies[1..] {
      expect reply.body == last.body or refusal(reply) == "409 wrong_version"
    }
  })
}

// This runs many times, each with a different crash, power loss or disk fault.
test "whatever fails, a version is published whole, and a retry adds no second record" {
  with_first_client(ann => {
    retrying = under_key(ann, "once")
    changes = [rename_name, nest_city, add_order, add_plan, retire("email")]
    (published, created) =
      simulate(() => (publish("2026-02-01", changes), post(retrying, `{"name":"Ada"}`)))

    again = publish("2026-02-01", changes).status()
    expect again == 409 or (again == 201 and published.end is not :status(201))
    retried = post(retrying, `{"name":"Ada"}`)
    expect retried.status() == 201
    if created.end is :status(201) { expect retried.body == created.body }

    bo = join("bo")
    records = bo.get("/records/customer")
    expect records.int_at("records.size") == 1
    expect records.json_at("records.0.fields")
      == `{"full_name":"Ada","address":{"city":null},"plan":"basic"}`
    expect bo.get("/records/order").status() == 200
  })
}

// This sends thousands of generated requests, and fails if one panics or gets a 500.
test "no sequence of requests breaks a rule" (seed: request_search.Seed) {
  request_search.run(with_two_versions, seed, set_up_clients)
}
