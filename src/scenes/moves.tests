// The writes of a client that a designer has moved to another version.
import server/scenarios { Reply, TestClient, kill, start }
import /src/main { with_server }
import ./calls {
  add_client, create, expect_written_back, join, path_of, post, publish, put, race, refusal, repin,
  signed_in, under_key,
}
import ./ops { add_customer, add_person, rename, rename_name }
import ./setups { Trio, paused_ada, with_trio }

with scenarios

test "what a client read before it was moved isn't taken for its new version" {
  with_server(() => {
    _ = publish("2026-01-01", [add_customer])
    joined = add_client("ann")
    ann = signed_in(joined)
    path = create(ann, `{"name":"Ada"}`)
    seen = ann.get(path).body

    _ = publish("2026-02-01", [rename_name])
    _ = repin(joined.text_at("id"), "2026-02-01")
    expect ann.put(path, seen).text_at("error") == "wrong_version"
    expect ann.get(path).text_at("fields.full_name") == "Ada"
  })
}

test "a client that's been moved names its version in every write, even once it's moved back" {
  with_trio(Trio { a, a_id, m, m_id, b } => {
    (ada, al) = (create(b, paused_ada), `{"name":"Al"}`)
    _ = repin(m_id, "2026-02-01")
    for refused in [
      post(m, al),
      m.post("/records/customer", `{"version":null,"fields":` + al + "}"),
      post(m, `{"name":7}`),
      m.delete(ada),
    ] {
      expect refusal(refused) == "409 version_required"
    }

    expect put(m, "{ada}0", al).status() == 404
    expect refusal(m.put(ada, `{"id":"0","fields":{}}`)) == "400 bad_request id"
    expect refusal(m.put(ada, `{"revision":2,"fields":{}}`)) == "409 version_required"
    added = post(m, al, version: "2026-02-01")
    expect added.status() == 201
    expect m.delete("{path_of(added)}?version=2026-02-01").status() == 204

    _ = repin(m_id, "2026-01-01")
    _ = repin(a_id, "2026-01-01")
    kill()
    start([])
    expect refusal(post(m, al)) == "409 version_required"
    expect post(a, al).status() == 201 and post(b, al).status() == 201
  })
}

test "an edit that crosses a move can't erase what its client hadn't been shown" {
  with_trio(Trio { m, m_id, b, .. } => {
    ada = create(b, paused_ada)
    (before, seen) = (b.get(ada), m.get(ada).json_at("fields"))
    _ = repin(m_id, "2026-02-01")

    members = `"revision":1,"fields":` + seen + "}"
    expect refusal(m.put(ada, "\{" + members)) == "409 version_required"
    expect refusal(m.put(ada, `{"version":"2026-01-01",` + members)) == "409 wrong_version"
    expect b.get(ada).body == before.body
    expect before.text_at("fields.status") == "paused" and before.text_at("fields.phone") == "555"
    expect_written_back(m, ada, revision: 1)
  })
}

test "a write that names no version erases nothing, if its client is moved at the same time" {
  is_delete = each(false, true)
  with_trio(Trio { m, m_id, b, .. } => {
    ada = create(b, paused_ada)
    (before, seen) = (b.get(ada).body, m.get(ada).json_at("fields"))
    (moved, written) = race(
      () => repin(m_id, "2026-02-01"),
      () => if is_delete { m.delete(ada) } else { put(m, ada, seen) },
    )

    expect moved.status() == 200 and b.get(ada).body == before
    if written.status() == 200 {
      expect not is_delete and written.text_at("version") == "2026-01-01"
    } else if refusal(written) != "409 version_required" {
      expect is_delete and refusal(written) == "409 would_erase"
    }
  })
}

const swap_names: List<Text> = [
  rename("first", to: "spare", kind: "person"),
  rename("last", to: "first", kind: "person"),
  rename("spare", to: "last", kind: "person"),
  rename("visits", to: "calls", kind: "person"),
]

// Runs a scene in which 2026-02-01 has swapped a person's names. It's given two clients who are
// still pinned to 2026-01-01, and the first one's id.
fn with_swapped_names(scene: fn(TestClient, TestClient, Str)) {
  with_server(() => {
    _ = publish("2026-01-01", [add_person])
    (joined, bo) = (add_client("ann"), join("bo"))
    expect publish("2026-02-01", swap_names).status() == 201
    scene(signed_in(joined), bo, joined.text_at("id"))
  })
}

test "a new record that crosses a move is refused, and isn't stored with its names swapped" {
  with_swapped_names((ann, bo, ann_id) => {
    (people, retrying) = ("/records/person", under_key(ann, "once"))
    mary = `{"first":"Mary","last":"Shelley"}`
    expect post(retrying, mary, kind: "person", version: "2026-01-01").status() == 201
    listed = bo.get(people)
    expect listed.int_at("records.size") == 1

    _ = repin(ann_id, "2026-02-01")
    expect refusal(post(retrying, mary, kind: "person", version: "2026-01-01"))
      == "409 already_done"
    expect refusal(post(ann, mary, kind: "person", version: "2026-01-01")) == "409 wrong_version"
    expect refusal(post(ann, `{"visits":1}`, kind: "person", version: "2026-01-01"))
      == "409 wrong_version"
    expect bo.get(people).body == listed.body

    expect refusal(post(bo, "\{}", kind: "person", version: "2026-02-01")) == "409 wrong_version"
    expect refusal(post(bo, "\{}", kind: "person", version: "soon")) == "400 bad_request version"
    expect bo.post(people, `{"version":null,"fields":{}}`).status() == 201

    jane = post(
      ann,
      `{"last":"Jane","first":"Austen","calls":3.0}`,
      kind: "person",
      version: "2026-02-01",
    )
    expect jane.status() == 201
    expect bo.get(path_of(jane, kind: "person")).json_at("fields")
      == `{"first":"Jane","last":"Austen","visits":3,"scores":[]}`
  })
}

// Each of `with_swapped_names`' dates, and how it writes the same person.
const ada_by_date: List<(Text, Text)> = [
  ("2026-01-01", `{"first":"Ada","last":"Byron"}`),
  ("2026-02-01", `{"first":"Byron","last":"Ada"}`),
]

// Sends a new person, or an edit of the one at `path`.
fn write_person(client: TestClient, is_new: Bool, path: Str, fields: Str, version: Str?) -> Reply {
  if is_new {
    post(client, fields, kind: "person", version)
  } else {
    put(client, path, fields, version)
  }
}

fn add_blank_person(client: TestClient) -> Text { create(client, "\{}", kind: "person") }

// Returns whether a write saved Ada Byron, as a client on 2026-01-01 reads it.
fn saved_ada(reader: TestClient, written: Reply) -> Bool {
  saved = reader.get(path_of(written, kind: "person"))
  saved.text_at("fields.first") == "Ada" and saved.text_at("fields.last") == "Byron"
}

test "any write that names a version is read in that one, or refused whatever its fields are" {
  (is_new, (pin, ada)) = (each(true, false), ada_by_date[each(0, 1)])
  with_swapped_names((ann, bo, ann_id) => {
    _ = repin(ann_id, pin)
    path = add_blank_person(bo)
    before = bo.get("/records/person").body
    for named in ["0001-01-01", "2026-01-01", "2026-01-15", "2026-02-01", "9999-12-31"] {
      if named == pin { continue }
      for fields in [ada[..], "\{}", `{"visits":1}`, `{"calls":1}`, `{"first":7}`, "[]", "null"] {
        refused = write_person(ann, is_new, path, fields, version: named)
        expect refusal(refused) == "409 wrong_version"
        expect refused.text_at("message")
          == "you're pinned to another version, so write in the one that GET /shapes gives"
        expect bo.get("/records/person").body == before
      }
    }

    expect saved_ada(bo, write_person(ann, is_new, add_blank_person(bo), ada, version: pin))

    // One that names no version is read in the caller's own, if that's the only one it has had.
    unnamed = write_person(ann, is_new, add_blank_person(bo), ada, version: none)
    if pin == "2026-01-01" {
      expect saved_ada(bo, unnamed)
    } else {
      expect refusal(unnamed) == "409 version_required"
    }
  })
}

test "a write that names a version isn't read in another, if its client is moved at the same time" {
  (is_new, start) = (each(true, false), each(0, 1))
  ((date, ada), (target, _)) = (ada_by_date[start], ada_by_date[1 - start])
  with_swapped_names((ann, bo, ann_id) => {
    _ = repin(ann_id, date)
    path = add_blank_person(bo)
    before = bo.get("/records/person").body
    (written, moved) =
      race(() => write_person(ann, is_new, path, ada, version: date), () => repin(ann_id, target))

    expect moved.status() == 200
    if written.status() < 300 {
      expect saved_ada(bo, written)
    } else {
      expect refusal(written) == "409 wrong_version"
      expect bo.get("/records/person").body == before
    }
  })
}
