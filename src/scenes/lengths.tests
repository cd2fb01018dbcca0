// Limits on the length of a text.
import server/scenarios { Reply, TestClient, kill, start }
import /src/main { with_server }
import ./calls {
  create, designer, expect_written_back, join, post, publish, put, put_changed, race, refusal,
}
import ./ops { add_field, add_kind, limit, make_list, rename, rename_name, retire }
import ./setups { Trio, with_first_client, with_trio }

with scenarios

test "a limit is among its version's changes, and in the shapes from then on" {
  with_first_client(ann => {
    before = ann.get("/shapes").body
    change = limit("city", 100_000)
    expect publish("2026-02-01", [change.replace("}", ".0}")]).json_at("changes") == "[{change}]"
    _ = publish("2026-03-01", [rename_name])
    kill()
    start([])

    city = `{"field":"city","type":"text","required":false,"list":false,"max_length":100000}`
    shown = designer().get("/versions/2026-02-01")
    expect shown.json_at("version.changes") == "[{change}]"
    expect shown.json_at("kinds.customer.1") == city
    expect join("bo").get("/shapes").json_at("kinds.customer.1") == city
    expect ann.get("/shapes").body == before and not before.contains("max_length")
  })
}

test "a limit is a whole number in its range, and a field can't be declared with one" {
  with_first_client(_ => {
    for wrong in ["0", "-1", "100001", "5.5", "5e0", `"5"`, "null"] {
      refused = publish("2026-02-01", [limit("name", 5).replace("5", wrong)])
      expect refused.status() == 400 and refused.text_at("field") == "changes[0].max_length"
    }

    members = `"field":"note","type":"text","max_length":5`
    expect refusal(publish("2026-02-01", [add_field(members)]))
      == "400 unknown_name changes[0].max_length"
    expect refusal(publish("2026-02-01", [add_kind("k", ["\{" + members + "}"])]))
      == "400 unknown_name changes[0].fields[0].max_length"
    expect designer().get("/versions").int_at("versions.size") == 1
  })
}

test "a refusal gives its limit in the singular or the plural" {
  with_trio(Trio { b, .. } => {
    (initial, tags) = (post(b, `{"initial":"Bo"}`), post(b, `{"tags":["gold"]}`))
    expect initial.status() == 422 and tags.status() == 422
    expect initial.text_at("message") == "initial: must be at most 1 character"
    expect tags.text_at("message") == "tags[0]: must be at most 3 characters"
  })
}

test "a longer text that's already there can be written back, but not changed or copied" {
  with_first_client(ann => {
    earlier = create(ann, `{"name":"Alexandra"}`)
    _ = publish("2026-02-01", [limit("name", 5), limit("city", 5)])
    bo = join("bo")
    for path in [earlier, create(ann, `{"name":"Alexandra"}`)] {
      expect_written_back(bo, path, revision: 1)
      in_oslo = `{"name":"Alexandra","city":"Oslo"}`
      expect put(bo, path, in_oslo).int_at("revision") == 2
      expect refusal(put_changed(bo, path, "Alexandra", "Alexandr")) == "422 invalid_field name"
      expect refusal(put_changed(bo, path, "Oslo", "Alexandra")) == "422 invalid_field city"
      expect refusal(post(bo, in_oslo)) == "422 invalid_field name"
      expect ann.get(path).json_at("fields") == `{"name":"Alexandra","city":"Oslo","email":null}`

      // Once it's been replaced, Bo can't bring it back.
      expect put_changed(ann, path, "Alexandra", "Cassandra").int_at("revision") == 3
      expect refusal(put(bo, path, in_oslo)) == "422 invalid_field name"
      expect bo.delete(path).status() == 204
    }
  })
}

test "an edit can keep a long item that its client is shown, but not copy one that it can't see" {
  with_first_client(_ => {
    _ = publish("2026-02-01", [limit("email", 3)])
    single = join("bo")
    _ = publish("2026-03-01", [make_list("email")])
    strict = join("cy")
    _ = publish("2026-04-01", [limit("email", 9)])
    path = create(join("di"), `{"name":"Ada","email":["first@x","second@x"]}`)
    expect_written_back(single, path, revision: 1)
    expect_written_back(strict, path, revision: 1)

    expect refusal(put_changed(single, path, "first@x", "second@x")) == "422 invalid_field email"
    expect put_changed(single, path, "first@x", "a@x").status() == 200
    expect strict.get(path).json_at("fields.email") == `["a@x","second@x"]`
    expect put_changed(strict, path, "a@x", "c@x").json_at("fields.email") == `["c@x","second@x"]`
    expect refusal(put_changed(strict, path, "c@x", "second@x")) == "422 invalid_field email[1]"
    expect put_changed(strict, path, "second@x", "b@x").json_at("fields.email") == `["c@x","b@x"]`
  })
}

fn put_tags(client: TestClient, path: Str, tags: Str) -> Reply {
  put(client, path, `{"tags":` + tags + "}")
}

test "someone else's long item doesn't block edits to its list, but can't be copied or brought back" {
  with_trio(Trio { a, b, .. } => {
    path = create(a, `{"tags":["gold","vip"]}`)
    for tags in [`["gold","vip","new"]`, `["vip","gold"]`, `["gold"]`] {
      expect put_tags(b, path, tags).status() == 200 and a.get(path).json_at("fields.tags") == tags
    }

    expect refusal(put_tags(b, path, `["gold","gold"]`)) == "422 invalid_field tags[1]"
    expect refusal(put_tags(b, path, `["blue","gold"]`)) == "422 invalid_field tags[0]"
    expect put_tags(b, path, `["vip"]`).status() == 200
    expect refusal(put_tags(b, path, `["vip","gold"]`)) == "422 invalid_field tags[1]"
  })
}

test "a default that's over a client's limit can be written back, but not sent in a new record" {
  with_first_client(ann => {
    earlier = create(ann, `{"name":"Ada"}`)
    add_note = add_field(`"field":"note","type":"text","required":true,"default":"unknown"`)
    expect publish("2026-02-01", [add_note, limit("note", 3)]).status() == 201
    bo = join("bo")
    expect publish("2026-03-01", [limit("note", 7), retire("note", `"retired"`)]).status() == 201

    for (path, note) in [
      (earlier, "unknown"),
      (create(ann, `{"name":"Ada"}`), "unknown"),
      (create(join("cy"), `{"name":"Ada"}`), "retired"),
    ] {
      seen = bo.get(path)
      expect seen.text_at("fields.note") == note
      expect_written_back(bo, path, revision: 1)
      expect refusal(post(bo, seen.json_at("fields"))) == "422 invalid_field note"
    }
  })
}

test "writing back a longer text never restores one that's shortened at the same time" {
  with_first_client(ann => {
    path = create(ann, `{"name":"Alexandra"}`)
    _ = publish("2026-02-01", [limit("name", 5)])
    bo = join("bo")
    (shortened, written_back) =
      race(() => put(ann, path, `{"name":"Al"}`), () => put(bo, path, `{"name":"Alexandra"}`))

    expect shortened.int_at("revision") == 2 and ann.get(path).body == shortened.body
    if written_back.status() == 200 {
      expect written_back.int_at("revision") == 1
    } else {
      expect refusal(written_back) == "422 invalid_field name"
    }
  })
}

const add_tagged_customer = add_kind("customer", [
  `{"field":"name","type":"text","required":true}`,
  `{"field":"contact.email","type":"text"}`,
  `{"field":"tags","type":"text","list":true}`,
  `{"field":"age","type":"integer"}`,
])

fn expect_bad_limits_refused() {
  for (field, code) in [
    ("age", "not_text"),
    ("contact", "unknown_field"),
    ("nickname", "unknown_field"),
  ] {
    expect refusal(publish("2026-03-01", [limit(field, 5)])) == "422 {code} changes[0]"
  }

  missing = Text(`{"op":"limit_length","kind":"customer","field":"name"}`)
  for change in [limit("name", 0), limit("name", 100_001), missing] {
    refused = publish("2026-03-01", [change])
    expect refused.status() == 400 and refused.text_at("field") == "changes[0].max_length"
  }
}

test "lengths are limited among other changes, and each client keeps its own version's limits" {
  with_server(() => {
    _ = publish("2026-01-01", [add_tagged_customer])
    a = join("a")
    first_shapes = a.get("/shapes").body

    expect publish("2026-02-01", [limit("name", 5), limit("tags", 3)]).status() == 201
    b = join("b")
    expect a.get("/shapes").body == first_shapes
    expect b.get("/shapes").json_at("kinds.customer")
      == `[{"field":"name","type":"text","required":true,"list":false,"max_length":5},`
        + `{"field":"contact.email","type":"text","required":false,"list":false},`
        + `{"field":"tags","type":"text","required":false,"list":true,"max_length":3},`
        + `{"field":"age","type":"integer","required":false,"list":false}]`

    grace = create(b, `{"name":"Grace","tags":["vip",""]}`)
    expect post(b, `{"name":"😀😀😀😀😀"}`).status() == 201
    gracie = post(b, `{"name":"Gracie"}`)
    expect refusal(gracie) == "422 invalid_field name"
    expect gracie.text_at("message") == "name: must be at most 5 characters"
    expect refusal(post(b, `{"name":"Al","tags":["vip","gold"]}`)) == "422 invalid_field tags[1]"
    expect b.get("/records/customer").int_at("records.size") == 2

    before = b.get(grace)
    expect refusal(put_changed(b, grace, "Grace", "Gracie")) == "422 invalid_field name"
    expect b.get(grace).body == before.body and before.int_at("revision") == 1
    gray = put_changed(b, grace, "Grace", "Gray")
    expect gray.status() == 200 and gray.int_at("revision") == 2

    expect a.get(create(a, `{"name":"Alexandra"}`)).text_at("fields.name") == "Alexandra"
    expect_bad_limits_refused()

    expect publish("2026-03-01", [
      rename("name", to: "names"),
      make_list("names"),
      limit("tags", 4),
    ]).status() == 201

    c = join("c")
    expect refusal(post(c, `{"names":["Al","Gracie"]}`)) == "422 invalid_field names[1]"
    expect post(c, `{"names":["Al"],"tags":["gold"]}`).status() == 201
    expect refusal(post(b, `{"name":"Al","tags":["gold"]}`)) == "422 invalid_field tags[0]"

    expect refusal(publish("2026-04-01", [retire("names", `["unknown"]`)]))
      == "422 invalid_default changes[0]"
    add_names = add_field(`"field":"names","type":"text"`)
    expect publish("2026-04-01", [retire("names", `["none"]`), add_names]).status() == 201
    d = join("d")
    expect post(d, `{"names":"Alexandra"}`).status() == 201

    clients = [copy a, copy b, copy c, copy d]
    shapes = clients.map(client => client.get("/shapes").body)
    kill()
    start([])
    expect clients.map(client => client.get("/shapes").body) == shapes
    expect refusal(post(b, `{"name":"Gracie"}`)) == "422 invalid_field name"
  })
}
