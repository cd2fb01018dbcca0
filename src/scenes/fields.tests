// Fields that are added and retired, and their defaults.
import server/scenarios { kill, start }
import /src/main { with_server }
import ./calls {
  create, designer, expect_written_back, join, path_of, post, publish, put, put_changed, race,
  refusal,
}
import ./ops { add_field, add_kind, add_phone, add_plan, make_list, rename, retire }
import ./setups { with_first_client }

with scenarios

test "an added field is unset in older records, and an older client can't see or erase it" {
  with_first_client(ann => {
    (path, shapes) = (create(ann, `{"name":"Ada"}`), ann.get("/shapes").body)
    before = ann.get(path).body
    expect publish("2026-02-01", [add_phone]).status() == 201
    expect ann.get(path).body == before and ann.get("/shapes").body == shapes

    bo = join("bo")
    seen = bo.get(path)
    expect seen.json_at("fields")
      == `{"name":"Ada","city":null,"email":null,"contact":{"phone":null}}`
    expect bo.put(path, seen.body).body == seen.body and ann.put(path, before).body == before

    with_phone = `{"name":"Ada","contact":{"phone":"777"}}`
    expect refusal(put(ann, path, with_phone)) == "422 invalid_field contact"
    expect put(bo, path, with_phone).int_at("revision") == 2
    expect put(ann, path, `{"name":"Eve"}`).int_at("revision") == 3
    expect bo.get(path).text_at("fields.contact.phone") == "777"

    expect refusal(ann.delete(path)) == "409 would_erase"
    expect ann.delete(create(bo, `{"name":"Bob"}`)).status() == 204
  })
}

test "a default fills in only for a version that lacks its field" {
  with_first_client(ann => {
    earlier = create(ann, `{"name":"Ada"}`)
    add_note = add_field(`"field":"note","type":"text","default":"new"`)
    _ = publish("2026-02-01", [add_plan, add_note])
    bo = join("bo")
    for path in [earlier, create(ann, `{"name":"Ada"}`)] {
      expect bo.get(path).json_at("fields")
        == `{"name":"Ada","city":null,"email":null,"plan":"basic","note":"new"}`
      expect refusal(put(bo, path, `{"name":"Ada"}`)) == "422 invalid_field plan"
      cleared = put(bo, path, `{"name":"Ada","plan":"basic"}`)
      expect cleared.json_at("fields.note") == "null" and cleared.int_at("revision") == 2
      expect ann.delete(path).status() == 204
    }

    expect bo.get(create(bo, `{"name":"Bob","plan":"pro"}`)).json_at("fields.note") == "null"
    expect designer().get("/versions/2026-02-01").text_at("version.changes.0.default") == "basic"
    expect not bo.get("/shapes").contains("default")
  })
}

test "a default's text doesn't count toward a record's size, until it's changed" {
  with_first_client(ann => {
    path = create(ann, `{"name":"` + "x".repeat(256 << 10) + `"}`)
    _ = publish("2026-02-01", [
      add_field(`"field":"contact.phone","type":"text","default":"unknown"`),
    ])
    bo = join("bo")
    seen = bo.get(path)
    expect bo.put(path, seen.body).body == seen.body
    expect post(bo, seen.json_at("fields")).status() == 201
    expect refusal(bo.put(path, seen.body.replace("unknown", "7"))) == "422 record_too_large"
    expect ann.put(path, ann.get(path).body.replace("xx", "yy")).int_at("revision") == 2
  })
}

test "designers see a default with its numbers written as in a record, even after a crash" {
  with_first_client(_ => {
    add = add_field(
      `"field":"a","type":"integer","required":false,"list":true,"default":[7.0,-0.0]`
    )
    published = publish("2026-02-01", [add, retire("a", "[12e1]"), retire("city", "null")])
    shown = "[{add.replace("7.0,-0.0", "7,0")},{retire("a", "[120]")},{retire("city", "null")}]"
    expect published.json_at("changes") == shown
    kill()
    start([])
    expect designer().get("/versions/2026-02-01").json_at("version.changes") == shown
  })
}

test "a retired field's default is shown and counted like any value that a newer client stored" {
  with_first_client(ann => {
    add_scores = add_field(`"field":"scores","type":"integer","list":true`)
    _ = publish("2026-02-01", [make_list("email"), add_scores])
    bo = join("bo")
    _ = publish("2026-03-01", [retire("email", `["a@x","b@x"]`)])
    cy = join("cy")
    expect not cy.get("/shapes").contains("email")

    // Only the default takes this record past 2,000 values, and Ann sees just part of that.
    scores = `"scores":[` + List.filled(1_999, "0").join(",") + "]"
    path = create(cy, `{"name":"Ada",` + scores + "}")
    expect ann.get(path).text_at("fields.email") == "a@x"
    for client in [copy ann, copy bo, copy cy] {
      seen = client.get(path).body
      expect client.put(path, seen).body == seen
    }

    expect refusal(put(ann, path, `{"name":"Ada","email":"c@x"}`)) == "422 record_too_large"
    expect refusal(put(ann, path, `{"name":"Ada"}`)) == "409 would_erase email"
    expect refusal(ann.delete(create(cy, `{"name":"Bob"}`))) == "409 would_erase"
    expect bo.delete(path).status() == 204

    // What Ann is shown of the default isn't the default, if she adds it herself.
    largest = `{"name":"` + "x".repeat(256 << 10) + `"`
    seen = ann.get(create(cy, largest + "}"))
    expect ann.put(path_of(seen), seen.body).body == seen.body
    expect refusal(post(ann, seen.json_at("fields"))) == "422 record_too_large"
  })
}

test "a retired field's values count toward a record's size, and never block a newer delete" {
  with_first_client(ann => {
    path = create(ann, `{"name":"A","city":"` + "x".repeat((256 << 10) - 1) + `"}`)
    _ = publish("2026-02-01", [retire("city")])
    bo = join("bo")
    expect refusal(put(bo, path, `{"name":"Al"}`)) == "422 record_too_large"
    expect bo.delete(path).status() == 204
  })
}

test "two clients can edit different fields of one name at the same time" {
  with_first_client(ann => {
    path = create(ann, `{"name":"Ada","city":"Oslo"}`)
    add_city = add_field(`"field":"city","type":"text"`)
    _ = publish("2026-02-01", [retire("city"), add_city])
    bo = join("bo")
    (by_ann, by_bo) = race(
      () => put(ann, path, `{"name":"Ada","city":"Rome"}`),
      () => put(bo, path, `{"name":"Ada","city":"Bern"}`),
    )

    expect by_ann.status() == 200 and ann.get(path).text_at("fields.city") == "Rome"
    expect by_bo.status() == 200 and bo.get(path).text_at("fields.city") == "Bern"
  })
}

test "a kind can lose all of its fields" {
  with_first_client(ann => {
    _ = publish("2026-02-01", [retire("name", `"?"`), retire("city"), retire("email")])
    bo = join("bo")
    path = create(bo, "\{}")
    expect bo.get("/shapes").json_at("kinds") == `{"customer":[]}`
    expect bo.get(path).json_at("fields") == "\{}" and ann.get(path).text_at("fields.name") == "?"
    expect_written_back(bo, path, revision: 1)
  })
}

// The next test follows one kind through four versions, with a client on each.
const add_faxing_customer = add_kind("customer", [
  `{"field":"name","type":"text","required":true}`,
  `{"field":"fax","type":"text","required":true}`,
  `{"field":"contact.email","type":"text"}`,
  `{"field":"scores","type":"integer","list":true}`,
])

fn expect_bad_field_changes_refused() {
  for (change, code) in [
    (add_field(`"field":"x","type":"text","required":true`), "needs_default"),
    (
      add_field(`"field":"x","type":"text","required":true,"list":true,"default":[]`),
      "needs_default",
    ),
    (add_field(`"field":"x","type":"integer","default":7.5`), "invalid_default"),
    (add_field(`"field":"x","type":"choice","choices":["a"],"default":"b"`), "invalid_default"),
    (
      add_field(`"field":"x","type":"text","default":"` + "x".repeat(16_385) + `"`),
      "defaults_too_large",
    ),
    (add_field(`"field":"contact","type":"text"`), "path_taken"),
    (add_field(`"field":"name.first","type":"text"`), "path_taken"),
    (retire("fax"), "needs_default"),
    (retire("contact"), "unknown_field"),
  ] {
    expect refusal(publish("2026-03-01", [change])) == "422 {code} changes[0]"
  }
}

test "fields are added and retired among other changes, and every client carries on" {
  with_server(() => {
    _ = publish("2026-01-01", [add_faxing_customer])
    a = join("a")
    ada = create(a, `{"name":"Ada","fax":"555-1"}`)
    max = create(
      a,
      `{"name":"Max","fax":"555-9","scores":[` + List.filled(1_998, "1").join(",") + "]}",
    )
    before = (a.get(ada).body, a.get("/shapes").body)

    expect publish("2026-02-01", [add_plan, add_phone]).status() == 201
    b = join("b")
    expect b.get(ada).json_at("fields")
      == `{"name":"Ada","fax":"555-1","contact":{"email":null,"phone":null},"scores":[],"plan":"basic"}`
    expect_written_back(b, ada, revision: 1)
    expect (a.get(ada).body, a.get("/shapes").body) == before
    expect refusal(post(b, `{"name":"X","fax":"1"}`)) == "422 invalid_field plan"
    expect refusal(post(a, `{"name":"X","fax":"1","plan":"pro"}`)) == "422 invalid_field plan"

    expect b.get(max).text_at("fields.plan") == "basic"
    expect_written_back(b, max, revision: 1)
    expect refusal(put_changed(b, max, "basic", "pro")) == "422 record_too_large"

    _ = put(b, ada, `{"name":"Ada","fax":"555-1","plan":"pro","contact":{"phone":"777"}}`)
    expect put(a, ada, `{"name":"Ada L","fax":"555-1","contact":null}`).status() == 200
    expect b.get(ada).json_at("fields")
      == `{"name":"Ada L","fax":"555-1","contact":{"email":null,"phone":"777"},"scores":[],"plan":"pro"}`
    expect refusal(a.delete(ada)) == "409 would_erase"
    bob = create(a, `{"name":"Bob","fax":"555-3"}`)
    expect b.get(bob).text_at("fields.plan") == "basic" and a.delete(bob).status() == 204

    expect_bad_field_changes_refused()
    expect publish("2026-03-01", [
      retire("fax", `"none"`),
      add_field(`"field":"fax","type":"boolean","default":false`),
      retire("contact.email"),
      retire("contact.phone"),
    ]).status() == 201

    c = join("c")
    expect c.get(ada).json_at("fields") == `{"name":"Ada L","scores":[],"plan":"pro","fax":false}`
    expect put_changed(c, ada, "false", "true").status() == 200
    expect a.get(ada).text_at("fields.fax") == "555-1"
    expect put_changed(a, ada, "555-1", "555-2").text_at("fields.fax") == "555-2"
    expect c.get(ada).json_at("fields.fax") == "true"
    expect b.get(ada).text_at("fields.contact.phone") == "777"
    expect refusal(put(c, ada, `{"name":"Ada L","plan":"pro","contact":{}}`))
      == "422 invalid_field contact"

    added = post(c, `{"name":"Cy","plan":"basic"}`)
    expect added.status() == 201 and added.json_at("fields.fax") == "null"
    cy = path_of(added)
    expect a.get(cy).text_at("fields.fax") == "none"
    expect_written_back(a, cy, revision: 1)
    expect a.delete(cy).status() == 204

    expect refusal(publish("2026-04-01", [make_list("contact.email")]))
      == "422 unknown_field changes[0]"
    expect publish("2026-04-01", [rename("plan", to: "tier"), make_list("tier")]).status() == 201

    d = join("d")
    expect d.get(create(a, `{"name":"Di","fax":"555-4"}`)).json_at("fields")
      == `{"name":"Di","scores":[],"tier":["basic"],"fax":false}`

    clients = [copy a, copy b, copy c, copy d]
    seen = clients.map(client => client.get(ada).body)
    kill()
    start([])
    expect clients.map(client => client.get(ada).body) == seen
    expect refusal(b.delete(ada)) == "409 would_erase" and c.delete(ada).status() == 204
  })
}
