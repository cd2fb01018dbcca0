// Adding, reading and editing records, whatever has changed since their version.
import server/scenarios { anonymous, kill, start }
import /src/main { with_server }
import ./calls { create, designer, join, path_of, post, publish, put, race, refusal }
import ./ops { add_order, add_person }
import ./setups { with_first_client }

with scenarios

test "every client reads and writes the same record" {
  with_first_client(ann => {
    path = create(ann, `{"name":"Ada","city":"Oslo"}`)
    expect put(join("bo"), path, `{"name":"Ada","email":"a@x"}`).status() == 200
    kill()
    start([])
    expect ann.get(path).json_at("fields") == `{"name":"Ada","city":null,"email":"a@x"}`
    expect ann.get(path).int_at("revision") == 2

    expect refusal(put(ann, path, `{"name":7}`)) == "422 invalid_field name"
    expect ann.get("{path}0").status() == 404
    expect put(ann, "{path}0", `{"name":"Ada"}`).status() == 404
    expect designer().get(path).status() == 403 and anonymous().get(path).status() == 401
  })
}

test "a kind that's newer than a client's version isn't there for it" {
  with_first_client(ann => {
    _ = publish("2026-02-01", [add_order])
    id = post(join("bo"), `{"total":5}`, kind: "order").text_at("id")
    expect ann.get("/records/order/{id}").text_at("error") == "unknown_kind"
    expect ann.get("/records/customer/{id}").status() == 404
  })
}

test "a reply can be sent back whole, unless it's out of date or for another record" {
  with_first_client(ann => {
    (path, other) = (create(ann, `{"name":"Ada"}`), create(ann, `{"name":"Bob"}`))
    seen = ann.get(path).body
    expect ann.put(path, seen).body == seen
    expect ann.put(other, seen).text_at("field") == "id"
    expect ann.put(path, seen.replace("Ada", "Eve")).int_at("revision") == 2
    expect ann.put(path, seen).text_at("error") == "stale_revision"
  })
}

test "a new record can name its version, but not its id or revision" {
  with_first_client(ann => {
    member = each("id", "revision")
    body = `{"version":"2026-01-01","fields":{"name":"Ada"},"` + member + `":null}`
    expect refusal(ann.post("/records/customer", body)) == "400 unknown_name {member}"
  })
}

test "a kind that the caller's version lacks gets 404, whichever version a write names" {
  with_first_client(ann => {
    _ = publish("2026-02-01", [add_order])
    (order, version) = (`{"total":5}`, "2026-02-01")
    path = path_of(post(join("bo"), order, kind: "order", version), kind: "order")
    expect refusal(post(ann, order, kind: "order", version)) == "404 unknown_kind"
    expect refusal(put(ann, path, order, version)) == "404 unknown_kind"
  })
}

test "when two clients edit one revision at once, only one succeeds" {
  with_first_client(ann => {
    (path, bo) = (create(ann, `{"name":"Ada"}`), join("bo"))
    seen = ann.get(path).body
    (by_ann, by_bo) = race(
      () => ann.put(path, seen.replace("Ada", "Eve")),
      () => bo.put(path, seen.replace("Ada", "Ida")),
    )

    expect [by_ann.status(), by_bo.status()].sorted() == [200, 409]
  })
}

test "a record's text is limited" {
  with_first_client(ann => {
    name = "x".repeat(256 << 10)
    path = create(ann, `{"name":"` + name + `"}`)
    too_much = `{"city":"y","name":"` + name + `"}`
    expect put(ann, path, too_much).text_at("error") == "record_too_large"
    expect post(ann, too_much).text_at("error") == "record_too_large"
  })
}

test "a client that holds every number as a double can write back what it read" {
  with_server(() => {
    _ = publish("2026-01-01", [add_person])
    ann = join("ann")
    added = post(
      ann,
      `{"first":"Ada","last":"Byron","visits":7,"scores":[0,9007199254740991]}`,
      kind: "person",
    )

    plain = `"visits":7,"scores":[0,9007199254740991]`
    as_doubles = added.body.replace(plain, `"visits":7.0,"scores":[-0.0,9.007199254740991E15]`)
    path = path_of(added, kind: "person")
    saved = ann.put(path, as_doubles)
    expect saved.status() == 200 and saved.int_at("revision") == 1
    expect saved.body == added.body and saved.body.contains(plain)

    // A revision can end in .0 too, but can't have an exponent.
    expect ann.put(path, as_doubles.replace(`"revision":1`, `"revision":1.0`)).body == added.body
    refused = ann.put(path, as_doubles.replace(`"revision":1`, `"revision":1e0`))
    expect refused.status() == 400 and refused.text_at("field") == "revision"
  })
}

test "an integer can be written in any way, but nothing is rounded to make one" {
  with_server(() => {
    _ = publish("2026-01-01", [add_person])
    ann = join("ann")
    added = post(ann, `{"visits":1200e-2,"scores":[7e0,-0.5e1,0e999999999]}`, kind: "person")

    expect added.status() == 201 and added.body.contains(`"visits":12,"scores":[7,-5,0]`)

    for visits in [
      "7.5",
      "7.0000000000000000001",
      "9007199254740992.0",
      "1e999999999",
      "1e-999999999",
    ] {
      expect refusal(post(ann, `{"visits":` + visits + "}", kind: "person"))
        == "422 invalid_field visits"
    }

    expect refusal(post(ann, `{"scores":[1.0,2.5]}`, kind: "person"))
      == "422 invalid_field scores[1]"
  })
}
