// Fields that are renamed, nested, made into lists or given new choices.
import server/scenarios
import /src/main { with_server }
import ./calls { create, join, publish, put, race, refusal }
import ./ops { add_choice, add_kind, make_list, nest_city, rename, rename_name }
import ./setups { with_first_client }

with scenarios

test "renamed and nested fields keep their old places for an old client, in errors too" {
  with_first_client(ann => {
    path = create(ann, `{"name":"Ada","city":"Oslo"}`)
    expect publish("2026-02-01", [rename_name, nest_city]).status() == 201
    bo = join("bo")
    expect bo.get(path).json_at("fields")
      == `{"full_name":"Ada","address":{"city":"Oslo"},"email":null}`

    _ = put(bo, path, `{"full_name":"Eve","address":{"city":"Rome"}}`)
    expect ann.get(path).json_at("fields") == `{"name":"Eve","city":"Rome","email":null}`

    expect put(ann, path, "\{}").text_at("message") == "name: is required"
    expect put(bo, path, "\{}").text_at("message") == "full_name: is required"
    expect put(ann, path, `{"city":1}`).text_at("field") == "city"
    expect put(bo, path, `{"address":{"city":1}}`).text_at("field") == "address.city"
    expect put(ann, path, `{"full_name":"Eve"}`).text_at("field") == "full_name"
  })
}

test "two fields can swap names in one version" {
  with_first_client(ann => {
    path = create(ann, `{"name":"Ada","city":"Oslo"}`)
    _ = publish("2026-02-01", [
      rename_name,
      rename("city", to: "name"),
      rename("full_name", to: "city"),
    ])

    expect join("bo").get(path).json_at("fields") == `{"city":"Ada","name":"Oslo","email":null}`
    expect ann.get(path).json_at("fields") == `{"name":"Ada","city":"Oslo","email":null}`
  })
}

test "an old client edits a list's first item, and can't erase the others" {
  with_first_client(ann => {
    path = create(ann, `{"name":"Ada","email":"a@x"}`)
    _ = publish("2026-02-01", [make_list("email"), rename("email", to: "emails")])
    bo = join("bo")
    expect bo.get(path).json_at("fields.emails") == `["a@x"]`

    _ = put(bo, path, `{"name":"Ada","emails":["b@x","c@x"]}`)
    seen = ann.get(path)
    expect seen.text_at("fields.email") == "b@x"
    expect ann.put(path, seen.body).int_at("revision") == 2

    expect ann.put(path, seen.body.replace("b@x", "d@x")).status() == 200
    expect refusal(put(ann, path, `{"name":"Eve"}`)) == "409 would_erase email"
    expect bo.get(path).json_at("fields") == `{"name":"Ada","city":null,"emails":["d@x","c@x"]}`
  })
}

test "an old client's edit keeps the items that a new client adds at the same time" {
  with_first_client(ann => {
    path = create(ann, `{"name":"Ada","email":"a@x"}`)
    _ = publish("2026-02-01", [make_list("email")])
    bo = join("bo")
    (by_ann, by_bo) = race(
      () => put(ann, path, `{"name":"Ada","email":"z@x"}`),
      () => put(bo, path, `{"name":"Ada","email":["a@x","b@x"]}`),
    )

    expect by_ann.status() == 200 and by_bo.status() == 200
    expect bo.get(path).text_at("fields.email.1") == "b@x"
  })
}

test "the values that a client can't see count toward a record's limit" {
  with_first_client(ann => {
    _ = publish("2026-02-01", [make_list("email")])
    emails = List.filled(1_999, `"a@x"`).join(",")
    path = create(join("bo"), `{"name":"Ada","email":[` + emails + "]}")
    expect put(ann, path, `{"name":"Ada","city":"Oslo","email":"a@x"}`).text_at("error")
      == "record_too_large"
  })
}

test "an old client sees a new choice's stand-in, and its edits keep the choice" {
  with_server(() => {
    _ = publish("2026-01-01", [
      add_kind("customer", [
        `{"field":"name","type":"text"}`,
        `{"field":"status","type":"choice","choices":["active","closed"]}`,
      ]),
    ])

    ann = join("ann")
    _ = publish("2026-02-01", [add_choice("status", "paused", stand_in: "active")])

    bo = join("bo")
    path = create(bo, `{"name":"Ada","status":"paused"}`)
    edited = put(ann, path, `{"name":"Eve","status":"active"}`)
    expect edited.json_at("fields") == `{"name":"Eve","status":"active"}`
    expect bo.get(path).json_at("fields") == `{"name":"Eve","status":"paused"}`

    expect ann.get("/shapes").json_at("kinds.customer.1.choices") == `["active","closed"]`
    expect ann.delete(path).text_at("error") == "would_erase"
    expect refusal(put(ann, path, `{"status":"paused"}`)) == "422 invalid_field status"
    _ = put(ann, path, `{"status":"closed"}`)
    expect bo.get(path).text_at("fields.status") == "closed"
  })
}
