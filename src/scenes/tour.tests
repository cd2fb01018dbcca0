// One server's life, from its first version to a client's removal. Each step builds on the last.
import server/scenarios { TestClient, anonymous }
import /src/main { with_server }
import ./calls {
  add_client, create, designer, join, path_of, post, publish, put, refusal, repin, signed_in,
  under_key,
}
import ./ops { add_kind, add_order, limit }

with scenarios

fn publish_once_under_a_key() {
  expect anonymous().get("/healthz").status() == 200
  expect designer().get("/versions").body == `{"versions":[]}`

  change = add_kind("customer", [
    `{"field":"name","type":"text"}`,
    `{"field":"tags","type":"text","list":true}`,
  ])

  body = `{"date":"2026-01-01","changes":[` + change + "]}"
  first = under_key(designer(), "once").post("/versions", body)
  again = under_key(designer(), "once").post("/versions", body)
  expect first.status() == 201 and again.status() == 201 and again.body == first.body
  expect refusal(designer().post("/versions", body)) == "409 old_date date"
}

fn page_through_clients(a: TestClient) {
  clients = "/versions/2026-01-01/clients"
  first = designer().get("{clients}?limit=2")
  expect first.int_at("clients.size") == 2
  expect first.text_at("clients.0.name") == "A" and first.text_at("clients.1.name") == "B"

  second = designer().get("{clients}?limit=2&from={first.text_at("next")}")
  expect second.int_at("clients.size") == 1 and second.text_at("clients.0.name") == "C"
  expect second.json_at("next") == "null"

  for size in [0, 101] {
    expect refusal(designer().get("{clients}?limit={size}")) == "400 bad_request limit"
    expect refusal(a.get("/records/customer?limit={size}")) == "400 bad_request limit"
  }
}

fn try_names_of_each_length() {
  expect refusal(add_client("")) == "400 bad_request name"
  expect refusal(add_client("é".repeat(201))) == "400 bad_request name"
  expect add_client("é".repeat(200)).status() == 201
}

// Returns the paths of Ada and Bob.
fn add_records_under_one_key(a: TestClient, b: TestClient) -> (Text, Text) {
  expect refusal(post(under_key(a, "k"), `{"name":7}`)) == "422 invalid_field name"
  ada = post(under_key(a, "k"), `{"name":"Ada"}`)
  expect refusal(post(under_key(a, "k"), `{"name":"Bob"}`)) == "409 key_reused"
  bob = post(under_key(b, "k"), `{"name":"Bob"}`)
  expect ada.status() == 201 and bob.status() == 201
  (path_of(ada), path_of(bob))
}

fn delete_the_end_of_a_page(a: TestClient, bob: Str) {
  _ = create(a, `{"name":"Cy"}`)
  first = a.get("/records/customer?limit=2")
  expect first.int_at("records.size") == 2
  expect first.text_at("records.0.fields.name") == "Ada"
  expect first.text_at("records.1.fields.name") == "Bob"

  expect a.delete(bob).status() == 204
  second = a.get("/records/customer?limit=2&from={first.text_at("next")}")
  expect second.int_at("records.size") == 1 and second.text_at("records.0.fields.name") == "Cy"
}

// Returns the client, who ends up on 2026-02-01.
fn move_to_before_a_kind_and_back() -> TestClient {
  expect publish("2026-02-01", [add_order, limit("tags", 3)]).status() == 201
  joined = add_client("D")
  (d, d_id) = (signed_in(joined), joined.text_at("id"))
  order = create(d, `{"total":5}`, kind: "order")

  _ = repin(d_id, "2026-01-01")
  expect refusal(d.get(order)) == "404 unknown_kind"
  expect refusal(d.delete(order)) == "404 unknown_kind"

  _ = repin(d_id, "2026-02-01")
  expect d.get(order).int_at("revision") == 1
  d
}

fn edit_around_long_tags(a: TestClient, d: TestClient) {
  (path, version) = (create(a, `{"tags":["gold","gold"]}`), "2026-02-01")
  expect put(d, path, `{"tags":["gold","new","gold"]}`, version).status() == 200
  expect refusal(put(d, path, `{"tags":["gold","gold","gold"]}`, version))
    == "422 invalid_field tags[2]"

  // An item of the wrong type is named before an earlier one that's too long.
  refused = put(d, path, `{"tags":["blue","gold",7]}`, version)
  expect refused.status() == 422 and refused.text_at("message") == "tags[2]: must be text"
  expect d.delete("{path}?version=2026-02-01&force=1").status() == 204
}

test "a tour of keys, pages, moves and limits, on one server" {
  with_server(() => {
    publish_once_under_a_key()
    joined = add_client("A")
    (a, b, _) = (signed_in(joined), join("B"), join("C"))
    page_through_clients(a)
    try_names_of_each_length()

    (ada, bob) = add_records_under_one_key(a, b)
    delete_the_end_of_a_page(a, bob)
    edit_around_long_tags(a, d: move_to_before_a_kind_and_back())

    // A removed client doesn't get its kept replies, and its records stay.
    expect designer().delete("/clients/{joined.text_at("id")}").status() == 204
    expect post(under_key(a, "k"), `{"name":"Ada"}`).status() == 401
    expect b.get(ada).text_at("fields.name") == "Ada" and b.get(ada).int_at("revision") == 1
  })
}
