// The calls that the scenes make to the server, and ways to read its replies.
import json
import tasks
import server/scenarios { Reply, TestClient, as_user }
import /src/main { designer_token }

pub fn designer() -> TestClient {
  as_user("dana").with_header("authorization", "Bearer {designer_token}")
}

pub fn publish(date: Str, changes: [Text]) -> Reply {
  designer().post("/versions", `{"date":"` + date + `","changes":[` + changes.join(",") + "]}")
}

pub fn add_client(name: Str) -> Reply { designer().post("/clients", `{"name":"` + name + `"}`) }

pub fn signed_in(joined: Reply) -> TestClient {
  as_user(joined.text_at("name")).with_login(joined, token_at: "key")
}

// Returns a new client, which is pinned to the current version.
pub fn join(name: Str) -> TestClient { signed_in(add_client(name)) }

pub fn repin(id: Str, date: Str) -> Reply {
  designer().put("/clients/{id}/version", `{"version":"` + date + `"}`)
}

// Returns the same client, sending this idempotency key with each request.
pub fn under_key(client: TestClient, key: Str) -> TestClient {
  client.with_header("idempotency-key", key)
}

pub fn record_body(fields: Str, version: Str?) -> Text {
  date = version else return `{"fields":` + fields + "}"
  `{"version":"` + date + `","fields":` + fields + "}"
}

// Sends a new record.
pub fn post(
  client: TestClient,
  fields: Str,
  kind: Str = "customer",
  version: Str? = none,
) -> Reply {
  client.post("/records/{kind}", record_body(fields, version))
}

// Sends an edit.
pub fn put(client: TestClient, path: Str, fields: Str, version: Str? = none) -> Reply {
  client.put(path, record_body(fields, version))
}

pub fn path_of(record: Reply, kind: Str = "customer") -> Text {
  "/records/{kind}/{record.text_at("id")}"
}

// Adds a record, and returns its path.
pub fn create(client: TestClient, fields: Str, kind: Str = "customer") -> Text {
  path_of(post(client, fields, kind), kind)
}

// Reads a record, replaces some of its JSON, and writes it back.
pub fn put_changed(client: TestClient, path: Str, was: Str, now: Str) -> Reply {
  client.put(path, client.get(path).body.replace(was, now))
}

// Reads a record, and expects that writing it back changes nothing.
pub fn expect_written_back(client: TestClient, path: Str, revision: Int) {
  seen = client.get(path)
  saved = client.put(path, seen.body)
  expect saved.status() == 200 and saved.body == seen.body and saved.int_at("revision") == revision
}

// Returns a refusal's status and its code, and the field that it names, if any.
pub fn refusal(reply: Reply) -> Text {
  summary = "{reply.status()} {reply.text_at("error")}"
  field = json.parse(reply.body).at("field").opt_text() else return summary
  "{summary} {field}"
}

// Makes the calls at the same time. The test then runs again for other orders of their tasks.
pub fn at_once(count: Int, call: concurrent fn(Int) -> Reply) -> List<Reply> {
  simulate(only: [], () => tasks.map_index(count, call))
}

pub fn race(one: concurrent fn() -> Reply, other: concurrent fn() -> Reply) -> (Reply, Reply) {
  replies = at_once(2, i => if i == 0 { one() } else { other() })
  (replies[0], replies[1])
}
