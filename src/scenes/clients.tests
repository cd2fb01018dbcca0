// Adding clients, and their keys.
import json
import server/scenarios { kill, start }
import /src/main { with_server }
import ./calls { add_client, designer, join, publish, refusal, repin, signed_in, under_key }
import ./ops { add_customer, add_order }

with scenarios

test "a client stays on the version that was current when it joined" {
  with_server(() => {
    expect add_client("early").text_at("error") == "no_versions"
    _ = publish("2026-01-01", [add_order])
    ann = join("ann")
    _ = publish("2026-02-01", [add_customer])
    bo = join("bo")
    kill()
    start([])

    expect ann.get("/shapes").text_at("version") == "2026-01-01"
    expect not ann.get("/shapes").contains("customer")
    expect bo.get("/shapes").text_at("version") == "2026-02-01"
    expect bo.get("/shapes").text_at("kinds.customer.0.field") == "name"
  })
}

test "a client can be started on an older version" {
  with_server(() => {
    _ = publish("2026-01-01", [add_order])
    _ = publish("2026-02-01", [add_customer])
    ann = signed_in(designer().post("/clients", `{"name":"ann","version":"2026-01-01"}`))
    expect ann.get("/shapes").text_at("version") == "2026-01-01"
    expect refusal(designer().post("/clients", `{"name":"bo","version":"2026-01-02"}`))
      == "422 unknown_version version"
  })
}

test "a client's key is shown once, and its hash never is" {
  with_server(() => {
    _ = publish("2026-01-01", [add_order])
    joined = add_client("ann")
    (key, id) = (joined.text_at("key"), joined.text_at("id"))
    shown = json.object()
      .put("id", id)
      .put("name", "ann")
      .put("version", "2026-01-01")
      .put("joined_at", joined.text_at("joined_at"))
      .finish()
    expect joined.body == shown.trim_suffix("}") + `,"key":"` + key + `"}`
    expect designer().get("/versions/2026-01-01/clients").json_at("clients") == "[{shown}]"
    expect repin(id, "2026-01-01").body == shown

    retrying = under_key(designer(), "once")
    first_key = retrying.post("/clients", `{"name":"bo"}`).text_at("key")
    expect not retrying.post("/clients", `{"name":"bo"}`).contains(first_key)
  })
}
