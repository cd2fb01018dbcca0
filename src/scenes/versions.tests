// Publishing versions, and reporting which are in use.
import server/scenarios { kill, start }
import /src/main { with_server }
import ./calls { add_client, designer, publish, race, refusal, repin }
import ./ops { add_customer, add_order, rename_name }

with scenarios

test "dates only rise, up to today, even after a crash" {
  with_server(() => {
    expect publish("2026-06-01", [add_customer]).status() == 201
    kill()
    start([])
    expect refusal(publish("2026-06-01", [add_order])) == "409 old_date date"
    expect refusal(publish("2026-05-31", [add_order])) == "409 old_date date"
    expect refusal(publish("2027-03-02", [add_order])) == "422 future_date date"
    expect publish("2027-02-30", [add_order]).status() == 400
    expect publish("2027-03-01", [add_order]).status() == 201
  })
}

test "when two designers publish one date at once, only one succeeds" {
  with_server(() => {
    (one, other) =
      race(() => publish("2026-06-01", [add_customer]), () => publish("2026-06-01", [add_order]))

    expect [one.status(), other.status()].sorted() == [201, 409]
  })
}

test "a version has the kinds that were added by its date" {
  with_server(() => {
    _ = publish("2026-01-01", [add_order])
    _ = publish("2026-02-01", [add_customer])
    expect designer().get("/versions/2026-01-01").json_at("kinds")
      == `{"order":[{"field":"total","type":"integer","required":false,"list":false}]}`

    second = designer().get("/versions/2026-02-01")
    expect second.int_at("kinds.order.size") == 1 and second.int_at("kinds.customer.size") == 3
    expect second.text_at("version.changes.0.op") == "add_kind"
    expect designer().get("/versions/2026-01-15").status() == 404
  })
}

test "if one change is refused, none of its version is published" {
  with_server(() => {
    expect refusal(publish("2026-01-01", [add_order, add_order])) == "422 kind_exists changes[1]"
    expect publish("2026-01-01", []).status() == 400
    expect publish("2026-01-01", [add_order]).status() == 201
  })
}

test "a change needs its kind" {
  with_server(() => {
    expect refusal(publish("2026-01-01", [rename_name])) == "422 unknown_kind changes[0]"
  })
}

test "a date is in use until its last client has moved or left" {
  with_server(() => {
    _ = publish("2026-01-01", [add_customer])
    (ann_id, bo_id) = (add_client("ann").text_at("id"), add_client("bo").text_at("id"))
    _ = publish("2026-02-01", [rename_name])
    expect designer().get("/versions").json_at("versions")
      == `[{"date":"2026-01-01","in_use":true,"clients":2},{"date":"2026-02-01","in_use":false,"clients":0}]`

    expect refusal(repin(ann_id, "2026-02-02")) == "422 unknown_version version"
    expect repin("nobody", "2026-02-01").status() == 404
    expect repin(ann_id, "2026-02-01").text_at("version") == "2026-02-01"
    holdouts = designer().get("/versions/2026-01-01/clients")
    expect holdouts.int_at("clients.size") == 1 and holdouts.text_at("clients.0.name") == "bo"
    expect designer().get("/versions/2026-01-02/clients").status() == 404

    _ = designer().delete("/clients/{bo_id}")
    expect designer().get("/versions").json_at("versions")
      == `[{"date":"2026-01-01","in_use":false,"clients":0},{"date":"2026-02-01","in_use":true,"clients":1}]`
  })
}
