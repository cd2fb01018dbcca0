// These tests run the real server on a simulated network, disk and clock. It's 2027-03-01 there.
// The ones here are about the server as a whole, and those in scenes/ are each about one subject.
import server/request_search
import server/scenarios
import ./scenes/access { set_up_clients }
import ./scenes/calls { join, post, publish, under_key }
import ./scenes/ops { add_order, add_plan, nest_city, rename_name, retire }
import ./scenes/setups { with_first_client, with_two_versions }

with scenarios

pub const designer_token = "a-token-for-the-tests-only"

pub fn with_server(scene: fn()) {
  scenarios.run(main, settings: ["DESIGNER_TOKENS=dana:{designer_token}"], scene)
}

// This runs many times, each with a different crash, power loss or disk fault.
test "whatever fails, a version is published whole, and a retry adds no second record" {
  with_first_client(ann => {
    retrying = under_key(ann, "once")
    changes = [rename_name, nest_city, add_order, add_plan, retire("email")]
    (published, created) =
      simulate(() => (publish("2026-02-01", changes), post(retrying, `{"name":"Ada"}`)))

    again = publish("2026-02-01", changes).status()
    expect again == 409 or (again == 201 and published.end is not :status(201))
    retried = post(retrying, `{"name":"Ada"}`)
    expect retried.status() == 201
    if created.end is :status(201) { expect retried.body == created.body }

    bo = join("bo")
    records = bo.get("/records/customer")
    expect records.int_at("records.size") == 1
    expect records.json_at("records.0.fields")
      == `{"full_name":"Ada","address":{"city":null},"plan":"basic"}`
    expect bo.get("/records/order").status() == 200
  })
}

// This sends thousands of generated requests, and fails if one panics or gets a 500.
test "no sequence of requests breaks a rule" (seed: request_search.Seed) {
  request_search.run(with_two_versions, seed, set_up_clients)
}
