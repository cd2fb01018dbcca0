// These tests run the real server on a simulated network, disk and clock. It's 2027-03-01 there.
import tasks
import server/scenarios { Reply, TestClient, anonymous, as_user, kill, start }

with scenarios

const designer_token = "a-token-for-the-tests-only"

fn with_server(scene: fn()) {
  scenarios.run(main, settings: ["DESIGNER_TOKENS=dana:{designer_token}"], scene)
}

fn designer() -> TestClient {
  as_user("dana").with_header("authorization", "Bearer {designer_token}")
}

fn publish(date: Str) -> Reply { designer().post("/versions", "\{\"date\":\"{date}\"}") }

test "dates only rise, up to today, even after a crash" {
  with_server(() => {
    expect publish("2026-06-01").status() == 201
    kill()
    start([])
    expect publish("2026-06-01").text_at("error") == "old_date"
    expect publish("2026-05-31").text_at("error") == "old_date"
    expect publish("2027-03-02").text_at("error") == "future_date"
    expect publish("2027-02-30").status() == 400
    expect publish("2027-03-01").status() == 201
  })
}

test "a stranger can't publish" {
  with_server(() => {
    expect anonymous().post("/versions", `{"date":"2026-06-01"}`).status() == 401
  })
}

test "when two designers publish one date at once, only one succeeds" {
  with_server(() => {
    statuses = simulate(only: [], () => tasks.map_index(2, _ => publish("2026-06-01").status()))
    expect statuses.sorted() == [201, 409]
  })
}
