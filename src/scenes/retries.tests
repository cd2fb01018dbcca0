// Writes that are repeated under an idempotency key.
import json
import random
import server/scenarios { Reply, TestClient, kill, move_clock, start }
import /src/model { pick }
import ./calls {
  add_client, at_once, create, designer, join, post, record_body, refusal, repin, signed_in,
  under_key,
}
import ./setups { Trio, with_trio, with_two_versions }

with scenarios

test "a retry that comes after a move isn't answered in the version that was left" {
  with_two_versions(() => {
    joined = add_client("ann")
    retrying = signed_in(joined).with_header("idempotency-key", "once")
    expect post(retrying, `{"full_name":"Ada"}`).status() == 201

    _ = repin(joined.text_at("id"), "2026-01-01")
    retried = post(retrying, `{"full_name":"Ada"}`)
    expect not retried.contains("full_name")
    expect refusal(retried) == "409 already_done"
    expect retrying.get("/records/customer").int_at("records.size") == 1
  })
}

test "a write that's made just after a move keeps its reply, until the next move" {
  with_trio(Trio { m, m_id, b, .. } => {
    expect post(under_key(m, "earlier"), "\{}").status() == 201
    move_clock(-30s)  // The store's time then stands still, so the rest is in one millisecond.
    expect post(under_key(b, "once"), "\{}").status() == 201
    _ = repin(m_id, "2026-02-01")

    retrying = under_key(m, "once")
    first = post(retrying, "\{}", version: "2026-02-01")
    again = post(retrying, "\{}", version: "2026-02-01")
    expect first.status() == 201 and again.status() == 201 and again.body == first.body

    _ = repin(m_id, "2026-01-01")
    expect refusal(post(retrying, "\{}", version: "2026-02-01")) == "409 already_done"
  })
}

test "a write and its retry are done once, if their client is moved at the same time" {
  with_trio(Trio { m, m_id, b, .. } => {
    expect post(under_key(m, "earlier"), "\{}").status() == 201
    move_clock(-30s)
    retrying = under_key(m, "once")
    replies = at_once(3, i => {
      if i == 0 { repin(m_id, "2026-02-01") } else { post(retrying, "\{}", version: "2026-02-01") }
    })

    last = post(retrying, "\{}", version: "2026-02-01")
    expect last.status() == 201 and b.get("/records/customer").int_at("records.size") == 2
    for reply in replies[1..] {
      expect reply.body == last.body or refusal(reply) == "409 wrong_version"
    }
  })
}

fn header_names(reply: Reply) -> List<Text> {
  reply.header_text.lines().map(line => Text(line.cut(':').0)).sorted()
}

test "what's kept for a retry doesn't show in a client's replies" {
  with_trio(Trio { m, m_id, .. } => {
    (retrying, joining) = (under_key(m, "once"), under_key(designer(), "once"))
    (added, joined) = (post(retrying, "\{}"), joining.post("/clients", `{"name":"c"}`))
    expect header_names(added) == header_names(joined)
      and added.header("content-type") == "application/json"
    expect header_names(m.delete(create(m, "\{}")))
      == header_names(designer().delete("/clients/{joined.text_at("id")}"))

    // The library itself withholds the second, which had a key in it.
    _ = repin(m_id, "2026-02-01")
    (moved, secret) = (post(retrying, "\{}"), joining.post("/clients", `{"name":"c"}`))
    expect refusal(moved) == "409 already_done" and moved.body == secret.body
    expect header_names(moved) == header_names(secret)
  })
}

// Each of `with_two_versions`' dates, and what it calls a customer's name.
const name_by_date: List<(Text, Text)> = [("2026-01-01", "name"), ("2026-02-01", "full_name")]

// A write that a client may send again, and the reply that it got, until the client is moved.
data Sent { method: Text, path: Text, body: Text, reply: Reply? }

fn Sent.send(self, client: TestClient, key: Int) -> Reply {
  under_key(client, "{key}").call(@method, @path, @body)
}

// The clock may be set back, by so little that the store's time stands still, or by more.
test "through any moves and retries, a client is answered in the version it has now" (seed: u32) {
  with_two_versions(() => {
    joined = add_client("ann")
    (ann, bo) = (signed_in(joined), join("bo"))
    path = create(bo, `{"full_name":"Ada"}`)
    var rng = random.new(seed), pin = 1, writes = List<Sent>()
    for round in 0..6 {
      (date, name) = name_by_date[pin]
      body = record_body(json.object().put(name, "Ada {writes.size}").finish(), version: date)
      spare = create(under_key(bo, "{round}"), `{"full_name":"Bob"}`)
      move_clock(pick(edit rng, [0s, -5s, -10m, 10m]))
      var write = pick(edit rng, [
        Sent { method: "POST", path: "/records/customer", body, reply: none },
        Sent { method: "PUT", path, body, reply: none },
        Sent { method: "DELETE", path: "{spare}?version={date}", body: "", reply: none },
      ])

      first = write.send(ann, key: writes.size)
      expect if write.method == "DELETE" {
        first.status() == 204
      } else {
        first.text_at("version") == date
      }

      write.reply = first
      writes.push(write)

      // A move to the version that it already has changes nothing.
      target = rng.below(2)
      expect repin(joined.text_at("id"), name_by_date[target].0).status() == 200
      if target != pin {
        for edit earlier in writes { earlier.reply = none }
      }

      pin = target
      if rng.below(6) == 0 {
        kill()
        start([])
      }

      stored = bo.get("/records/customer").body
      for key, earlier in writes {
        again = earlier.send(ann, key)
        expect again.header("x-already-done") == "1"
        if earlier.reply is some(reply) {
          expect again.status() == reply.status() and again.body == reply.body
          expect earlier.method == "DELETE" or again.text_at("version") == name_by_date[pin].0
          expect header_names(again) == (header_names(reply) + ["x-already-done"]).sorted()
        } else {
          expect refusal(again) == "409 already_done"
        }
      }

      expect bo.get("/records/customer").body == stored
    }
  })
}
