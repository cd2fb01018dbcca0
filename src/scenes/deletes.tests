// Deleting records. Those of a client that's been moved are in moves.tests.
import server/scenarios
import ./calls { create, join, publish, put_changed, race, refusal, repin }
import ./ops { add_plan, make_list, retire }
import ./setups { Trio, paused_ada, with_first_client, with_trio }

with scenarios

test "a record is deleted only by a client who can see all of it" {
  with_first_client(ann => {
    _ = publish("2026-02-01", [make_list("email")])
    bo = join("bo")
    plain = create(bo, `{"name":"Ada","email":["a@x"]}`)
    richer = create(bo, `{"name":"Bob","email":["b@x","c@x"]}`)
    expect ann.delete(plain).status() == 204 and bo.get(plain).status() == 404
    expect ann.delete(plain).status() == 404
    expect ann.delete(richer).text_at("error") == "would_erase"
    expect bo.delete(richer).status() == 204
  })
}

test "a newer field blocks a delete if it holds the default that it was retired with" {
  with_first_client(ann => {
    _ = publish("2026-02-01", [add_plan, retire("plan", `"pro"`)])
    expect refusal(ann.delete(create(join("bo"), `{"name":"Ada"}`))) == "409 would_erase"
    expect ann.delete(create(ann, `{"name":"Ada"}`)).status() == 204
  })
}

test "a delete that names an earlier revision leaves a later edit alone" {
  with_trio(Trio { a, b, .. } => {
    ada = create(b, paused_ada)
    expect put_changed(b, ada, "Ada", "Ann").int_at("revision") == 2

    expect refusal(b.delete("{ada}?revision=1")) == "409 stale_revision"
    expect refusal(b.delete("{ada}?version=2026-01-01&revision=1")) == "409 wrong_version"
    expect refusal(b.delete("{ada}?revision=x")) == "400 bad_request revision"
    expect refusal(a.delete("{ada}?revision=1")) == "409 stale_revision"
    expect refusal(a.delete("{ada}?revision=2")) == "409 would_erase"
    expect b.delete("{ada}?version=2026-02-01&revision=2").status() == 204
    expect b.delete("{ada}?version=2026-02-01&revision=2").status() == 404
  })
}

test "a version and a revision mean the same in a delete as in an edit" {
  with_trio(Trio { m, m_id, b, .. } => {
    _ = repin(m_id, "2026-02-01")
    for client in [m, b] {
      for version in ["", "2026-01-01", "2026-02-01", "soon"] {
        for revision in ["", "-1", "0", "1", "2", "3", "2.0", "2.5", "2e0", "9".repeat(20)] {
          path = create(b, paused_ada)
          saved = put_changed(b, path, "Ada", "Ann")
          var members = "", query = ""
          if version != "" {
            members += `"version":"` + version + `",`
            query += "version={version}&"
          }

          if revision != "" {
            members += `"revision":` + revision + ","
            query += "revision={revision}"
          }

          edited = client.put(path, "\{" + members + `"fields":` + saved.json_at("fields") + "}")
          deleted = client.delete("{path}?{query}")
          if edited.status() == 200 {
            expect deleted.status() == 204 and b.get(path).status() == 404
          } else {
            expect refusal(deleted) == refusal(edited) and b.get(path).body == saved.body
          }
        }
      }
    }
  })
}

test "a delete's query is read before its record is looked for, and its body never is" {
  with_trio(Trio { b, .. } => {
    ada = create(b, paused_ada)
    for path in [ada[..], "{ada}0", "/records/order/0"] {
      for query in [
        "revision=", "revision=1.00", "revision=1&revision=2", "version=", "version=1",
      ] {
        expect refusal(b.delete("{path}?{query}")) == "400 bad_request {query.cut('=').0}"
      }
    }

    expect b.delete("{ada}0?version=2026-01-01&revision=2").status() == 404
    expect b.call("DELETE", ada, `{"version":"2026-01-01","revision":2}`).status() == 204
  })
}

test "when an edit and a delete name one revision at once, only one succeeds" {
  with_trio(Trio { a, b, .. } => {
    path = create(a, `{"name":"Ada"}`)
    edit_body = b.get(path).body.replace("Ada", "Ann")
    (edited, deleted) = race(() => b.put(path, edit_body), () => a.delete("{path}?revision=1"))

    expect (edited.status(), deleted.status())
      == if b.get(path).status() == 200 { (200, 409) } else { (404, 204) }
  })
}
