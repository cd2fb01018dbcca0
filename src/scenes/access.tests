// Who may call each route, and what they may learn from it.
import server/access_test { Customer }
import server/scenarios { anonymous }
import server/two_worlds
import /src/main { with_server }
import ./calls { add_client, create, designer, join, post, publish, put, repin, signed_in }
import ./ops {
  add_choice, add_customer, add_field, add_kind, add_order, add_plan, limit, make_list, nest_city,
  rename_name, retire,
}
import ./setups { with_two_versions }

with scenarios

test "a stranger can't publish" {
  with_server(() => {
    expect anonymous().post("/versions", `{"date":"2026-06-01"}`).status() == 401
  })
}

test "a client isn't a designer, and its key ends when it's removed" {
  with_server(() => {
    _ = publish("2026-01-01", [add_order])
    joined = add_client("ann")
    (ann, path) = (signed_in(joined), "/clients/{joined.text_at("id")}")
    expect ann.post("/versions", "\{}").status() == 403
    expect ann.get("/versions/2026-01-01").status() == 403
    expect ann.post("/clients", `{"name":"bo"}`).status() == 403
    expect ann.delete(path).status() == 403
    expect ann.put("{path}/version", `{"version":"2026-01-01"}`).status() == 403
    expect ann.get("/versions").status() == 403
    expect ann.get("/versions/2026-01-01/clients").status() == 403
    expect designer().get("/shapes").status() == 403

    expect designer().delete(path).status() == 204
    expect ann.get("/shapes").status() == 401
    expect designer().delete(path).status() == 404
  })
}

pub fn set_up_clients(name: Str) -> Customer {
  joined = designer().post("/clients", `{"name":"old ` + name + `","version":"2026-01-01"}`)
  (older, newer) = (signed_in(joined), join(name))
  path = create(newer, `{"full_name":"` + name + `","email":["a@x","b@x"]}`)
  _ = put(older, path, `{"name":"` + name + `","email":"c@x"}`)
  _ = older.put(path, older.get(path).body)
  _ = post(older, `{"name":"` + name + `"}`, version: "2026-01-01")
  _ = newer.delete(create(newer, `{"full_name":"` + name + `"}`))
  _ = repin(joined.text_at("id"), "2026-01-01")
  Customer { people: [newer, older], staff: [designer()] }
}

fn set_up_roles(name: Str) -> Customer {
  removed = designer().post("/clients", `{"name":"former ` + name + `","version":"2026-02-01"}`)
  expect designer().delete("/clients/{removed.text_at("id")}").status() == 204
  Customer {
    ..set_up_clients(name),
    staff_only: ["/versions/*", "/clients/*"],
    refused: [
      (designer(), "/* except /versions/* /clients/* /healthz"),
      (signed_in(removed), "/* except /healthz"),
    ],
  }
}

// The access test moves a request's dates to today.
fn with_version_of_today(scene: fn()) {
  with_two_versions(() => {
    _ = publish("2027-03-01", [add_order])
    scene()
  })
}

// This covers routes that are added later too. All clients share all records.
test "only designers use their routes, and only current clients reach the records" {
  set_time_limit(5m)
  access_test.run(with_version_of_today, set_up_roles, [:shared("/*")])
}

const add_ticket = add_kind("ticket", [
  `{"field":"title","type":"text"}`,
  `{"field":"status","type":"choice","choices":["open","closed"]}`,
])

test "nothing that an old client is sent depends on a later version" {
  two_worlds.run(with_server, worlds => {
    _ = publish("2026-01-01", [add_customer, add_ticket])
    ann = join("ann")
    path = create(ann, `{"name":"Ada","city":"Oslo","email":"a@x"}`)
    _ = worlds.secretly(
      owner: designer(),
      outsiders: [ann, anonymous()],
      () => publish("2026-02-01", [
        rename_name,
        nest_city,
        make_list("email"),
        add_order,
        add_plan,
        limit("full_name", 1),
        retire("address.city", `"Rome"`),
        add_field(`"field":"city","type":"integer","default":7`),
        add_choice("status", "paused", stand_in: "open", kind: "ticket"),
      ]),
    )

    // Guessing the later version's names and choices gets the same refusals as if they didn't
    // exist.
    for guess in [
      `{"full_name":"Eve"}`,
      `{"address":{"city":"Rome"}}`,
      `{"email":["b@x"]}`,
      `{"name":"Eve","plan":"basic"}`,
      `{"name":"Eve","city":7}`,
      "\{}",
    ] {
      expect put(ann, path, guess).status() == 422
    }

    expect post(ann, `{"status":"paused"}`, kind: "ticket").status() == 422
    expect post(ann, "\{}", kind: "order").status() == 404
    expect ann.put(path, `{"version":"2026-02-01","fields":{}}`).status() == 409
    expect put(ann, path, `{"name":"Alexandra"}`).status() == 200
    worlds.also_get([path, "/records/customer", "/records/order"])
  })
}
