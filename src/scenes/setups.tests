// The starting points that scenes in several files share.
import server/scenarios { TestClient }
import /src/main { with_server }
import ./calls { add_client, join, publish, signed_in }
import ./ops {
  add_choice, add_customer, add_field, add_kind, limit, make_list, nest_city, rename_name,
}

// Runs a scene with one version, and a client who's pinned to it.
pub fn with_first_client(scene: fn(TestClient)) {
  with_server(() => {
    expect publish("2026-01-01", [add_customer]).status() == 201
    scene(join("ann"))
  })
}

// Runs a scene in which 2026-02-01 has renamed, nested and made a list of a customer's fields.
pub fn with_two_versions(scene: fn()) {
  with_server(() => {
    _ = publish("2026-01-01", [add_customer])
    _ = publish("2026-02-01", [make_list("email"), rename_name, nest_city])
    scene()
  })
}

// A and M joined on 2026-01-01, and B on 2026-02-01.
pub data Trio { a: TestClient, a_id: Text, m: TestClient, m_id: Text, b: TestClient }

// Runs a scene in which 2026-02-01 has added a field and a choice, and limited two texts.
pub fn with_trio(scene: fn(Trio)) {
  with_server(() => {
    _ = publish("2026-01-01", [
      add_kind("customer", [
        `{"field":"name","type":"text"}`,
        `{"field":"initial","type":"text"}`,
        `{"field":"tags","type":"text","list":true}`,
        `{"field":"status","type":"choice","choices":["active","closed"]}`,
      ]),
    ])

    (a, m) = (add_client("a"), add_client("m"))
    expect publish("2026-02-01", [
      add_field(`"field":"phone","type":"text"`),
      add_choice("status", "paused", stand_in: "active"),
      limit("tags", 3),
      limit("initial", 1),
    ]).status() == 201

    scene(Trio {
      a: signed_in(a),
      a_id: a.text_at("id"),
      m: signed_in(m),
      m_id: m.text_at("id"),
      b: join("b"),
    })
  })
}

// A customer whose status and phone only 2026-02-01 can show.
pub const paused_ada = `{"name":"Ada","status":"paused","phone":"555"}`
