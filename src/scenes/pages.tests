// Lists that come in pages.
import json
import server/scenarios { TestClient }
import /src/changes { FieldSpec }
import /src/shape { ChoiceName }
import ./calls { create, designer, join, post, publish }
import ./ops { add_kind, add_order, rename_name }
import ./setups { with_first_client }

with scenarios

test "a kind's records are listed in pages, in the caller's shape" {
  with_first_client(ann => {
    _ = publish("2026-02-01", [rename_name, add_order])
    bo = join("bo")
    _ = post(bo, `{"total":5}`, kind: "order")
    for name in ["Ada", "Bob", "Cy"] { _ = create(bo, `{"full_name":"` + name + `"}`) }

    first = ann.get("/records/customer?limit=2")
    expect first.int_at("records.size") == 2 and first.text_at("records.1.fields.name") == "Bob"
    second = ann.get("/records/customer?limit=2&from={first.text_at("next")}")
    expect second.int_at("records.size") == 1 and second.text_at("records.0.fields.name") == "Cy"
    expect second.json_at("next") == "null"
    expect ann.get("/records/order").status() == 404
  })
}

// Follows a read to its last page, and returns the names or ids of its `member`'s items.
fn read_pages(client: TestClient, path: Str, member: Str) -> List<Text> {
  var found = List<Text>(), from = ""
  loop {
    reply = client.get("{path}?from={from}")
    expect reply.status() == 200 and reply.body.size <= 8 << 20

    page = json.parse(reply.body)
    if member == "kinds" {
      for kind in page.at(member).entries() { found.push(kind.name) }
    } else {
      for item in page.at(member).items() { found.push(item.at("id").text()) }
    }

    from = page.at("next").opt_text() else return found
  }
}

// Returns the fields of a kind that takes much JSON to describe, by its paths or by its choices.
fn bulky_fields(has_choices: Bool) -> List<FieldSpec> {
  if has_choices {
    choices = List.filled_by(2_000, i => ChoiceName("{i}".pad_start(64, '"')))
    return [FieldSpec { field: "a", value_type: :choice, choices }]
  }

  groups = "{"g".repeat(64)}.".repeat(7)
  List.filled_by(200, i => FieldSpec { field: "{groups}{i}", value_type: :text })
}

test "however much is stored, a reply has a bounded size, and its pages leave nothing out" {
  set_time_limit(120s)
  fields = bulky_fields(has_choices: each(false, true)).map(field => json.encode(field))
  with_first_client(ann => {
    var kinds: List<Text> = ["customer"], records = List<Text>()
    for day in 1..=10 {
      added = List.filled_by(1_000_000 / fields.join(",").size + 1, i => "k{i}-{day}")
      changes = added.map(kind => add_kind(kind, fields))
      expect publish("2026-02-{day.zero_pad(2)}", changes).status() == 201
      kinds += added
    }

    for _ in 0..40 {
      path = create(ann, `{"name":"` + "x".repeat(256 << 10) + `"}`)
      records.push(path.trim_prefix("/records/customer/"))
    }

    expect read_pages(ann, "/records/customer", "records") == records
    expect read_pages(join("bo"), "/shapes", "kinds") == kinds.sorted()
    expect read_pages(designer(), "/versions/2026-02-10", "kinds") == kinds.sorted()
    expect read_pages(designer(), "/versions/2026-02-09", "kinds")
      == kinds.filter(kind => not kind.ends_with("-10")).sorted()
    expect read_pages(ann, "/shapes", "kinds") == ["customer"]
  })
}
