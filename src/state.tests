// Each test breaks a rule in `State.rules` on purpose, so that it's noticed if the rule is
// weakened.
import ./shape { Choice, Field }
import ./values { Defaults, Value }

fn june(day: Int) -> Date { Date.of(2026, 6, day) else panic("not a day in June") }

const version = Version { published_at: Moment.epoch(), changes: [] }

const count = Field {
  path: "count",
  value_type: :integer,
  is_required: false,
  is_list: false,
  choices: [],
}

const just_count = Shape { fields: [count] }

// Returns whether the rules allow `change`, in a state with two versions, from June 1 and June 10.
fn allows(change: fn(edit State), role: Int = designer_role) -> Bool {
  var before = State {}
  before.versions.insert(june(1), version)
  before.versions.insert(june(10), version)
  before.clients.insert("ann", Client { ..client_on(june(10)), key_hash: "01", moves: 1 })
  before.shapes.insert(("k", june(10)), just_count)
  before.shapes.insert(("s", june(10)), Shape { fields: [status] })
  before.shapes.insert(("r", june(10)), Shape { fields: [Field { ..status, is_retired: true }] })
  before.records.insert(("k", "r"), Record { revision: 1, contents: [[]] })
  before.records.insert(("k", "old"), Record { revision: 1, contents: [] })

  var after = copy before, tx = saved_state.fake_tx("", Moment.epoch(), role)
  change(edit after)
  saved_state.run_rules(before, after, edit tx)
  tx.broken_rule is none
}

test "history is only added to" {
  expect allows(state => state.versions.insert(june(11), version))
  expect not allows(state => state.versions.insert(june(9), version))
  expect not allows(state => state.versions.remove(june(10)))
  expect not allows(state => state.versions.put(june(10), Version {
    ..version,
    published_at: june(2).start_of_day(),
  }))

  expect allows(state => state.shapes.insert(("k", june(11)), just_count))
  expect not allows(state => state.shapes.insert(("new", june(10)), just_count))
  expect not allows(state => state.shapes.remove(("k", june(10))))
}

fn client_on(pinned_to: Date) -> Client {
  Client { name: "ann", key_hash: "00", pinned_to, joined_at: Moment.epoch() }
}

test "a client is pinned to a published version" {
  expect allows(state => state.clients.insert("c", client_on(june(10))))
  expect not allows(state => state.clients.insert("c", client_on(june(11))))
}

test "only a designer adds, moves or removes a client" {
  role = each(0, designer_role)
  is_designer = role == designer_role
  expect allows(state => state.clients.insert("c", client_on(june(10))), role) == is_designer
  expect allows(state => state.clients.put("ann", Client { ..client_on(june(1)), moves: 2 }), role)
    == is_designer
  expect allows(state => state.clients.remove("ann"), role) == is_designer
}

test "a client's moves rise when its pin changes, and only then" {
  (day, moves) = (each(1, 10), each(0, 1, 2))
  client = Client { ..client_on(june(day)), moves }
  expect allows(state => state.clients.put("ann", client))
    == (moves == if day == 10 { 1 } else { 2 })
  expect allows(state => state.clients.insert("c", client)) == (moves == 0)
}

const status = Field {
  path: "status",
  value_type: :choice,
  is_required: false,
  is_list: true,
  choices: [Choice { name: "a" }],
}

fn may_follow_status(fields: [Field]) -> Bool {
  allows(state => state.shapes.insert(("s", june(11)), Shape { fields }))
}

fn status_with(choices: [Choice]) -> Field { Field { ..status, choices } }

test "a kind's new shape widens the one before" {
  expect may_follow_status([Field { ..status, path: "renamed" }])
  expect may_follow_status([status_with(status.choices + [Choice { name: "b", stand_in: 0 }])])
  expect may_follow_status([status, Field { ..status, path: "b" }])
  expect not may_follow_status([])
    and not may_follow_status([status, Field { ..status, path: "b", is_required: true }])
  expect not may_follow_status([
    each(
      Field { ..status, value_type: :text },
      Field { ..status, is_required: true },
      Field { ..status, is_list: false },
      status_with([]),
      status_with([Choice { name: "b" }]),
      status_with(status.choices + [Choice { name: "b" }]),
      status_with(status.choices + [Choice { name: "b", stand_in: 1 }]),
    ),
  ])
}

test "a retired field stays as it was, and no field's first default changes" {
  retired = Field { ..status, is_retired: true }
  expect may_follow_status([retired])
  expect not may_follow_status([
    Field { ..status, defaults: Defaults { when_added: [:choice(0)] } },
  ])

  next =
    each(retired, status, Field { ..retired, defaults: Defaults { when_retired: [:choice(0)] } })

  expect allows(state => state.shapes.insert(("r", june(11)), Shape { fields: [next] }))
    == (next == retired)
}

test "only a designer publishes" {
  expect not allows(state => state.versions.insert(june(11), version), role: 0)
  expect not allows(state => state.shapes.insert(("k", june(11)), just_count), role: 0)
}

fn may_save(record: Record) -> Bool { allows(state => state.records.put(("k", "r"), record)) }

test "a revision rises when its record changes, and only then" {
  expect may_save(Record { revision: 2, contents: [[:integer(1)]] })
  expect not may_save(Record { revision: 1, contents: [[:integer(1)]] })
  expect not may_save(Record { revision: 2, contents: [[]] })

  // A record that was saved before its kind gained a field is no different with that written out.
  expect allows(state => state.records.put(("k", "old"), Record {
    revision: 2,
    contents: [[:integer(1)]],
  }))

  expect not allows(state => state.records.put(("k", "old"), Record {
    revision: 2,
    contents: [[]],
  }))
}

fn may_store(kind: Str, contents: Contents) -> Bool {
  allows(state => state.records.insert((kind, "new"), Record { revision: 1, contents }))
}

test "a record fits its kind's newest shape" {
  expect may_store("k", [[:integer(1)]]) and may_store("s", [[:choice(0), :choice(0)]])
  expect not may_store("unknown", [])
  expect not may_store("k", []) and not may_store("k", [[], []])
  expect not may_store("k", [[:integer(1), :integer(2)]])
  expect not may_store("k", [
    [each(Value.text("1"), :number("1"), :boolean(true), :choice(0), :integer(1 << 53))],
  ])
  expect not may_store("s", [[:choice(1)]])
}
