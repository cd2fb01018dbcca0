// Each test breaks a rule in `State.rules` on purpose, so that it's noticed if the rule is
// weakened.

fn june(day: Int) -> Date { Date.of(2026, 6, day) else panic("not a day in June") }

const version = Version { published_at: Moment.epoch(), changes: [] }
const no_fields = Shape { fields: [] }

// Returns whether the rules allow `change`, in a state with a version from June 10.
fn allows(change: fn(edit State)) -> Bool {
  var before = State {}
  before.versions.insert(june(10), version)
  before.shapes.insert(("k", june(10)), no_fields)
  before.records.insert(("k", "r"), Record { revision: 1, contents: [[]] })

  var after = copy before, tx = saved_state.fake_tx("", Moment.epoch())
  change(edit after)
  saved_state.run_rules(before, after, edit tx)
  tx.broken_rule is none
}

test "history is only added to" {
  expect allows(state => state.versions.insert(june(11), version))
  expect not allows(state => state.versions.insert(june(9), version))
  expect not allows(state => state.versions.remove(june(10)))
  expect allows(state => state.shapes.insert(("k", june(11)), no_fields))
  expect not allows(state => state.shapes.insert(("new", june(10)), no_fields))
  expect not allows(state => state.shapes.remove(("k", june(10))))
}

fn client_on(pinned_to: Date) -> Client {
  Client { name: "ann", key_hash: "00", pinned_to, joined_at: Moment.epoch() }
}

test "a client is pinned to a published version" {
  expect allows(state => state.clients.insert("c", client_on(june(10))))
  expect not allows(state => state.clients.insert("c", client_on(june(11))))
}

fn may_save(record: Record) -> Bool { allows(state => state.records.put(("k", "r"), record)) }

test "a revision rises when its record changes, and only then" {
  expect may_save(Record { revision: 2, contents: [[:integer(1)]] })
  expect not may_save(Record { revision: 1, contents: [[:integer(1)]] })
  expect not may_save(Record { revision: 2, contents: [[]] })
}
