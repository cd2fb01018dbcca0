// The routes by which designers publish dated versions, and see which are still in use.
import error
import json { Json }
import time { Date }
import server/http { Created, Request, Response }
import server/store
import server/verbs { Verbs }
import ./callers { Designer }
import ./changes { Change }
import ./descriptions { FieldReply, describe_kinds }
import ./queries { KindQuery }
import ./shape { Shape }
import ./sight
import ./state { database, State, Version }

pub fn add_routes(edit router: http.Router<Text>) {
  // A default can be any JSON until it's checked, and that's as slow to parse as a record's.
  router.with(http.Options { cpu: 2s }, group => group.write("POST /versions", publish))
  router.read("GET /versions", report_usage)
  router.read("GET /versions/:date", show)
}

type Changes = List<Change> where 1 <= it.size <= 200

data NewVersion is Json { date: Date, changes: Changes }
data VersionReply is Json { date: Date, published_at: Moment, changes: List<Change> }

fn reply(date: Date, version: Version) -> VersionReply {
  changes = version.changes.map(change => change.shown())
  VersionReply { date, published_at: version.published_at, changes }
}

fn publish(designer: Designer, request: Request, new: NewVersion) -> Response {
  database.write(request, designer, (state, tx) => {
    check_date(state, new.date, today: time.date(tx.now))
    version = Version { published_at: tx.now, changes: new.changes }
    add_version(edit state, new.date, version)
    Created(reply(new.date, version)).respond()
  })
}

fn add_version(edit state: State, date: Date, version: Version) {
  proved require state.is_new_date(date)

  claim if succeeds and (old state).has_valid_shapes() { state.has_valid_shapes() }
  claim if succeeds and (old state).has_valid_records() { state.has_valid_records() }

  // Publishing changes nothing that a client reads.
  claim if succeeds and (old state).is_valid() { sight.changes_no_read(old state, state) } by {
    sight.new_shapes_change_no_read(old state, state, date)
  }

  changed = changed_shapes(state, version.changes)
  add_shapes(edit state.shapes, date, changed)
  state.versions.insert(date, version)
}

fn add_shapes(
  edit shapes: store.Table<(Text, Date), Shape>,
  date: Date,
  changed: Map<Text, Shape>,
) {
  claim every key: (Text, Date) {
    shapes.row(key)
      == if key.1 == date and changed.has(key.0) {
        changed.get(key.0)
      } else {
        (old shapes).row(key)
      }
  }

  claim every key: (Text, Date) {
    (old shapes).row(key) is none or shapes.row(key) == (old shapes).row(key)
  }

  for kind, shape in changed {
    invariant every key: (Text, Date) {
      is_done = key.1 == date and changed.has(key.0) and not _rest.has(key.0)
      shapes.row(key) == if is_done { changed.get(key.0) } else { (old shapes).row(key) }
    }

    shapes.insert((kind, date), shape)
  }
}

fn check_date(state: State, date: Date, today: Date) {
  if date > today {
    fail error.with_field(
      error.new(422, "can't be after today in UTC", code: "future_date"),
      "date",
    )
  }

  if not state.is_new_date(date) {
    fail error.with_field(
      error.conflict("must be after the newest version's", code: "old_date"),
      "date",
    )
  }
}

// Returns whether each of these shapes can be its kind's next.
spec fn can_follow(state: State, shapes: Map<Text, Shape>) -> Bool {
  every kind: Text {
    if shapes.get(kind) is some(shape) { is_next_shape(state, kind, shape) }
  }
}

spec fn is_next_shape(state: State, kind: Str, shape: Shape) -> Bool {
  (every was: Shape {
    if state.has_newest_shape(kind, was) { shape.widens(was) }
  })
    and if state.has_valid_shapes() {
      shape.is_unambiguous() and shape.has_sound_defaults() and every date: Date {
        if state.shapes.row((kind, date)) is some(was) { shape.widens(was) }
      }
    }
}

// Returns the new shape of each kind that the version touches. Each change sees the ones before it.
fn changed_shapes(state: State, changes: [Change]) -> Map<Text, Shape> {
  claim if succeeds { can_follow(state, result) }

  var shapes = Map<Text, Shape>()
  for index, change in changes {
    invariant can_follow(state, shapes)

    kind = change.kind()
    before = shapes.swap_remove(kind) else state.newest_shape(kind)
    shapes[kind] = change.applied_to(before) catch refusal {
      fail error.with_field(
        error.new(422, "{refusal.message}", code: "{refusal}"),
        "changes[{index}]",
      )
    }
  }

  shapes
}

data Usage { date: Date, in_use: Bool, clients: Int }
data UsageReport is Json { versions: List<Usage> }

fn usage(state: State, date: Date) -> Usage {
  claim result.date == date
  claim result.in_use == any id: Text { state.clients.row(id)?.pinned_to == some(date) }

  clients = state.clients_on(date)
  Usage { date, in_use: clients > 0, clients }
}

fn report_usage(_: Designer, request: Request) -> UsageReport {
  database.read(request, state => {
    UsageReport { versions: state.versions.all().keys().map(date => usage(state, date)) }
  })
}

// A version's changes, and every kind's fields once they've been made.
data VersionDetail is Json {
  version: VersionReply,
  kinds: Map<Text, List<FieldReply>>,
  next: Text?,
}

fn show(_: Designer, request: Request, date: Date, wanted: KindQuery) -> VersionDetail {
  database.read(request, state => {
    version = error.found(state.versions.get(date))
    page = describe_kinds(state, date, wanted.from)
    VersionDetail { version: reply(date, version), kinds: page.kinds, next: page.next }
  })
}
