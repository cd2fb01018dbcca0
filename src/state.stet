// The stored data, and the rules that every change to it has to pass.
import error
import time { Date }
import server/saved_state { Tx }
import server/store
import ./callers { designer_role }
import ./changes { Change }
import ./shape { Shape }
import ./sight
import ./values { Contents }

pub data Version { published_at: Moment, changes: List<Change> }

pub type ClientName = Text where 1 <= it.char_count() <= 200

pub data Client {
  name: ClientName,
  key_hash: Text,
  pinned_to: Date,
  joined_at: Moment,
  moves: Size = 0,  // how many times its pin has changed
}

pub data ClientIndexes { key_hash: store.Index<Text>, pinned_to: store.Index<Date> }

ClientIndexes is store.Indexes<Text, Client> {
  fn add_keys(edit self, _id: Text, client: Client) {
    @key_hash.add_unique(client.key_hash)
    @pinned_to.add(client.pinned_to)
  }
}

pub data Record { revision: Int, contents: Contents }

pub type State {
  pub versions: store.Table<Date, Version> = store.Table(),
  // By kind, with a row for each version that changed that kind.
  pub shapes: store.Table<(Text, Date), Shape> = store.Table(),
  pub clients: store.Table<Text, Client, store.InMemory, ClientIndexes> = store.Table(),  // by id
  pub records: store.Table<(Text, Text), Record> = store.Table(),  // by kind and id
}

pub State is store.Tables

pub const database = saved_state.Database<State>.new()

// Returns the date of the newest version, or none if nothing has been published.
pub fn State.current_date(self) -> Date? {
  claim if result is some(current) { @versions.row(current) is not none }
  claim every date: Date {
    if @versions.row(date) is not none { result is some(current) and date <= current }
  }

  @versions.all().reversed().limit(1).keys().first()
}

// Returns whether `date` is later than every published version's.
pub fn State.is_new_date(self, date: Date) -> Bool {
  claim result == every published: Date { @versions.row(published) is none or published < date }

  current = @current_date() else return true
  date > current
}

// Returns whether `shape` is the kind's latest from `date` or earlier.
pub spec fn State.has_shape_on(self, kind: Str, date: Date, shape: Shape) -> Bool {
  any since: Date {
    since <= date and @shapes.row((kind, since)) == some(shape) and every later: Date {
      if since < later <= date { @shapes.row((kind, later)) is none }
    }
  }
}

pub spec fn State.has_newest_shape(self, kind: Str, shape: Shape) -> Bool {
  any since: Date {
    @shapes.row((kind, since)) == some(shape) and every later: Date {
      if since < later { @shapes.row((kind, later)) is none }
    }
  }
}

// Returns none if the kind didn't exist yet on that date.
pub fn State.shape_on(self, kind: Str, date: Date) -> Shape? {
  claim if result is some(shape) {
    @has_shape_on(kind, date, shape)
  } else {
    every since: Date { since > date or @shapes.row((kind, since)) is none }
  }

  // This steps over the later rows, since the prover can't follow `through` on a date.
  for row in @shapes.all().under(kind).reversed() {
    if row.key().1 <= date { return row.value() }
  }

  none
}

pub fn State.newest_shape(self, kind: Str) -> Shape? {
  claim if result is some(shape) {
    @has_newest_shape(kind, shape)
  } else {
    every since: Date { @shapes.row((kind, since)) is none }
  }

  @shapes.get(try @shapes.all().under(kind).reversed().limit(1).keys().first())
}

// Saving a record again with the fields that its kind has gained doesn't make it a different one.
fn State.differ(self, kind: Str, was: Contents, now: Contents) -> Bool {
  if was.size == now.size { return was != now }
  @newest_shape(kind) is some(newest) and not newest.holds_same(was, now)
}

pub fn State.clients_on(self, date: Date) -> Int { @clients.count_by(it => it.pinned_to, date) }

// What's true of all the rows together. It holds in a new store, and every change is proved to keep
// it true, so the claims about records can start from it.
pub spec fn State.is_valid(self) -> Bool { @has_valid_shapes() and @has_valid_records() }

// Each shape belongs to a published version, is unambiguous, has sound defaults, and widens all of
// its kind's earlier ones.
pub spec fn State.has_valid_shapes(self) -> Bool {
  every kind: Text {
    every date: Date {
      if @shapes.row((kind, date)) is some(shape) {
        @versions.row(date) is not none
          and shape.is_unambiguous()
          and shape.has_sound_defaults()
          and every earlier: Date {
            if earlier < date and @shapes.row((kind, earlier)) is some(was) { shape.widens(was) }
          }
      }
    }
  }
}

// Each record is within the limits, and fits one of its kind's shapes, and so the newest too.
pub spec fn State.has_valid_records(self) -> Bool {
  every key: (Text, Text) {
    if @records.row(key) is some(record) { @has_shape_for(key.0, record.contents) }
  }
}

pub spec fn State.has_shape_for(self, kind: Str, contents: Contents) -> Bool {
  any since: Date {
    @shapes.row((kind, since)) is some(shape) and shape.can_store(contents)
  }
}

// A record fits the shape that it was saved in, and the newest one widens that.
pub proof fn State.newest_accepts(self, kind: Str, contents: Contents, newest: Shape) {
  require @has_valid_shapes(), @has_shape_for(kind, contents), @has_newest_shape(kind, newest)

  claim newest.accepts(contents)

  prove every was: Shape {
    if newest.widens(was) and was.accepts(contents) { newest.accepts(contents) }
  }
}

spec fn State.has_same_history(self, after: State) -> Bool {
  every date: Date {
    if @versions.row(date) is not none {
      every kind: Text {
        every shape: Shape {
          @has_shape_on(kind, date, shape) == after.has_shape_on(kind, date, shape)
        }
      }
    }
  }
}

pub proof fn new_state_is_valid() { claim State {}.is_valid() }

pub State is saved_state.Stored {
  // A client may be removed while one of its requests is running.
  fn check_caller(self, user: saved_state.AppUser, _now: Moment) {
    if user.key_hash is not none and not @clients.has(user.id) {
      fail error.new(401, code: "key_revoked")
    }
  }

  fn rules(before: State, after: State, edit tx: Tx) {
    // A new table won't compile until it's listed here.
    State { versions, shapes, clients, records } = after

    history_is_fixed = versions.all_changes(
      before.versions,
      (date, _, _) => before.is_new_date(date),
    ) and shapes.all_changes(before.shapes, ((_, date), _, _) => before.is_new_date(date))
    kept_history = tx.keeps_rule("history is only added to", history_is_fixed)
    proved require kept_history

    only_designers =
      tx.role >= designer_role or clients.all_changes(before.clients, (_, _, _) => false)
    kept_clients = tx.keeps_rule("only a designer adds, moves or removes a client", only_designers)
    proved require kept_clients

    designers_publish = tx.role >= designer_role
      or (versions.all_changes(before.versions, (_, _, _) => false)
        and shapes.all_changes(before.shapes, (_, _, _) => false))
    kept_publishers = tx.keeps_rule("only a designer publishes", designers_publish)
    proved require kept_publishers

    shapes_widen = shapes.all_changes(before.shapes, ((kind, _), _, new_shape) => {
      (some(was), some(now)) = (before.newest_shape(kind), new_shape) else return true
      now.widens(was)
    })

    kept_widening = tx.keeps_rule("a kind's new shape widens the one before", shapes_widen)
    proved require kept_widening

    pins_exist =
      clients.all_new_values(before.clients, it => it.pinned_to, date => versions.has(date))
    kept_pins = tx.keeps_rule("a client is pinned to a published version", pins_exist)
    proved require kept_pins

    counts_moves = clients.all_changes(before.clients, (_, old_client, new_client) => {
      now = new_client else return true
      was = old_client else return now.moves == 0
      if now.pinned_to == was.pinned_to { now.moves == was.moves } else { now.moves > was.moves }
    })

    kept_moves =
      tx.keeps_rule("a client's moves rise when its pin changes, and only then", counts_moves)
    proved require kept_moves

    counts_edits = records.all_changes(before.records, ((kind, _), old_record, new_record) => {
      (some(was), some(now)) = (old_record, new_record) else return true
      now == was or (after.differ(kind, was.contents, now.contents) and now.revision > was.revision)
    })

    kept_revisions =
      tx.keeps_rule("a revision rises when its record changes, and only then", counts_edits)
    proved require kept_revisions

    records_fit = records.all_changes(before.records, ((kind, _), _, new_record) => {
      record = new_record else return true
      after.newest_shape(kind) is some(newest)
        and record.contents.size == newest.fields.size
        and newest.accepts(record.contents)
    })

    tx.guard_rule("a record fits its kind's newest shape", records_fit)

    if not tx.skips_proof {
      proved require if before.is_valid() { records_fit }
      proved require if before.is_valid() { after.is_valid() }

      // A published date's shapes stay the same, so a client's change only if its pin is moved.
      proved require before.has_same_history(after)

      // No route erases data that its caller's version can't see.
      proved require if before.is_valid() { sight.erases_nothing(before, after, tx.user_id) }
    }
  }
}
