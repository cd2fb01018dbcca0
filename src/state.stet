// The stored data, and the rules that every change to it has to pass.
import error
import time { Date }
import server/saved_state { Tx }
import server/store
import ./callers { designer_role }
import ./changes { Change }
import ./shape { Shape }
import ./sight
import ./values { Contents }

pub data Version { published_at: Moment, changes: List<Change> }

pub type ClientName = Text where 1 <= it.char_count() <= 200

pub data Client {
  name: ClientName,
  key_hash: Text,
  pinned_to: Date,
  joined_at: Moment,
  moves: Size = 0,  // how many times its pin has changed
}

pub data ClientIndexes { key_hash: store.Index<Text>, pinned_to: store.Index<Date> }

ClientIndexes is store.Indexes<Text, Client> {
  fn add_keys(edit self, _id: Text, client: Client) {
    @key_hash.add_unique(client.key_hash)
    @pinned_to.add(client.pinned_to)
  }
}

pub data Record { revision: Int, contents: Contents }

pub type State {
  pub versions: store.Table<Date, Version> = store.Table(),
  // By kind, with a row for each version that changed that kind.
  pub shapes: store.Table<(Text, Date), Shape> = store.Table(),
  pub clients: store.Table<Text, Client, store.InMemory, ClientIndexes> = store.Table(),  // by id
  pub records: store.Table<(Text, Text), Record> = store.Table(),  // by kind and id
}

pub State is store.Tables

pub const database = saved_state.Database<State>.new()

// Returns the date of the newest version, or none if nothing has been published.
pub fn State.current_date(self) -> Date? {
  claim if result is some(current) { @versions.row(current) is not none }
  claim every date: Date {
    if @versions.row(date) is not none { result is some(current) and date <= current }
  }

  @versions.all().reversed().limit(1).keys().first()
}

// Returns whether `date` is later than every published version's.
pub fn State.is_new_date(self, date: Date) -> Bool {
  claim result == every published: Date { @versions.row(published) is none or published < date }

  current = @current_date() else return true
  date > current
}

// Returns whether `shape` is the kind's latest from `date` or earlier.
pub spec fn State.has_shape_on(self, kind: Str, date: Date, shape: Shape) -> Bool {
  any since: Date {
    since <= date and @shapes.row((kind, since)) == some(shape) and every later: Date {
      if since < later <= date { @shapes.row((kind, later)) is none }
    }
  }
}

pub spec fn State.has_newest_shape(self, kind: Str, shape: Shape) -> Bool {
  any since: Date {
    @shapes.row((kind, since)) == some(shape) and every later: Date {
      if since < later { @shapes.row((kind, later)) is none }
    }
  }
}

// Returns none if the kind didn't exist yet on that date.
pub fn State.shape_on(self, kind: Str, date: Date) -> Shape? {
  claim if result is some(shape) {
    @has_shape_on(kind, date, shape)
  } else {
    every since: Date { since > date or @shapes.row((kind, since)) is none }
  }

  // This steps over the later rows, since the prover can't follow `through` on a date.
  for row in @shapes.all().under(kind).reversed() {
    if row.key().1 <= date { return row.value() }
  }

  none
}

pub fn State.newest_shape(self, kind: Str) -> Shape? {
  claim if result is some(shape) {
    @has_newest_shape(kind, shape)
  } else {
    every since: Date { @shapes.row((kind, since)) is none }
  }

  @shapes.get(try @shapes.all().under(kind).reversed().limit(1).keys().first())
}

// Saving a record again with the fields that its kind has gained doesn't make it a different one.
fn State.differ(self, kind: Str, was: Contents, now: Contents) -> Bool {
  if was.size == now.size { return was != now }
  @newest_shape(kind) is some(newest) and not newest.holds_same(was, now)
}

pub fn State.clients_on(self, date: Date) -> Int { @clients.count_by(it => it.pinned_to, date) }

// What's true of all the rows together. It holds in a new store, and every change is proved to keep
// it true, so the claims about records can start from it.
pub spec fn State.is_valid(self) -> Bool { @has_valid_shapes() and @has_valid_records() }

// Each shape belongs to a published version, is unambiguous, has sound defaults, and widens all of
// its kind's earlier ones.
pub spec fn State.has_valid_shapes(self) -> Bool {
  every kind: Text {
    every date: Date {
      if @shapes.row((kind, date)) is some(shape) {
        @versions.row(date) is not none
          and shape.is_unambiguous()
          and shape.has_sound_defaults()
          and every earlier: Date {
            if earlier < date and @shapes.row((kind, earlier)) is some(was) { shape.widens(was) }
          }
      }
    }
  }
}

// Each record is within the limits, and fits one of its kind's shapes, and so the newest too.
pub spec fn State.has_valid_records(self) -> Bool {
  every key: (Text, Text) {
    if @records.row(key) is some(record) { @has_shape_for(key.0, record.contents) }
  }
}

pub spec fn State.has_shape_for(self, kind: Str, contents: Contents) -> Bool {
  any since: Date {
    @shapes.row((kind, since)) is some(shape) and shape.can_store(contents)
  }
}

// A record fits the shape that it was saved in, and the newest one widens that.
pub proof fn State.newest_accepts(self, kind: Str, contents: Contents, newest: Shape) {
  require @has_valid_shapes(), @has_shape_for(kind, contents), @has_newest_shape(kind, newest)

  claim newest.can_store(contents)

  prove every was: Shape {
    if newest.widens(was) and was.has_sound_defaults() and was.can_store(contents) {
      newest.can_store(contents)
    }
  } by {
    shape.still_accepts(was, newest, contents)
  }
}

spec fn State.has_same_history(self, after: State) -> Bool {
  every date: Date {
    if @versions.row(date) is not none {
      every kind: Text {
        every shape: Shape {
          @has_shape_on(kind, date, shape) == after.has_shape_on(kind, date, shape)
        }
      }
    }
  }
}

pub proof fn new_state_is_valid() { claim State {}.is_valid() }

pub State is saved_state.Stored {
  // A client may be removed while one of its requests is running.
  fn check_caller(self, user: saved_state.AppUser, _now: Moment) {
    if user.key_hash is not none and not @clients.has(user.id) {
      fail error.new(401, code: "key_revoked")
    }
  }

  fn rules(before: State, after: State, edit tx: Tx) {
    // A new table won't compile until it's listed here, so that its rules aren't forgotten.
    State { versions: _, shapes: _, clients: _, records: _ } = after

    // `keeps_rule` refuses a change that breaks the rule, and the line after it proves that no
    // route makes one. That line is written out each time, so that a failed proof names its rule.
    history = tx.keeps_rule("history is only added to", only_adds_history(before, after))
    proved require history

    clients = tx.keeps_rule(
      "only a designer adds, moves or removes a client",
      tx.role >= designer_role or keeps_clients(before, after),
    )
    proved require clients

    publishing = tx.keeps_rule(
      "only a designer publishes",
      tx.role >= designer_role or publishes_nothing(before, after),
    )
    proved require publishing

    shapes = tx.keeps_rule("a kind's new shape widens the one before", shapes_widen(before, after))
    proved require shapes

    pins = tx.keeps_rule("a client is pinned to a published version", pins_exist(before, after))
    proved require pins

    moves = tx.keeps_rule(
      "a client's moves rise when its pin changes, and only then",
      counts_moves(before, after),
    )
    proved require moves

    revisions = tx.keeps_rule(
      "a revision rises when its record changes, and only then",
      counts_edits(before, after),
    )
    proved require revisions

    // The rules above are proved from any rows at all. This one holds only if the state was valid,
    // since a write keeps stored values and defaults. So it's guarded here, and proved below.
    fits = records_fit(before, after)
    tx.guard_rule("a record fits its kind's newest shape", fits)

    // These lines are proved and never run. The `if` leaves out a change that skips its proofs, as
    // `keeps_rule` does by itself. Tests make such changes to break a rule on purpose, and
    // package.stet lets no route make one.
    if not tx.skips_proof {
      proved require if before.is_valid() { fits }
      proved require if before.is_valid() { after.is_valid() }

      // A published date's shapes stay the same, so a client's change only if its pin is moved.
      proved require before.has_same_history(after)

      // No route erases data that its caller's version can't see.
      proved require if before.is_valid() { sight.erases_nothing(before, after, tx.user_id) }
    }
  }
}

// These are the tests in `rules`. Each reads just the rows that changed, and those they refer to.

fn only_adds_history(before: State, after: State) -> Bool {
  after.versions.all_changes(before.versions, (date, _, _) => before.is_new_date(date))
    and after.shapes.all_changes(before.shapes, ((_, date), _, _) => before.is_new_date(date))
}

fn keeps_clients(before: State, after: State) -> Bool {
  after.clients.all_changes(before.clients, (_, _, _) => false)
}

fn publishes_nothing(before: State, after: State) -> Bool {
  after.versions.all_changes(before.versions, (_, _, _) => false)
    and after.shapes.all_changes(before.shapes, (_, _, _) => false)
}

fn shapes_widen(before: State, after: State) -> Bool {
  after.shapes.all_changes(before.shapes, ((kind, _), _, new_shape) => {
    (some(was), some(now)) = (before.newest_shape(kind), new_shape) else return true
    now.widens(was)
  })
}

fn pins_exist(before: State, after: State) -> Bool {
  after.clients.all_new_values(before.clients, it => it.pinned_to, date => after.versions.has(date))
}

fn counts_moves(before: State, after: State) -> Bool {
  after.clients.all_changes(before.clients, (_, old_client, new_client) => {
    now = new_client else return true
    was = old_client else return now.moves == 0
    if now.pinned_to == was.pinned_to { now.moves == was.moves } else { now.moves > was.moves }
  })
}

fn counts_edits(before: State, after: State) -> Bool {
  after.records.all_changes(before.records, ((kind, _), old_record, new_record) => {
    (some(was), some(now)) = (old_record, new_record) else return true
    now == was or (after.differ(kind, was.contents, now.contents) and now.revision > was.revision)
  })
}

fn records_fit(before: State, after: State) -> Bool {
  after.records.all_changes(before.records, ((kind, _), _, new_record) => {
    record = new_record else return true
    after.newest_shape(kind) is some(newest)
      and record.contents.size == newest.fields.size
      and newest.accepts(record.contents)
  })
}
