// The stored data, and the rules that every change to it has to pass.
import time { Date }
import server/saved_state { Tx }
import server/store
import ./changes { Change }
import ./shape { Shape }

pub data Version { published_at: Moment, changes: List<Change> }

pub type State {
  pub versions: store.Table<Date, Version> = store.Table(),
  // By kind, with a row for each version that changed that kind.
  pub shapes: store.Table<(Text, Date), Shape> = store.Table(),
}

pub State is store.Tables

pub const database = saved_state.Database<State>.new()

// Returns the date of the newest version, or none if nothing has been published.
pub fn State.current_date(self) -> Date? { @versions.all().reversed().limit(1).keys().first() }

// Returns whether `date` is later than every published version's.
pub fn State.is_new_date(self, date: Date) -> Bool {
  current = @current_date() else return true
  date > current
}

// Returns none if the kind didn't exist yet on that date.
pub fn State.shape_on(self, kind: Str, date: Date) -> Shape? {
  @shapes.all().under(kind).through((kind, date)).reversed().limit(1).values().first()
}

// Returns the shape of each kind that existed on that date.
pub fn State.shapes_on(self, date: Date) -> Map<Text, Shape> {
  var found = Map<Text, Shape>()
  for (kind, since) in @shapes.all().keys() {
    if since <= date and not found.has(kind) {
      found[kind] = @shape_on(kind, date) else panic("the kind has a row by that date")
    }
  }

  found
}

pub State is saved_state.Stored {
  fn rules(before: State, after: State, edit tx: Tx) {
    // A new table won't compile until it's listed here.
    State { versions, shapes } = after

    history_is_fixed = versions.all_changes(
      before.versions,
      (date, _, _) => before.is_new_date(date),
    ) and shapes.all_changes(before.shapes, ((_, date), _, _) => before.is_new_date(date))
    tx.guard_rule("history is only added to", history_is_fixed)
  }
}
