// The stored data, and the rules that every change to it has to pass.
import time { Date }
import server/saved_state { Tx }
import server/store

pub data Version { published_at: Moment }

pub type State { pub versions: store.Table<Date, Version> = store.Table() }

pub State is store.Tables

pub const database = saved_state.Database<State>.new()

// Returns the date of the newest version, or none if nothing has been published.
pub fn State.current_date(self) -> Date? { @versions.all().reversed().limit(1).keys().first() }

pub State is saved_state.Stored {
  fn rules(before: State, after: State, edit tx: Tx) {
    // A new table won't compile until it's listed here.
    State { versions } = after

    history_is_fixed =
      versions.all_changes(before.versions, (date, _, _) => before.is_new_date(date))
    tx.guard_rule("history is only added to", history_is_fixed)
  }
}

// Returns whether `date` is later than every published version's.
pub fn State.is_new_date(self, date: Date) -> Bool {
  current = @current_date() else return true
  date > current
}
