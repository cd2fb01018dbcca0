// What a client should see of the stored rows. The claims on the routes use these terms, which go
// by the tables and the shapes alone, and not by the code that shows a record or merges an edit.
import json { Tree }
import ./meaning { is_valid_as }
import ./state { Record, State }
import ./values { Contents }
import ./view { View }

// Returns whether the view has the client's date, the kind's shape on that date, and its shape
// today.
pub spec fn is_view_for(state: State, client_id: Str, kind: Str, view: View) -> Bool {
  state.clients.row(client_id)?.pinned_to == some(view.date)
    and state.has_shape_on(kind, view.date, view.shape)
    and state.has_newest_shape(kind, view.newest)
}

// Returns whether `fields` is `stored` as this version has it. It then has the right values, and
// only that version's names and choices.
pub spec fn reads_as(view: View, stored: Contents, fields: Tree) -> Bool {
  any seen: Contents {
    view.shows(stored, seen) and is_valid_as(view.shape, fields, seen)
  }
}

// The same, for a record in the store and a client's own version.
pub spec fn appears_as(state: State, client_id: Str, kind: Str, id: Str, fields: Tree) -> Bool {
  state.records.row((kind, id)) is some(record) and any view: View {
    is_view_for(state, client_id, kind, view) and reads_as(view, record.contents, fields)
  }
}

// What a valid state guarantees of each record, and of each view of its kind.
pub spec fn is_sound(view: View, stored: Contents) -> Bool {
  view.shape.is_unambiguous() and view.newest.widens(view.shape) and view.newest.can_store(stored)
}

// Returns whether going from `before` to `after` erases nothing that the client can't see. It may
// only delete a record that its own version could hold.
pub spec fn erases_nothing(before: State, after: State, client_id: Str) -> Bool {
  every key: (Text, Text) {
    if before.records.row(key) is some(was) and after.records.row(key) != some(was) {
      may_replace(before, client_id, key.0, was, after.records.row(key))
    }
  }
}

pub spec fn may_replace(
  state: State,
  client_id: Str,
  kind: Str,
  was: Record,
  now: Record?,
) -> Bool {
  any view: View {
    is_view_for(state, client_id, kind, view)
      and if now is some(record) {
        view.loses_nothing(was.contents, record.contents)
      } else {
        view.allows_delete(was.contents)
      }
  }
}
