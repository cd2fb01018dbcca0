// What a client should see of the stored rows, and what its writes may do to them. The claims on
// records and routes use these terms, which go by the tables and the shapes, and not by the code
// that shows a record or merges an edit.
import json { Tree }
import time { Date }
import ./basis { Basis }
import ./meaning { adds_no_long_text, is_valid_as, keeps_limits, means }
import ./shape { Shape }
import ./state { Record, State }
import ./values { Contents, is_small }
import ./view { View }

// Returns whether the view has the client's date, the kind's shape on that date, and its shape
// today.
pub spec fn is_view_for(state: State, client_id: Str, kind: Str, view: View) -> Bool {
  state.clients.row(client_id)?.pinned_to == some(view.date)
    and state.has_shape_on(kind, view.date, view.shape)
    and state.has_newest_shape(kind, view.newest)
}

// Returns whether `fields` is `stored` as this version has it. It then has the right values, and
// only that version's names and choices.
pub spec fn reads_as(view: View, stored: Contents, fields: Tree) -> Bool {
  any seen: Contents {
    view.shows(stored, seen) and is_valid_as(view.shape, fields, seen)
  }
}

// The same, for a record in the store and a client's own version.
pub spec fn appears_as(state: State, client_id: Str, kind: Str, id: Str, fields: Tree) -> Bool {
  state.records.row((kind, id)) is some(record) and any view: View {
    is_view_for(state, client_id, kind, view) and reads_as(view, record.contents, fields)
  }
}

// Returns whether a write can only be meant for the version that its client is pinned to, and names
// no revision but its record's. It may leave its version out if the client has never had another.
pub spec fn is_current(state: State, client_id: Str, kind: Str, id: Str, basis: Basis) -> Bool {
  state.clients.row(client_id) is some(client)
    and (if basis.version is some(date) { date == client.pinned_to } else { client.moves == 0 })
    and (basis.revision is none or basis.revision == state.records.row((kind, id))?.revision)
}

// What a valid state guarantees of each record, and of each view of its kind.
pub spec fn is_sound(view: View, stored: Contents) -> Bool {
  view.shape.is_unambiguous() and view.newest.widens(view.shape) and view.newest.can_store(stored)
}

// Returns whether just this record was saved, and it fits its kind's newest shape. It has all of
// that shape's fields, unless it's as it was.
pub spec fn was_saved(before: State, after: State, kind: Str, id: Str) -> Bool {
  after.records.differs_only_at(before.records, (kind, id))
    and after.records.row((kind, id)) is some(record)
    and before.has_shape_for(kind, record.contents)
    and every newest: Shape {
      if before.has_newest_shape(kind, newest) {
        newest.can_store(record.contents)
          and (record.contents.size == newest.fields.size
            or before.records.row((kind, id)) == some(record))
      }
    }
}

// Returns whether `after` is what's to be stored for an edit whose JSON is `fields`, and that has
// no long text but those that the client is shown.
pub spec fn is_edit(view: View, stored: Contents, fields: Tree, after: Contents) -> Bool {
  any sent: Contents {
    means(view.shape, fields, sent)
      and view.is_merge(stored, sent, after)
      and every seen: Contents {
        if view.shows(stored, seen) { keeps_limits(view.shape, seen, sent) }
      }
  }
}

// Returns whether the JSON is valid, and its merge can keep what's hidden and stay within the
// limits.
pub spec fn is_valid_edit(view: View, stored: Contents, fields: Tree) -> Bool {
  any sent: Contents {
    is_valid_as(view.shape, fields, sent)
      and is_small(sent, view.shown_defaults())
      and not view.would_erase(stored, sent)
      and (every seen: Contents {
        if view.shows(stored, seen) { keeps_limits(view.shape, seen, sent) }
      })
      and every after: Contents {
        if view.is_merge(stored, sent, after) { is_small(after, view.newest.defaults()) }
      }
  }
}

// Returns whether the stored fields keep the rule on lengths too, by the view's own limits. Unlike
// `keeps_limits`, this counts the items that the client can't see.
pub spec fn stores_no_long_text(view: View, stored: Contents, after: Contents) -> Bool {
  every at, own in view.shape.fields {
    adds_no_long_text(own, view.newest.held(stored, at), view.newest.held(after, at))
  }
}

// Returns whether each record is as it was, with its revision, and each client that's pinned to a
// published date reads it as before.
pub spec fn changes_no_read(before: State, after: State) -> Bool {
  every key: (Text, Text) {
    after.records.row(key) == before.records.row(key) and every client_id: Text {
      every was: View {
        every now: View {
          if before.records.row(key) is some(record)
              and is_view_for(before, client_id, key.0, was)
              and is_view_for(after, client_id, key.0, now)
              and before.versions.row(was.date) is not none {
            reads_alike(was, now, record.contents)
          }
        }
      }
    }
  }
}

spec fn reads_alike(was: View, now: View, stored: Contents) -> Bool {
  now.date == was.date
    and now.shape == was.shape
    and every seen: Contents { now.shows(stored, seen) == was.shows(stored, seen) }
}

// Returns whether the clients and records are the same, and so are the shapes of all but a new
// date.
pub spec fn only_adds_shapes(before: State, after: State, new_date: Date) -> Bool {
  identical(after.records, before.records)
    and identical(after.clients, before.clients)
    and (every date: Date {
      if before.versions.row(date) is not none { date < new_date }
    })
    and every key: (Text, Date) {
      key.1 == new_date or after.shapes.row(key) == before.shapes.row(key)
    }
}

pub proof fn new_shapes_change_no_read(before: State, after: State, new_date: Date) {
  require before.is_valid(), after.has_valid_shapes(), only_adds_shapes(before, after, new_date)

  claim changes_no_read(before, after)

  prove every key: (Text, Text) {
    every newest: Shape {
      if before.records.row(key) is some(record) and before.has_newest_shape(key.0, newest) {
        newest.accepts(record.contents)
      }
    }
  } by {
    if before.records.row(key) is some(record) and before.has_newest_shape(key.0, newest) {
      before.newest_accepts(key.0, record.contents, newest)
    }
  }

  prove every was: View {
    every now: View {
      every stored: Contents {
        every seen: Contents {
          if now.shape == was.shape
              and now.newest.widens(was.newest)
              and was.newest.accepts(stored) {
            now.shows(stored, seen) == was.shows(stored, seen)
          }
        }
      }
    }
  } by {
    was.shows_the_same(now, stored, seen)
  }
}

// Returns whether going from `before` to `after` erases nothing that the client can't see. It may
// only delete a record that its own version could hold.
pub spec fn erases_nothing(before: State, after: State, client_id: Str) -> Bool {
  every key: (Text, Text) {
    if before.records.row(key) is some(was) and after.records.row(key) != some(was) {
      may_replace(before, client_id, key.0, was, after.records.row(key))
    }
  }
}

pub spec fn may_replace(
  state: State,
  client_id: Str,
  kind: Str,
  was: Record,
  now: Record?,
) -> Bool {
  any view: View {
    is_view_for(state, client_id, kind, view)
      and if now is some(record) {
        view.loses_nothing(was.contents, record.contents)
      } else {
        view.allows_delete(was.contents)
      }
  }
}
