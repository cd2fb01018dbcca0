// Reads, adds, edits and deletes one record, from a client's JSON to the stored row and back. The
// claims here are the service's main promises, and src/record_routes.stet has the routes.
import error
import json { Json, Tree }
import time { Date }
import ./basis { Basis }
import ./callers { calling_client }
import ./meaning { is_valid_as, keeps_limits, means }
import ./shape
import ./sight {
  appears_as, is_current, is_edit, is_sound, is_valid_edit, is_view_for, may_replace, reads_as,
  stores_no_long_text, was_saved,
}
import ./state { Record, State }
import ./values { Contents, is_small }
import ./view { View }
import ./wire

pub fn view_for(state: State, caller_id: Str, kind: Str) -> View {
  claim if succeeds { is_view_for(state, caller_id, kind, result) }
  claim every view: View {
    if is_view_for(state, caller_id, kind, view) { succeeds and identical(result, view) }
  }

  claim if succeeds and state.is_valid() {
    result.shape.is_unambiguous() and result.newest.widens(result.shape) and every id: Text {
      if state.records.row((kind, id)) is some(record) { is_sound(result, record.contents) }
    }
  }

  date = calling_client(state, caller_id).pinned_to
  shape = state.shape_on(kind, date)
    else fail error.new(404, "your version has no such kind of record", code: "unknown_kind")
  newest = state.newest_shape(kind) else panic("a kind is never removed")

  // This step keeps the proof quick.
  prove every id: Text {
    if state.is_valid() and state.records.row((kind, id)) is some(record) {
      newest.can_store(record.contents)
    }
  } by {
    if state.is_valid() and state.records.row((kind, id)) is some(record) {
      state.newest_accepts(kind, record.contents, newest)
    }
  }

  View(date, shape, newest)
}

pub data RecordReply { id: Text, version: Date, revision: Int, fields: Tree }
pub RecordReply is Json

pub fn reply(view: View, id: Str, record: Record) -> RecordReply {
  claim result.id == id and result.version == view.date and result.revision == record.revision
  claim if is_sound(view, record.contents) { reads_as(view, record.contents, result.fields) }

  seen = view.show(record.contents)
  fields = wire.encode(view.shape, seen)
  RecordReply { id, version: view.date, revision: record.revision, fields }
}

pub fn read_record(state: State, caller_id: Str, kind: Str, id: Str) -> RecordReply {
  // A reply is the stored record, in the names and choices of the caller's version.
  claim if succeeds and state.is_valid() { appears_as(state, caller_id, kind, id, result.fields) }

  // Any record can be read by a client whose version has its kind.
  claim every view: View {
    if is_view_for(state, caller_id, kind, view) and state.records.row((kind, id)) is not none {
      succeeds
    }
  }

  view = view_for(state, caller_id, kind)
  reply(view, id, error.found(state.records.get((kind, id))))
}

fn decoded(view: View, seen: Contents, fields: Tree) -> Contents {
  wire.decode(view.shape, view.shown_defaults(), seen, fields) catch wire.Invalid(invalid) {
    fail invalid.to_error()
  }
}

pub data NewRecord { version: Date?, fields: Tree }
pub NewRecord is Json

// Each `basis` has a claim, since the claims about its write call it too.
fn NewRecord.basis(self) -> Basis {
  claim result.version == @version and result.revision is none

  Basis { version: @version, revision: none }
}

pub fn add_record(
  edit state: State,
  caller_id: Str,
  kind: Str,
  id: Str,
  new: NewRecord,
) -> RecordReply {
  claim if succeeds and (old state).is_valid() { was_saved(old state, state, kind, id) }

  // A valid record is accepted, unless it may be in another version, is too large, or has a text
  // that's too long for the caller's own version.
  claim every view: View {
    every contents: Contents {
      if (old state).is_valid()
          and is_view_for(old state, caller_id, kind, view)
          and is_current(old state, caller_id, kind, id, new.basis())
          and is_valid_as(view.shape, new.fields, contents)
          and keeps_limits(view.shape, seen: [], contents)
          and is_small(contents, view.shown_defaults())
          and (every after: Contents {
            if view.is_completion(contents, after) { is_small(after, view.newest.defaults()) }
          }) {
        succeeds
      }
    }
  }

  // A new record reads back as it was sent, and the reply says the same.
  claim if succeeds and (old state).is_valid() {
    appears_as(state, caller_id, kind, id, new.fields)
      and appears_as(state, caller_id, kind, id, result.fields)
  }

  // Each field that the caller's version lacks holds the default that NOTES.md gives it.
  claim if succeeds and (old state).is_valid() {
    state.records.row((kind, id)) is some(record) and any view: View {
      is_view_for(old state, caller_id, kind, view) and any sent: Contents {
        means(view.shape, new.fields, sent) and view.is_completion(sent, record.contents)
      }
    }
  }

  // A record with a text that's too long for the caller's version is refused, and nothing is
  // stored.
  claim every view: View {
    every sent: Contents {
      if (old state).is_valid()
          and is_view_for(old state, caller_id, kind, view)
          and means(view.shape, new.fields, sent)
          and not keeps_limits(view.shape, seen: [], sent) {
        fails and identical(state, old state)
      }
    }
  }

  // A record that may be in another version is refused, and nothing is stored.
  claim if not is_current(old state, caller_id, kind, id, new.basis()) {
    fails and identical(state, old state)
  }

  view = view_for(state, caller_id, kind)
  new.basis().check(calling_client(state, caller_id), revision: none)

  record = Record { revision: 1, contents: view.complete(decoded(view, seen: [], new.fields)) }
  values.check_size(record.contents, view.newest.defaults())
  state.records.insert((kind, id), record)
  reply(view, id, record)
}

// A reply can be sent back whole. Its other members then say what the edit was based on.
pub data Edit { id: Text?, version: Date?, revision: Int?, fields: Tree }
pub Edit is Json

fn Edit.basis(self) -> Basis {
  claim result.version == @version and result.revision == @revision

  Basis { version: @version, revision: @revision }
}

pub fn edit_record(
  edit state: State,
  caller_id: Str,
  kind: Str,
  id: Str,
  sent: Edit,
) -> RecordReply {
  // Each member beside `fields` is as a read would give it now, and none that's needed is left out.
  spec is_up_to_date = (sent.id is none or sent.id == some(id))
    and is_current(old state, caller_id, kind, id, sent.basis())

  claim if succeeds and (old state).is_valid() { was_saved(old state, state, kind, id) }

  // Writing back what a read gives is accepted, and leaves the stored record identical.
  claim if (old state).is_valid()
      and appears_as(old state, caller_id, kind, id, sent.fields)
      and is_up_to_date {
    succeeds and state.records.row((kind, id)) == (old state).records.row((kind, id))
  }

  // An accepted edit reads back as it was sent, and the reply says the same.
  claim if succeeds and (old state).is_valid() {
    appears_as(state, caller_id, kind, id, sent.fields)
      and appears_as(state, caller_id, kind, id, result.fields)
  }

  // What's stored is the merge of what the JSON says, and that erases nothing. The JSON has no
  // text over the caller's limit, but those that the caller was shown.
  claim if succeeds and (old state).is_valid() {
    (old state).records.row((kind, id)) is some(was)
      and state.records.row((kind, id)) is some(now)
      and may_replace(old state, caller_id, kind, was, now)
      and any view: View {
        is_view_for(old state, caller_id, kind, view)
          and is_edit(view, was.contents, sent.fields, now.contents)
      }
  }

  // An edit never adds a text that's over the caller's limit to a field, nor another copy of one.
  claim if succeeds and (old state).is_valid() {
    (old state).records.row((kind, id)) is some(was)
      and state.records.row((kind, id)) is some(now)
      and any view: View {
        is_view_for(old state, caller_id, kind, view)
          and stores_no_long_text(view, was.contents, now.contents)
      }
  }

  // A valid edit is accepted, unless it's out of date.
  claim every view: View {
    if (old state).is_valid()
        and is_view_for(old state, caller_id, kind, view)
        and (old state).records.row((kind, id)) is some(was)
        and is_up_to_date
        and is_valid_edit(view, was.contents, sent.fields) {
      succeeds
    }
  }

  // An edit that's based on an earlier revision, or may be in another version, is refused.
  claim if succeeds { is_up_to_date }

  view = view_for(state, caller_id, kind)
  var record = error.found(state.records.get((kind, id)))
  if sent.id is some(named) and named != id {
    fail error.with_field(error.bad_request("must be the one in the path"), "id")
  }

  sent.basis().check(calling_client(state, caller_id), record.revision)

  contents = edited(view, record.contents, sent.fields)
  if not view.newest.holds_same(contents, record.contents) {
    record = Record { revision: record.revision + 1, contents }
    state.records.put((kind, id), record)
  }

  reply(view, id, record)
}

fn edited(view: View, stored: Contents, fields: Tree) -> Contents {
  claim if is_sound(view, stored) and is_valid_edit(view, stored, fields) { succeeds }
  claim if succeeds and is_sound(view, stored) {
    is_sound(view, result) and reads_as(view, result, fields)
  }

  claim if succeeds and is_sound(view, stored) {
    is_edit(view, stored, fields, result) and view.loses_nothing(stored, result)
  }

  claim if succeeds and is_sound(view, stored) { stores_no_long_text(view, stored, result) }
  claim if is_sound(view, stored) and reads_as(view, stored, fields) {
    succeeds and view.newest.holds_same(result, stored)
  }

  // Only a limit looks at what the caller sees now, and showing that takes a copy of the record.
  has_limit = view.shape.fields.any(field => field.max_length is not none)
  seen = if has_limit { view.show(stored) } else { Contents() }

  // What a read gives isn't too large to decode, and nor is the record that it merges back into.
  proof view.shown_is_small(stored)
  sent = decoded(view, seen, fields)
  merged = view.merge(stored, sent) catch refused {
    fail error.with_field(
      error.conflict("{refused.erasure.message}", code: "would_erase"),
      refused.path,
    )
  }

  proof shape.same_record_is_small(view.newest, stored, merged)
  values.check_size(merged, view.newest.defaults())
  merged
}

pub fn delete_record(edit state: State, caller_id: Str, kind: Str, id: Str, basis: Basis) {
  claim state.records.differs_only_at(old state.records, (kind, id))
  claim if succeeds { state.records.row((kind, id)) is none } else { identical(state, old state) }

  // A delete that names another revision, or may be in another version, is refused.
  claim if succeeds { is_current(old state, caller_id, kind, id, basis) }

  // Otherwise, a record is deleted if the caller's version can show all of it, and only then.
  claim if (old state).is_valid() and is_current(old state, caller_id, kind, id, basis) {
    succeeds
      == ((old state).records.row((kind, id)) is some(was)
        and may_replace(old state, caller_id, kind, was, none))
  }

  view = view_for(state, caller_id, kind)
  record = error.found(state.records.get((kind, id)))
  basis.check(calling_client(state, caller_id), record.revision)

  if not view.can_delete(record.contents) {
    fail error.conflict("the record has data that your version can't show", code: "would_erase")
  }

  state.records.remove((kind, id))
}
