// One kind of record, as one version has it.
//
// The changes since that version aren't replayed one at a time. Those that move a field need no
// work, since stored values have no names. The others add up to one Lens for each field.
import time { Date }
import ./lens { Erasure, Lens, has_choices_below, is_shown, loses_nothing }
import ./shape { Shape }
import ./values { Contents, is_no_larger }

pub type View {
  pub readonly date: Date,
  pub readonly shape: Shape,
  pub readonly newest: ProofOnly<Shape>,
  lenses: List<Lens>,
}
  claim @lenses.size == @shape.fields.size == @newest.fields.size
  claim every at, lens in @lenses { lens.is_between(@shape.fields[at], @newest.fields[at]) }

pub data WouldErase { path: Text, erasure: Erasure }

// `shape` is the kind's shape on that date, and `newest` is its shape today.
pub fn View.new(date: Date, take shape: Shape, newest: Shape) -> View {
  require shape.fields.size == newest.fields.size

  claim result.date == date and result.shape == old shape and result.newest == newest
  claim every view: View {
    if view.date == date and view.shape == old shape and view.newest == newest {
      identical(view, result)
    }
  }

  lenses = List.filled_by(shape.fields.size, at => Lens(shape.fields[at], newest.fields[at]))
  View { date, shape, newest: proof_only(newest), lenses }
}

// Returns whether these contents could have come from a client of this version.
spec fn View.can_express(self, contents: Contents) -> Bool {
  contents.size == @lenses.size and every at, lens in @lenses { lens.can_express(contents[at]) }
}

// Returns whether `seen` is what this version should see of `stored`, going by the shapes alone.
pub spec fn View.shows(self, stored: Contents, seen: Contents) -> Bool {
  stored.size == seen.size == @shape.fields.size
    and every at, own in @shape.fields { is_shown(own, @newest.fields[at], stored[at], seen[at]) }
}

pub spec fn View.loses_nothing(self, stored: Contents, after: Contents) -> Bool {
  stored.size == after.size == @shape.fields.size and every at, own in @shape.fields {
    loses_nothing(own, @newest.fields[at], stored[at], after[at])
  }
}

// Returns whether `after` is exactly what's to be stored for an edit. A field that's sent back
// unchanged is left alone, and any other has each newer choice where its stand-in was sent.
pub spec fn View.is_merge(self, stored: Contents, sent: Contents, after: Contents) -> Bool {
  stored.size == sent.size == after.size == @shape.fields.size and every at, own in @shape.fields {
    if is_shown(own, @newest.fields[at], stored[at], sent[at]) {
      after[at] == stored[at]
    } else {
      @lenses[at].is_merge(stored[at], sent[at], after[at])
    }
  }
}

pub spec fn View.would_erase(self, stored: Contents, sent: Contents) -> Bool {
  stored.size == sent.size == @lenses.size
    and any at, lens in @lenses { lens.would_erase(stored[at], sent[at]) }
}

// Carries a stored record back to this version.
pub fn View.show(self, stored: Contents) -> Contents {
  require stored.size == @shape.fields.size

  claim result.size == stored.size
  claim every at, lens in @lenses { result[at] == lens.show(stored[at]) }

  // A newer choice is shown as its own stand-in, and a list as its first item if it has to be.
  claim @shows(stored, result)
  claim every seen: Contents {
    if @shows(stored, seen) { seen == result }
  }

  // What's shown could be sent back: it fits this version, and takes no more room.
  claim if @newest.widens(@shape) and @newest.accepts(stored) { @shape.accepts(result) }
  claim is_no_larger(result, stored)

  // A client is never shown a newer choice, or a list where it expects one value.
  claim if every at, lens in @lenses { has_choices_below(stored[at], lens.choice_count()) } {
    @can_express(result)
  }

  List.filled_by(@lenses.size, at => @lenses[at].show(stored[at]))
}

// Returns whether the record has neither a newer choice nor an item behind a single value.
pub fn View.sees_all(self, stored: Contents) -> Bool {
  require stored.size == @shape.fields.size

  claim if every at, field in @newest.fields { has_choices_below(stored[at], field.choices.size) } {
    result == every at, own in @shape.fields {
      (own.is_list or stored[at].size <= 1) and has_choices_below(stored[at], own.choices.size)
    }
  }

  claim if @newest.widens(@shape) and @newest.accepts(stored) { result == @shape.accepts(stored) }

  @show(stored) == stored
}

// Carries an edit forward from this version, and returns what to store.
pub fn View.merge(self, stored: Contents, sent: Contents) -> Contents {
  require stored.size == sent.size == @shape.fields.size

  // Writing back what was read changes nothing.
  claim if sent == @show(stored) { succeeds and result == stored }

  // An edit reads back as it was sent, and erases nothing that its version can't see.
  claim if succeeds and @can_express(sent) { result.size == sent.size and @show(result) == sent }
  claim if succeeds and @can_express(sent) {
    every at, lens in @lenses { lens.keeps_hidden(stored[at], sent[at], result[at]) }
  }

  claim if succeeds and @shape.accepts(sent) { @loses_nothing(stored, result) }

  // What's stored still fits the newest shape.
  claim if succeeds
      and @newest.widens(@shape)
      and @newest.accepts(stored)
      and @shape.accepts(sent) {
    @newest.accepts(result)
  }

  // A field that's sent back unchanged is left alone, whatever else is edited.
  claim if succeeds {
    every at, lens in @lenses {
      if sent[at] == lens.show(stored[at]) { result[at] == stored[at] }
    }
  }

  // Any other field is stored as it was sent, with each newer choice where its stand-in was.
  claim if succeeds { @is_merge(stored, sent, result) }

  // If nothing is hidden, an edit is never refused.
  claim if @can_express(stored) { succeeds and result == sent }

  claim if fails { @would_erase(stored, sent) }

  // A refusal names a field as this version does, and one whose edit can't keep what's hidden.
  claim if fails WouldErase { path, .. } {
    any at, field in @shape.fields {
      field.path == path and @lenses[at].would_erase(stored[at], sent[at])
    }
  }

  var merged = Contents()
  for at, lens in @lenses {
    invariant merged.size == at
    invariant if @shape.accepts(sent) {
      every i in 0..at {
        loses_nothing(@shape.fields[i], @newest.fields[i], stored[i], merged[i])
      }
    }

    invariant every i in 0..at {
      if is_shown(@shape.fields[i], @newest.fields[i], stored[i], sent[i]) {
        merged[i] == stored[i]
      } else {
        @lenses[i].is_merge(stored[i], sent[i], merged[i])
      }
    }

    invariant if @newest.widens(@shape) and @newest.accepts(stored) and @shape.accepts(sent) {
      every i in 0..at { @newest.fields[i].accepts(merged[i]) }
    }

    values = lens.merge(stored[at], sent[at]) catch erasure {
      fail WouldErase { path: @shape.fields[at].path, erasure }
    }

    // Each value was either sent or stored, and both kinds fit the newest field.
    spec latest = @newest.fields[at]
    prove if latest.widens(@shape.fields[at])
        and latest.accepts(stored[at])
        and @shape.fields[at].accepts(sent[at]) {
      latest.accepts(values)
    }

    prove is_shown(@shape.fields[at], latest, stored[at], sent[at])
      == (sent[at] == lens.show(stored[at]))
    prove if @shape.accepts(sent) {
      loses_nothing(@shape.fields[at], latest, stored[at], values)
    } by {
      prove lens.can_express(sent[at])
      prove lens.show(values) == sent[at]
      lens.keeping_loses_nothing(@shape.fields[at], latest, stored[at], sent[at], values)
    }

    merged.push(values)
  }

  merged
}
