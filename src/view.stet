// One kind of record, as one version has it.
//
// The changes since that version aren't replayed one at a time. Those that move a field need no
// work, since stored values have no names. The others add up to one Lens for each field, and some
// fields that the version lacks.
//
// The claims here are promises about what a client sees and what's stored, unless they're marked as
// steps, which only serve a caller's proof.
import time { Date }
import ./lens { Erasure, Lens, has_choices_below, is_shown, loses_nothing }
import ./shape { Shape }
import ./values { Contents, Defaults, Value, counted, is_small, text_size }

pub type View {
  pub readonly date: Date,
  pub readonly shape: Shape,
  pub readonly newest: Shape,
  lenses: List<Lens>,
}
  claim @lenses.size == @shape.fields.size <= @newest.fields.size
  claim every at, lens in @lenses { lens.is_between(@shape.fields[at], @newest.fields[at]) }

pub data WouldErase { path: Text, erasure: Erasure }

// `shape` is the kind's shape on that date, and `newest` is its shape today.
pub fn View.new(date: Date, take shape: Shape, take newest: Shape) -> View {
  require shape.fields.size <= newest.fields.size

  // Two steps: a view has just these parts, so only one view has them.
  claim result.date == date and result.shape == old shape and result.newest == old newest
  claim every view: View {
    if view.date == date and view.shape == old shape and view.newest == old newest {
      identical(view, result)
    }
  }

  lenses = List.filled_by(shape.fields.size, at => Lens(shape.fields[at], newest.fields[at]))
  View { date, shape, newest, lenses }
}

// Returns whether `seen` is what this version should see of `stored`, going by the shapes alone.
pub spec fn View.shows(self, stored: Contents, seen: Contents) -> Bool {
  seen.size == @shape.fields.size and every at, own in @shape.fields {
    if own.is_retired {
      seen[at].size == 0
    } else {
      is_shown(own, @newest.fields[at], @newest.held(stored, at), seen[at])
    }
  }
}

// Returns whether `after` has all that this version can't see in `stored`, and just the same values
// in each field that it lacks.
pub spec fn View.loses_nothing(self, stored: Contents, after: Contents) -> Bool {
  every at, latest in @newest.fields {
    (was, now) = (@newest.held(stored, at), @newest.held(after, at))
    if @shape.has_field(at) {
      loses_nothing(@shape.fields[at], latest, was, now)
    } else {
      now == was
    }
  }
}

// Returns whether `after` is exactly what's to be stored for an edit.
pub spec fn View.is_merge(self, stored: Contents, sent: Contents, after: Contents) -> Bool {
  sent.size == @shape.fields.size and every at in 0..@newest.fields.size {
    @is_merged_field(at, @newest.held(stored, at), sent, @newest.held(after, at))
  }
}

// A field that this version lacks or sends back unchanged is left alone, and any other has each
// newer choice where its stand-in was sent.
spec fn View.is_merged_field(self, at: Int, was: [Value], sent: Contents, now: [Value]) -> Bool {
  if @shape.has_field(at)
      and sent.get(at) is some(values)
      and not is_shown(@shape.fields[at], @newest.fields[at], was, values) {
    @lenses[at].is_merge(was, values, now)
  } else {
    now == was
  }
}

// Returns whether `after` is exactly what's to be stored for a new record.
pub spec fn View.is_completion(self, sent: Contents, after: Contents) -> Bool {
  sent.size == @shape.fields.size
    and after.size == @newest.fields.size
    and every at, latest in @newest.fields {
      after[at]
        == if at >= @shape.fields.size {
          latest.defaults.when_added
        } else if @shape.has_field(at) {
          sent[at]
        } else {
          latest.defaults.when_retired
        }
    }
}

pub spec fn View.would_erase(self, stored: Contents, sent: Contents) -> Bool {
  sent.size == @lenses.size and any at, lens in @lenses {
    @shape.has_field(at) and lens.would_erase(@newest.held(stored, at), sent[at])
  }
}

// Returns whether NOTES.md lets this version delete the record, going by the shapes alone.
pub spec fn View.allows_delete(self, stored: Contents) -> Bool {
  every at, latest in @newest.fields {
    values = @newest.held(stored, at)
    if @shape.fields.get(at) is some(own) {
      own.is_retired or own.accepts(values)
    } else {
      values.size == 0 or values == latest.defaults.when_added
    }
  }
}

// Carries a stored record back to this version.
pub fn View.show(self, stored: Contents) -> Contents {
  // A newer choice is shown as its own stand-in, and a list as its first item if it has to be.
  claim @shows(stored, result)

  // What's shown could be sent back. So it has no newer choice, no list in place of one value, and
  // no required field that's unset.
  claim if @newest.widens(@shape) and @newest.accepts(stored) { @shape.can_send(result) }

  // A step: there's no other way to show it.
  claim every seen: Contents {
    if @shows(stored, seen) { seen == result }
  }

  List.filled_by(@lenses.size, at => {
    if @shape.has_field(at) { @lenses[at].show(@newest.held(stored, at)) } else { [] }
  })
}

// Returns the defaults of this version's fields, as it's shown them. A later version may have
// retired one with a default that has newer choices or more items.
pub fn View.shown_defaults(self) -> List<Defaults> {
  // A step toward `shown_is_small`.
  claim result.size == @shape.fields.size and every at, own in @shape.fields {
    latest = @newest.fields[at]
    is_shown(own, latest, latest.defaults.when_added, result[at].when_added)
      and is_shown(own, latest, latest.defaults.when_retired, result[at].when_retired)
  }

  List.filled_by(@lenses.size, at => {
    (lens, defaults) = (@lenses[at], @newest.fields[at].defaults)
    Defaults {
      when_added: lens.show(defaults.when_added),
      when_retired: lens.show(defaults.when_retired),
    }
  })
}

// What's shown takes no more room than what's stored, since a default is shown as a default.
pub proof fn View.shown_is_small(self, stored: Contents) {
  claim every seen: Contents {
    if @newest.can_store(stored) and @shows(stored, seen) { is_small(seen, @shown_defaults()) }
  } by {
    if @newest.can_store(stored) and @shows(stored, seen) {
      spec (shown, defaults) = (@shown_defaults(), @newest.defaults())
      prove every at in 0..seen.size {
        (less, more) = (counted(seen, shown, at), counted(stored, defaults, at))
        less.size <= more.size and text_size(less) <= text_size(more)
      } by {
        if @shape.has_field(at) {
          prove seen[at] == @lenses[at].show(@newest.held(stored, at))
          prove defaults[at] == @newest.fields[at].defaults
        }
      }

      values.part_is_small(seen, shown, stored, defaults)
    }
  }
}

// A version is shown the same of a record, however its kind changes later.
pub proof fn View.shows_the_same(self, later: View, stored: Contents, seen: Contents) {
  require later.shape == @shape, later.newest.widens(@newest), @newest.accepts(stored)

  claim later.shows(stored, seen) == @shows(stored, seen)

  prove every at, own in @shape.fields {
    (was, now) = (@newest.fields[at], later.newest.fields[at])
    every number in 0..was.choices.size {
      now.shown_choice(number, own.choices.size) == was.shown_choice(number, own.choices.size)
    }
  } by {
    prove every number in 0..@newest.fields[at].choices.size {
      later.newest.fields[at].shown_choice(number, own.choices.size)
        == @newest.fields[at].shown_choice(number, own.choices.size)
    } by {
      shape.same_choice_is_shown(
        @newest.fields[at],
        later.newest.fields[at],
        number,
        own.choices.size,
      )
    }
  }
}

// Returns whether the record has no newer choice, no item behind a single value, and nothing in a
// newer field but the default that it was added with. Fields that this version has retired are
// ignored.
pub fn View.can_delete(self, stored: Contents) -> Bool {
  // A record that fits its kind can be deleted just when NOTES.md says so.
  claim if @newest.widens(@shape) and @newest.accepts(stored) { result == @allows_delete(stored) }

  // No hidden item or newer choice is deleted. This needs no record that fits, so it also covers
  // rows from an earlier build, which nothing has checked.
  claim if result {
    every at, own in @shape.fields {
      values = @newest.held(stored, at)
      if not own.is_retired and has_choices_below(values, @newest.fields[at].choices.size) {
        (own.is_list or values.size <= 1) and has_choices_below(values, own.choices.size)
      }
    }
  }

  every at, latest in @newest.fields {
    values = @newest.held(stored, at)
    if @lenses.get(at) is some(lens) {
      not @shape.has_field(at) or lens.show(values) == values
    } else {
      values.is_empty() or values == latest.defaults.when_added
    }
  }
}

// Carries an edit forward from this version, and returns what to store.
pub fn View.merge(self, stored: Contents, sent: Contents) -> Contents fails WouldErase {
  require sent.size == @shape.fields.size

  // A field that's sent back unchanged is left alone, whatever else is edited. Any other is stored
  // as it was sent, with each newer choice where its stand-in was.
  claim if succeeds {
    result.size == @newest.fields.size and @is_merge(stored, sent, result)
  }

  // A refusal names a field as this version does, and one whose edit can't keep what's hidden.
  claim if fails WouldErase { path, .. } {
    any at, field in @shape.fields {
      @shape.has_field(at)
        and field.path == path
        and @lenses[at].would_erase(@newest.held(stored, at), sent[at])
    }
  }

  // Those two restate the rule in the lenses' terms, so they'd share a mistake in it. The rest
  // don't rely on the rule. First, writing back what was read changes nothing.
  claim if @shows(stored, sent) { succeeds and @newest.holds_same(result, stored) }

  // An edit reads back as it was sent, and erases nothing that its version can't see.
  claim if succeeds and @shape.can_send(sent) { @shows(result, sent) }
  claim if succeeds and @shape.can_send(sent) { @loses_nothing(stored, result) }

  // What's stored still fits the newest shape.
  claim if succeeds
      and @newest.widens(@shape)
      and @newest.accepts(stored)
      and @shape.can_send(sent) {
    @newest.accepts(result)
  }

  // If nothing is hidden in this version's own fields, an edit is never refused.
  claim if every at, lens in @lenses { lens.can_express(@newest.held(stored, at)) } {
    succeeds and every at, values in sent { not @shape.has_field(at) or result[at] == values }
  }

  var merged = Contents()
  for at in 0..@newest.fields.size {
    // Each field so far is as it should be stored. This also keeps the proof quick.
    invariant merged.size == at and every i in 0..at {
      @is_merged_field(i, @newest.held(stored, i), sent, merged[i])
    }

    was = @newest.held(stored, at)
    merged.push(if @shape.has_field(at) { @merge_field(at, was, sent[at]) } else { copy was })
  }

  merged
}

fn View.merge_field(self, at: Int, was: [Value], sent: [Value]) -> List<Value> {
  @lenses[at].merge(was, sent) catch erasure {
    fail WouldErase { path: @shape.fields[at].path, erasure }
  }
}

// Carries a new record forward from this version, and returns what to store.
pub fn View.complete(self, take sent: Contents) -> Contents {
  require sent.size == @shape.fields.size

  claim if @newest.widens(@shape) and @shape.has_sound_defaults() and @shape.can_send(old sent) {
    @newest.accepts(result) and @shows(result, old sent)
  }

  claim @is_completion(old sent, result)

  for at, edit values in sent {
    if not @shape.has_field(at) { values = @newest.fields[at].defaults.when_retired }
  }

  for field in @newest.fields[sent.size..] { sent.push(field.defaults.when_added) }
  sent
}
