// What one version sees of one field's stored values, and how its edits are merged back into them.
//
// The claims here are steps, one field at a time, toward the promises in src/view.stet.
import ./shape { Field }
import ./values { Value, text_size }

// A version from before a field became a list sees only the first item. It knows the field's first
// `known` choices, and `stand_ins` has the one that it's shown for each of the later ones.
pub type Lens { pub readonly is_list: Bool, pub readonly known: Size, stand_ins: List<Size> }
  claim every stand_in in @stand_ins { stand_in < @known }

// Why an edit can't be made without erasing what its version doesn't see.
pub table Erasure     | message: Literal {
  clears_hidden_items | "can't be cleared, since it has more values than your version shows"
  drops_hidden_choice | "has items that only look the same in your version: keep or remove them all"
}

// `own` is the field as the version has it, and `newest` is the field as it is today.
pub fn Lens.new(own: Field, newest: Field) -> Lens {
  claim result.is_between(own, newest)

  known = own.choices.size
  var stand_ins = List<Size>()
  for choice in newest.choices[known..] {
    older = choice.stand_in else panic("a choice that was added has a stand-in")
    stand_ins.push(if older < known { older } else { stand_ins[older - known] })
  }

  Lens { is_list: own.is_list, known, stand_ins }
}

pub spec fn Lens.is_between(self, own: Field, newest: Field) -> Bool {
  @is_list == own.is_list
    and @known == own.choices.size
    and @choice_count() == newest.choices.size
    and every at, stand_in in @stand_ins { stand_in == newest.shown_choice(@known + at, @known) }
}

// Returns whether `shown` is what a version that has the field as `own` should see of `stored`. It
// goes by the fields alone, so a mistake in a Lens can't change what it says.
pub spec fn is_shown(own: Field, newest: Field, stored: [Value], shown: [Value]) -> Bool {
  shown.size == (if own.is_list { stored.size } else { min(stored.size, 1) })
    and every at, value in shown {
      if stored[at] is :choice(number) {
        value is :choice(older) and older == newest.shown_choice(number, own.choices.size)
      } else {
        value == stored[at]
      }
    }
}

// Returns whether `after` still has what a version that has the field as `own` can't see in
// `stored`. That's the items behind a single value, and each newer choice whose stand-in it's still
// shown.
pub spec fn loses_nothing(own: Field, newest: Field, stored: [Value], after: [Value]) -> Bool {
  known = own.choices.size
  (own.is_list or stored.size <= 1 or (after.size == stored.size and after[1..] == stored[1..]))
    and every at, value in stored {
      if (own.is_list or at == 0)
          and value is :choice(number)
          and known <= number < newest.choices.size {
        every i, item in after {
          if (own.is_list or i == 0)
              and item is :choice(other)
              and newest.shown_choice(other, known) == newest.shown_choice(number, known) {
            after.count(it => it == value) >= stored.count(it => it == value)
          }
        }
      }
    }
}

pub spec fn Lens.choice_count(self) -> Int { @known + @stand_ins.size }

// Returns whether these values could have come from a client of this version.
pub spec fn Lens.can_express(self, values: [Value]) -> Bool {
  (@is_list or values.size <= 1) and has_choices_below(values, @known)
}

pub spec fn has_choices_below(values: [Value], count: Int) -> Bool {
  every value in values {
    if value is :choice(number) { number < count }
  }
}

// Returns the items that this version sees as `plain`. All but `plain` itself are newer choices.
spec fn Lens.lookalikes(self, items: [Value], plain: Value) -> [Value] {
  items.filter(item => @shown_as(item) == plain)
}

// Returns how many of the `plain` items in `sent` aren't needed to stand for a newer choice.
spec fn Lens.spare(self, stored: [Value], sent: [Value], plain: Value) -> Int {
  sent.count(it => it == plain) - stored.count(it => it != plain and @shown_as(it) == plain)
}

// Returns `items` without any `plain` one after the first `limit`.
spec fn with_at_most(items: [Value], plain: Value, limit: Int) -> [Value] {
  claim result.count(it => it == plain) == min(items.count(it => it == plain), max(limit, 0))
  claim result.size == items.count(it => it != plain) + result.count(it => it == plain)
  claim every item in result { items.has(item) }

  last = items.last() else return []
  before = with_at_most(items[..items.size - 1], plain, limit)
  if last == plain and before.count(it => it == plain) >= limit { before } else { before + [last] }
}

// Returns the lookalikes of `plain` that an edit keeps. If fewer came back, the ones to drop are
// the last of those that hide nothing.
spec fn Lens.kept(self, stored: [Value], sent: [Value], plain: Value) -> [Value] {
  with_at_most(@lookalikes(stored, plain), plain, @spare(stored, sent, plain))
}

// Returns what the item `sent[at]` stands for. Items have no ids, so those that look the same are
// paired off in order, and any that are left over stand for themselves.
spec fn Lens.paired(self, stored: [Value], sent: [Value], at: Int) -> Value {
  require 0 <= at < sent.size

  @kept(stored, sent, sent[at]).get(sent[..at].count(it => it == sent[at])) else sent[at]
}

// Returns whether `after` is exactly what an edit has to store. That's each item that was sent, as
// what it stands for, and then the items that this version doesn't see.
pub spec fn Lens.is_merge(self, stored: [Value], sent: [Value], after: [Value]) -> Bool {
  seen = if @is_list { stored.size } else { min(stored.size, 1) }
  after.size == sent.size + stored.size - seen
    and after[sent.size..] == stored[seen..]
    and every at in 0..sent.size { after[at] == @paired(stored[..seen], sent, at) }
}

// Returns whether an edit is one of the two that NOTES.md refuses. It clears a value that has items
// behind it, or it has a stand-in fewer times than there are newer choices behind that.
pub spec fn Lens.would_erase(self, stored: [Value], sent: [Value]) -> Bool {
  if @is_list {
    any plain in sent { @spare(stored, sent, plain) < 0 }
  } else {
    sent.size == 0 and stored.size > 1
  }
}

pub fn Lens.show(self, stored: [Value]) -> List<Value> {
  // A client is never shown a newer choice, or a list where it expects one value.
  claim if has_choices_below(stored, @choice_count()) { @can_express(result) }

  // A newer choice is shown as its own stand-in, and any other value as it is.
  claim every own: Field {
    every newest: Field {
      if @is_between(own, newest) { is_shown(own, newest, stored, result) }
    }
  }

  claim result.size <= stored.size and text_size(result) <= text_size(stored)

  // Nothing is hidden from a version that could show it.
  claim if @can_express(stored) { result == stored }

  @visible(stored).map(value => @shown_as(value))
}

// Returns what to store when a client sends `sent` in place of `show(stored)`.
pub fn Lens.merge(self, stored: [Value], sent: [Value]) -> List<Value> {
  // Writing back what was read changes nothing.
  claim if sent == @show(stored) { succeeds and result == stored }

  // An edit reads back as it was sent, and erases nothing that its version can't see.
  claim if succeeds and @can_express(sent) { @show(result) == sent }
  claim every own: Field {
    every newest: Field {
      if succeeds and @is_between(own, newest) and @can_express(sent) {
        loses_nothing(own, newest, stored, result)
      }
    }
  }

  // It makes up no value.
  claim if succeeds {
    every value in result { sent.has(value) or stored.has(value) }
  }

  // Each newer choice ends up where its stand-in was sent.
  claim if succeeds and sent != @show(stored) { @is_merge(stored, sent, result) }

  // An edit is refused only if it can't keep what's hidden, and so never if nothing is.
  claim if fails { @would_erase(stored, sent) }
  claim if @can_express(stored) { succeeds and result == sent }

  if sent == @show(stored) { return copy stored }

  visible = @visible(stored)
  hidden = stored[visible.size..]
  if sent.is_empty() and not hidden.is_empty() { fail Erasure.clears_hidden_items }
  @restore_choices(visible, sent) + hidden
}

// Returns `sent`, with each stand-in turned back into the choice that it stood for.
fn Lens.restore_choices(self, stored: [Value], sent: [Value]) -> List<Value> {
  claim if succeeds { result.size == sent.size }
  claim if succeeds {
    every i in 0..sent.size { result[i] == sent[i] or @shown_as(result[i]) == sent[i] }
  }

  claim if succeeds {
    every value in stored {
      if @is_disguised(value) and sent.has(@shown_as(value)) {
        result.count(it => it == value) >= stored.count(it => it == value)
      }
    }
  }

  claim if succeeds {
    every i in 0..sent.size { result[i] == @paired(stored, sent, i) }
  }

  claim if fails {
    any plain in sent { @spare(stored, sent, plain) < 0 }
  }

  claim if not stored.any(value => @is_disguised(value)) { succeeds and result == sent }

  if not stored.any(value => @is_disguised(value)) { return copy sent }

  var unpaired = @without_surplus(stored, sent)
  var restored = List<Value>()
  for done, value in sent {
    invariant restored.size == done
    invariant every i in 0..done { restored[i] == sent[i] or @shown_as(restored[i]) == sent[i] }
    invariant every i in 0..done { restored[i] == @paired(stored, sent, i) }
    invariant every plain: Value {
      all = @kept(stored, sent, plain)
      @lookalikes(unpaired, plain) == all[min(sent[..done].count(it => it == plain), all.size)..]
    }

    invariant every kept in stored {
      if @is_disguised(kept) {
        restored.count(it => it == kept) + unpaired.count(it => it == kept)
          >= stored.count(it => it == kept)
      }
    }

    match unpaired.find_where(it => @shown_as(it) == value) {
      some(at) => {
        prove every plain: Value {
          @lookalikes(unpaired, plain)
            == (if plain == value { [unpaired[at]] } else { [] })
              + @lookalikes(unpaired.without(at), plain)
        } by {
          @first_lookalike(unpaired, at, plain)
        }

        restored.push(unpaired.remove(at))
      }
      none => restored.push(value)
    }
  }

  if unpaired.first_where(value => sent.has(@shown_as(value))) is some(left_over) {
    spec plain = @shown_as(left_over)
    prove @lookalikes(unpaired, plain).size > 0
    prove sent[..sent.size].count(it => it == plain) == sent.count(it => it == plain)
    prove @kept(stored, sent, plain).size > sent.count(it => it == plain)
    prove @lookalikes(stored, plain).count(it => it != plain)
      == stored.count(it => it != plain and @shown_as(it) == plain)
    prove @spare(stored, sent, plain) < 0
    fail Erasure.drops_hidden_choice
  }

  restored
}

// Returns the stored items, less the plain ones that `sent` has no place for.
fn Lens.without_surplus(self, stored: [Value], sent: [Value]) -> List<Value> {
  claim every plain: Value { @lookalikes(result, plain) == @kept(stored, sent, plain) }
  claim every value in stored {
    if @is_disguised(value) {
      result.count(it => it == value) == stored.count(it => it == value)
    }
  }

  stand_ins = stored.filter(it => @is_disguised(it)).map(it => @shown_as(it))
  var kept = List<Value>()
  for done, value in stored {
    invariant every plain: Value {
      @lookalikes(kept, plain)
        == with_at_most(@lookalikes(stored[..done], plain), plain, @spare(stored, sent, plain))
    }

    invariant every newer: Value {
      if @is_disguised(newer) {
        kept.count(it => it == newer) == stored[..done].count(it => it == newer)
      }
    }

    prove if not @is_disguised(value) {
      @lookalikes(kept, value).count(it => it == value) == kept.count(it => it == value)
    }

    if @is_disguised(value) {
      kept.push(value)
    } else {
      standing_in = stand_ins.count(it => it == value)
      prove standing_in == stored.count(it => it != value and @shown_as(it) == value)
      if kept.count(it => it == value) + standing_in < sent.count(it => it == value) {
        kept.push(value)
      }
    }
  }

  kept
}

// Removing the first of some lookalikes leaves the rest of them, and all others, in order.
proof fn Lens.first_lookalike(self, items: [Value], at: Int, plain: Value) {
  require 0 <= at < items.size
  require every i in 0..at { @shown_as(items[i]) != @shown_as(items[at]) }

  claim @lookalikes(items, plain)
    == (if plain == @shown_as(items[at]) { [items[at]] } else { [] })
      + @lookalikes(items.without(at), plain)
}

fn Lens.visible(self, stored: [Value]) -> [Value] {
  if @is_list { stored } else { stored.first_items(1) }
}

fn Lens.shown_as(self, value: Value) -> Value {
  if value is :choice(number) and @stand_ins.get(number - @known) is some(older) {
    :choice(older)
  } else {
    value
  }
}

fn Lens.is_disguised(self, value: Value) -> Bool { @shown_as(value) != value }
