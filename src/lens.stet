// What one version sees of one field's stored values, and how its edits are merged back into them.
import ./shape { Field }
import ./values { Value }

// A version from before a field became a list sees only the first item. It knows the field's first
// `known` choices, and `stand_ins` has the one that it's shown for each of the later ones.
pub type Lens { pub readonly is_list: Bool, pub readonly known: Size, stand_ins: List<Size> }
  claim every stand_in in @stand_ins { stand_in < @known }

// Why an edit can't be made without erasing what its version doesn't see.
pub table Erasure     | message: Literal {
  clears_hidden_items | "can't be cleared, since it has more values than your version shows"
  drops_hidden_choice | "has items that only look the same in your version: keep or remove them all"
}

// `own` is the field as the version has it, and `newest` is the field as it is today.
pub fn Lens.new(own: Field, newest: Field) -> Lens {
  claim result.is_list == own.is_list and result.known == own.choices.size
  claim result.choice_count() == newest.choices.size

  known = own.choices.size
  var stand_ins = List<Size>()
  for choice in newest.choices[known..] {
    older = choice.stand_in else panic("a choice that was added has a stand-in")
    stand_ins.push(if older < known { older } else { stand_ins[older - known] })
  }

  Lens { is_list: own.is_list, known, stand_ins }
}

pub spec fn Lens.choice_count(self) -> Int { @known + @stand_ins.size }

// Returns whether these values could have come from a client of this version.
pub spec fn Lens.can_express(self, values: [Value]) -> Bool {
  (@is_list or values.size <= 1) and has_choices_below(values, @known)
}

pub spec fn has_choices_below(values: [Value], count: Int) -> Bool {
  every value in values {
    if value is :choice(number) { number < count }
  }
}

// Returns whether `after` has all that this version couldn't see in `stored`. That's the items
// behind a single value, and each newer choice whose stand-in was sent back.
pub spec fn Lens.keeps_hidden(self, stored: [Value], sent: [Value], after: [Value]) -> Bool {
  keeps_items =
    @is_list or stored.size <= 1 or (after.size == stored.size and after[1..] == stored[1..])
  keeps_items and every at, value in stored {
    if (@is_list or at == 0) and value is :choice(number) and @known <= number < @choice_count() {
      if sent.has(:choice(@stand_ins[number - @known])) {
        after.count(it => it == value) >= stored.count(it => it == value)
      }
    }
  }
}

pub fn Lens.show(self, stored: [Value]) -> List<Value> {
  // A client is never shown a newer choice, or a list where it expects one value.
  claim if has_choices_below(stored, @choice_count()) { @can_express(result) }

  // Nothing is hidden from a version that could show it.
  claim if @can_express(stored) { result == stored }

  @visible(stored).map(value => @shown_as(value))
}

// Returns what to store when a client sends `sent` in place of `show(stored)`.
pub fn Lens.merge(self, stored: [Value], sent: [Value]) -> List<Value> {
  // Writing back what was read changes nothing.
  claim if sent == @show(stored) { succeeds and result == stored }

  // An edit reads back as it was sent, and erases nothing that its version can't see.
  claim if succeeds and @can_express(sent) { @show(result) == sent }
  claim if succeeds and @can_express(sent) { @keeps_hidden(stored, sent, result) }

  // If nothing is hidden, an edit is never refused.
  claim if @can_express(stored) { succeeds and result == sent }

  if sent == @show(stored) { return copy stored }

  visible = @visible(stored)
  hidden = stored[visible.size..]
  if sent.is_empty() and not hidden.is_empty() { fail Erasure.clears_hidden_items }
  @restore_choices(visible, sent) + hidden
}

// Returns `sent`, with each stand-in turned back into the choice that it stood for. Items have no
// ids, so those that look the same are paired off in order.
fn Lens.restore_choices(self, stored: [Value], sent: [Value]) -> List<Value> {
  claim if succeeds { result.size == sent.size }
  claim if succeeds {
    every i in 0..sent.size { result[i] == sent[i] or @shown_as(result[i]) == sent[i] }
  }

  claim if succeeds {
    every value in stored {
      if @is_disguised(value) and sent.has(@shown_as(value)) {
        result.count(it => it == value) >= stored.count(it => it == value)
      }
    }
  }

  claim if not stored.any(value => @is_disguised(value)) { succeeds and result == sent }

  if not stored.any(value => @is_disguised(value)) { return copy sent }

  // If fewer of some lookalikes came back, the ones to drop are those that hide nothing.
  shown = stored.map(value => @shown_as(value))
  var unpaired = stored.filter(value => {
    @is_disguised(value) or sent.count(it => it == value) >= shown.count(it => it == value)
  })

  var restored = List<Value>()
  for done, value in sent {
    invariant restored.size == done
    invariant every i in 0..done { restored[i] == sent[i] or @shown_as(restored[i]) == sent[i] }
    invariant every kept in stored {
      if @is_disguised(kept) {
        restored.count(it => it == kept) + unpaired.count(it => it == kept)
          >= stored.count(it => it == kept)
      }
    }

    match unpaired.find_where(it => @shown_as(it) == value) {
      some(at) => restored.push(unpaired.remove(at))
      none => restored.push(value)
    }
  }

  if unpaired.any(value => sent.has(@shown_as(value))) { fail Erasure.drops_hidden_choice }
  restored
}

fn Lens.visible(self, stored: [Value]) -> [Value] {
  if @is_list { stored } else { stored.first_items(1) }
}

fn Lens.shown_as(self, value: Value) -> Value {
  if value is :choice(number) and @stand_ins.get(number - @known) is some(older) {
    :choice(older)
  } else {
    value
  }
}

fn Lens.is_disguised(self, value: Value) -> Bool { @shown_as(value) != value }
