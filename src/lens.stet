// What one version sees of one field's stored values, and how its edits are merged back into them.
import ./shape { Field }
import ./values { Value }

// A version from before a field became a list sees only the first item. It knows the field's first
// `known` choices, and `stand_ins` has the one that it's shown for each of the later ones.
pub type Lens { pub readonly is_list: Bool, pub readonly known: Size, stand_ins: List<Size> }

// Why an edit can't be made without erasing what its version doesn't see.
pub table Erasure     | message: Literal {
  clears_hidden_items | "can't be cleared, since it has more values than your version shows"
  drops_hidden_choice | "has items that only look the same in your version: keep or remove them all"
}

// `own` is the field as the version has it, and `newest` is the field as it is today.
pub fn Lens.new(own: Field, newest: Field) -> Lens {
  known = own.choices.size
  var stand_ins = List<Size>()
  for choice in newest.choices[known..] {
    older = choice.stand_in else panic("a choice that was added has a stand-in")
    stand_ins.push(if older < known { older } else { stand_ins[older - known] })
  }

  Lens { is_list: own.is_list, known, stand_ins }
}

pub fn Lens.show(self, stored: [Value]) -> List<Value> {
  @visible(stored).map(value => @shown_as(value))
}

// Returns what to store when a client sends `sent` in place of `show(stored)`.
pub fn Lens.merge(self, stored: [Value], sent: [Value]) -> List<Value> {
  if sent == @show(stored) { return copy stored }

  visible = @visible(stored)
  hidden = stored[visible.size..]
  if sent.is_empty() and not hidden.is_empty() { fail Erasure.clears_hidden_items }
  @restore_choices(visible, sent) + hidden
}

// Returns `sent`, with each stand-in turned back into the choice that it stood for. Items have no
// ids, so those that look the same are paired off in order.
fn Lens.restore_choices(self, stored: [Value], sent: [Value]) -> List<Value> {
  if not stored.any(value => @is_disguised(value)) { return copy sent }

  // If fewer of some lookalikes came back, the ones to drop are those that hide nothing.
  shown = stored.map(value => @shown_as(value))
  var unpaired = stored.filter(value => {
    @is_disguised(value) or sent.count(it => it == value) >= shown.count(it => it == value)
  })

  var restored = List<Value>()
  for value in sent {
    match unpaired.find_where(it => @shown_as(it) == value) {
      some(at) => restored.push(unpaired.remove(at))
      none => restored.push(value)
    }
  }

  if unpaired.any(value => sent.has(@shown_as(value))) { fail Erasure.drops_hidden_choice }
  restored
}

fn Lens.visible(self, stored: [Value]) -> [Value] {
  if @is_list { stored } else { stored.first_items(1) }
}

fn Lens.shown_as(self, value: Value) -> Value {
  if value is :choice(number) and @stand_ins.get(number - @known) is some(older) {
    :choice(older)
  } else {
    value
  }
}

fn Lens.is_disguised(self, value: Value) -> Bool { @shown_as(value) != value }
