import ./shape { Choice }

const single = Lens { is_list: false, known: 0, stand_ins: [] }
const list = Lens { is_list: true, known: 0, stand_ins: [] }

fn integers(items: [Int]) -> List<Value> { items.map(item => Value.integer(item)) }

test "a single value is a list's first item, and an edit keeps the rest" {
  expect single.show(integers([1, 2, 3])) == integers([1])
  expect single.merge(integers([1, 2, 3]), integers([9])) == integers([9, 2, 3])
  expect single.merge([], integers([9])) == integers([9])
  expect list.merge(integers([1, 2, 3]), integers([9])) == integers([9])
}

test "a single value can be cleared only if nothing is behind it" {
  expect single.merge(integers([1]), []).is_empty()
  expect single.merge(integers([1, 2]), []) fails :clears_hidden_items
  expect list.merge(integers([1, 2]), []).is_empty()
}

// Each choice is a letter. A version knows a and b, and then came x and y for a, and z for x.
const letters = "abxyz"

fn status(choice_count: Size, is_list: Bool) -> Field {
  stand_ins: List<Size?> = [none, none, 0, 0, 2]
  choices =
    List.filled_by(choice_count, i => Choice { name: letters[i..i + 1], stand_in: stand_ins[i] })
  Field { path: "status", value_type: :choice, is_required: false, is_list, choices }
}

fn knowing(choice_count: Size, is_list: Bool) -> Lens {
  Lens(status(choice_count, is_list), status(5, true))
}

fn spell(word: Str) -> List<Value> {
  word.bytes.map(letter => Value.choice(letters.find(letter) else panic("not a choice")))
}

test "a stand-in is followed until it reaches a choice that the version knows" {
  expect knowing(2, is_list: true).show(spell("abxyz")) == spell("abaaa")
  expect knowing(3, is_list: true).show(spell("abxyz")) == spell("abxax")
  expect knowing(5, is_list: true).show(spell("abxyz")) == spell("abxyz")
}

test "a choice is kept while its stand-in is sent back" {
  lens = knowing(2, is_list: false)
  expect lens.merge(spell("zy"), spell("a")) == spell("zy")
  expect lens.merge(spell("zy"), spell("b")) == spell("by")
  expect lens.merge(spell("by"), spell("a")) == spell("ay")
}

test "a list's newer choices survive reordering, insertion and removal of duplicates" {
  lens = knowing(2, is_list: true)
  expect lens.merge(spell("xb"), spell("ba")) == spell("bx")
  expect lens.merge(spell("axy"), spell("baaaa")) == spell("baxya")
  expect lens.merge(spell(each("ax", "xa", "aax")), spell("a")) == spell("x")
  expect lens.merge(spell("xyb"), spell("b")) == spell("b")
  expect lens.merge(spell(each("xy", "xx", "axy")), spell("a")) fails :drops_hidden_choice
}

test "removing one of several lookalikes leaves the others in order" {
  lens = knowing(2, is_list: true)
  expect lens.merge(spell("aax"), spell("aa")) == spell("ax")
  expect lens.merge(spell("axaya"), spell("abaa")) == spell("abxy")
  expect lens.merge(spell("axaya"), spell("aaaa")) == spell("axay")
}
