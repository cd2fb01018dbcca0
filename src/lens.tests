const single = Lens { is_list: false }
const list = Lens { is_list: true }

fn integers(items: [Int]) -> List<Value> { items.map(item => Value.integer(item)) }

test "a single value is a list's first item, and an edit keeps the rest" {
  expect single.show(integers([1, 2, 3])) == integers([1])
  expect single.merge(integers([1, 2, 3]), integers([9])) == integers([9, 2, 3])
  expect single.merge([], integers([9])) == integers([9])
  expect list.merge(integers([1, 2, 3]), integers([9])) == integers([9])
}

test "a single value can be cleared only if nothing is behind it" {
  expect single.merge(integers([1]), []).is_empty()
  expect single.merge(integers([1, 2]), []) fails :clears_hidden_items
  expect list.merge(integers([1, 2]), []).is_empty()
}
