// What a record holds. It has no field names, so it's the same in every version.
import error
import json

// A number is kept as its shortest JSON text, so that 1.0 and 1 are the same value. A choice is
// kept as its position among its field's choices.
pub type Value = text(Text) | integer(Int) | number(Text) | boolean(Bool) | choice(Size)

// The values of each field, in the order of the shape's fields. A field that's unset has none. A
// stored record has just the fields that its kind had when it was saved, so read it by
// `Shape.held`.
pub type Contents = List<List<Value>>

// These are for all of a kind's defaults together.
pub const max_default_values = 400
pub const max_default_bytes = 16 << 10

// A default has values just as a stored field does, and has none if there's no default.
pub type Default = List<Value> where it.size <= max_default_values

// What a field holds in a record that was made without it: before it was added, or once it was
// retired.
pub data Defaults { when_added: Default = [], when_retired: Default = [] }

fn Defaults.include(self, values: [Value]) -> Bool {
  values == @when_added or values == @when_retired
}

pub fn Defaults.count(self) -> Int { @when_added.size + @when_retired.size }

pub fn Defaults.text_bytes(self) -> Int {
  @when_added.sum(text_bytes) + @when_retired.sum(text_bytes)
}

// JavaScript rounds an integer beyond this, so it couldn't write one back unchanged.
pub const max_integer = (1 << 53) - 1

// Returns the shortest JSON text of the nearest double, or none if the number is too large for one.
pub fn shortest(digits: Str) -> Text? {
  number = try digits.to_float()
  if number == 0.0 { "0" } else { json.encode(number) }  // JavaScript writes -0 as 0.
}

const max_values = 2_000
const max_text_bytes = 256 << 10

// The most that a record can take as JSON, in any version and however its text is escaped, is
// under this. So a record that can be read is never too large to be sent back.
pub const max_json_bytes = 4 << 20

// The claims have their own copy of each limit, here and in `is_small`, so that a slip in one of
// the constants above fails a proof.
pub spec fn are_few_enough(values: Int) -> Bool { values <= 2_000 }

// Returns whether a record is within the limits that NOTES.md gives. `defaults` are its fields'.
pub spec fn is_small(contents: Contents, defaults: [Defaults]) -> Bool {
  are_few_enough(counted_values(contents, defaults, contents.size))
    and counted_bytes(contents, defaults, contents.size) <= 256 * 1024
}

// Returns a field's values, or none of them if it holds just one of its defaults.
pub spec fn counted(contents: Contents, defaults: [Defaults], at: Int) -> [Value] {
  values = contents.get(at) else return []
  if defaults.get(at) is some(own) and (values == own.when_added or values == own.when_retired) {
    []
  } else {
    values
  }
}

// These two add up the fields before `end`.
spec fn counted_values(contents: Contents, defaults: [Defaults], end: Int) -> Int {
  decreases max(end, 0)
  claim result >= 0

  if end <= 0 { return 0 }
  counted_values(contents, defaults, end - 1) + counted(contents, defaults, end - 1).size
}

spec fn counted_bytes(contents: Contents, defaults: [Defaults], end: Int) -> Int {
  decreases max(end, 0)
  claim result >= 0

  if end <= 0 { return 0 }
  counted_bytes(contents, defaults, end - 1) + text_size(counted(contents, defaults, end - 1))
}

pub spec fn text_size(values: [Value]) -> Int {
  claim result >= 0

  values.sum(value => if value is :text(text) { text.size } else { 0 })
}

// Returns whether each field of `part` takes no more room than it does in `whole`.
pub spec fn is_no_larger(
  part: Contents,
  part_defaults: [Defaults],
  whole: Contents,
  whole_defaults: [Defaults],
) -> Bool {
  every at in 0..part.size {
    (less, more) = (counted(part, part_defaults, at), counted(whole, whole_defaults, at))
    less.size <= more.size and text_size(less) <= text_size(more)
  }
}

pub proof fn part_is_small(
  part: Contents,
  part_defaults: [Defaults],
  whole: Contents,
  whole_defaults: [Defaults],
) {
  claim if is_no_larger(part, part_defaults, whole, whole_defaults)
      and is_small(whole, whole_defaults) {
    is_small(part, part_defaults)
  }

  if is_no_larger(part, part_defaults, whole, whole_defaults) {
    adds_up_to_less(part, part_defaults, whole, whole_defaults, max(part.size, whole.size))
  }
}

proof fn adds_up_to_less(
  part: Contents,
  part_defaults: [Defaults],
  whole: Contents,
  whole_defaults: [Defaults],
  end: Int,
) {
  require end >= 0, is_no_larger(part, part_defaults, whole, whole_defaults)
  decreases end

  claim counted_values(part, part_defaults, min(end, part.size))
    <= counted_values(whole, whole_defaults, min(end, whole.size))
  claim counted_bytes(part, part_defaults, min(end, part.size))
    <= counted_bytes(whole, whole_defaults, min(end, whole.size))

  if end > 0 {
    adds_up_to_less(part, part_defaults, whole, whole_defaults, end - 1)
  }
}

pub fn check_count(count: Int) {
  claim succeeds == are_few_enough(count)

  if count > max_values {
    fail error.new(422, "a record can hold at most {max_values} values", code: "record_too_large")
  }
}

pub fn check_size(contents: Contents, defaults: [Defaults]) {
  require contents.size <= defaults.size

  claim succeeds == is_small(contents, defaults)

  var count = 0, bytes = 0
  for at, values in contents {
    // Both totals are those of the fields so far.
    invariant count == counted_values(contents, defaults, at)
    invariant bytes == counted_bytes(contents, defaults, at)

    if values.is_empty() or defaults[at].include(values) { continue }
    count += values.size
    bytes += values.sum(text_bytes)
  }

  check_count(count)
  if bytes > max_text_bytes {
    fail error.new(
      422,
      "a record can hold at most {max_text_bytes} bytes of text",
      code: "record_too_large",
    )
  }
}

fn text_bytes(value: Value) -> Int {
  if value is :text(text) { text.size } else { 0 }
}
