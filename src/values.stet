// What a record holds. It has no field names, so it's the same in every version.
import error
import json

// A number is kept as its shortest JSON text, so that 1.0 and 1 are the same value. A choice is
// kept as its position among its field's choices.
pub type Value = text(Text) | integer(Int) | number(Text) | boolean(Bool) | choice(Size)

// The values of each field, in the order of the shape's fields. A field that's unset has none. A
// stored record has just the fields that its kind had when it was saved, so read it by
// `Shape.held`.
pub type Contents = List<List<Value>>

// JavaScript rounds an integer beyond this, so it couldn't write one back unchanged.
pub const max_integer = (1 << 53) - 1

// Returns the shortest JSON text of the nearest double, or none if the number is too large for one.
pub fn shortest(digits: Str) -> Text? {
  number = try digits.to_float()
  if number == 0.0 { "0" } else { json.encode(number) }  // JavaScript writes -0 as 0.
}

const max_values = 2_000
const max_text_bytes = 256 << 10

// The most that a record can take as JSON, in any version and however its text is escaped, is
// under this. So a record that can be read is never too large to be sent back.
pub const max_json_bytes = 4 << 20

// Returns whether a record is within the limits that NOTES.md gives.
pub spec fn is_small(contents: Contents) -> Bool {
  contents.sum(values => values.size) <= 2_000
    and contents.sum(values => text_size(values)) <= 256 * 1024
}

pub spec fn text_size(values: [Value]) -> Int {
  claim result >= 0

  values.sum(value => if value is :text(text) { text.size } else { 0 })
}

// Returns whether each field of `part` takes no more room than it does in `whole`.
pub spec fn is_no_larger(part: Contents, whole: Contents) -> Bool {
  part.size == whole.size and every at, values in part {
    values.size <= whole[at].size and text_size(values) <= text_size(whole[at])
  }
}

pub proof fn part_is_small(part: Contents, whole: Contents) {
  claim if is_no_larger(part, whole) and is_small(whole) { is_small(part) }
}

pub fn check_count(count: Int) {
  claim fails == (count > 2_000)

  if count > max_values {
    fail error.new(422, "a record can hold at most {max_values} values", code: "record_too_large")
  }
}

pub fn check_size(contents: Contents) {
  claim succeeds == is_small(contents)

  check_count(contents.sum(values => values.size))
  if contents.sum(values => values.sum(text_bytes)) > max_text_bytes {
    fail error.new(
      422,
      "a record can hold at most {max_text_bytes} bytes of text",
      code: "record_too_large",
    )
  }
}

fn text_bytes(value: Value) -> Int {
  if value is :text(text) { text.size } else { 0 }
}
