// The shape of one kind of record, in one version.
//
// A field is identified by its position in the shape, which no change alters. Its path only says
// where it appears in that version's JSON. A retired field keeps its position, for its values'
// sake, but appears nowhere, so its path means nothing.
import ./values { Contents, Defaults, Value, is_small, max_integer, shortest }

pub const max_fields = 200
pub const max_choices = 2_000  // for all of a kind's fields together
const max_depth_of_path = 8

const name_bytes = ascii_set_where(c => c is 'a'..='z' | 'A'..='Z' | '0'..='9' | '_' | '-')

pub fn is_name(text: Str) -> Bool {
  1 <= text.size <= 64 and text.skip(0, name_bytes) == text.size
}

fn is_path(text: Str) -> Bool {
  text.count(".") < max_depth_of_path and text.split('.').all(name => is_name(name))
}

pub type Name = Text where is_name(it), "must be 1 to 64 letters, digits, underscores or hyphens"

// The names of a field's groups and then its own, as in "address.city".
pub type FieldPath = Text where is_path(it), "must be 1 to 8 names, joined by dots"

pub type ValueType = text | integer | number | boolean | choice

pub type ChoiceName = Text where 1 <= it.size <= 64

// A choice is identified by its position too. `stand_in` is that of an earlier one, and is none for
// the choices that a field began with.
pub data Choice { name: ChoiceName, stand_in: Size? = none }

// In Unicode code points.
pub type MaxLength = Int where 1 <= it <= 100_000

pub data Field {
  path: FieldPath,
  value_type: ValueType,
  is_required: Bool,
  is_list: Bool,
  choices: List<Choice>,
  defaults: Defaults = Defaults {},
  is_retired: Bool = false,
  // This limits each text that the version's clients send. Others may have stored longer ones.
  max_length: MaxLength? = none,
}

pub data Shape { fields: List<Field> }

// Returns whether this version has the field at that position in its kind's newest shape.
pub fn Shape.has_field(self, at: Int) -> Bool {
  @fields.get(at) is some(field) and not field.is_retired
}

pub fn Shape.defaults(self) -> List<Defaults> { @fields.map(field => field.defaults) }

// Whatever looks for a field by its path goes through these three, which a retired one never
// passes.
pub fn Field.is_at(self, path: Str) -> Bool { not @is_retired and @path == path }

pub fn Field.is_in(self, group: Str) -> Bool {
  claim result == @lies_in(group.bytes)

  not @is_retired and is_within(@path, group)
}

pub fn Field.overlaps(self, path: Str) -> Bool { not @is_retired and overlap(@path, path) }

pub spec fn Field.lies_in(self, group: [u8]) -> Bool {
  not @is_retired and lies_in(@path.bytes, group)
}

pub fn Field.choice_named(self, name: Str) -> Size? {
  @choices.find_where(choice => choice.name == name)
}

// Returns the choice that's shown for `number` to a version that has only the first `known`. That's
// its stand-in, or that one's own stand-in if it's newer too.
pub spec fn Field.shown_choice(self, number: Int, known: Int) -> Int {
  decreases max(number, 0)

  if number >= known and @choices.get(number)?.stand_in is some(older) and older < number {
    @shown_choice(older, known)
  } else {
    number
  }
}

// Returns what a stored record holds in a field, even one that was added after it was saved.
pub fn Shape.held(self, contents: Contents, at: Int) -> [Value] {
  require 0 <= at < @fields.size

  contents.get(at) else @fields[at].defaults.when_added
}

// Returns whether these are the same record, though one may have been saved with fewer fields.
pub fn Shape.holds_same(self, one: Contents, other: Contents) -> Bool {
  every at in 0..@fields.size { @held(one, at) == @held(other, at) }
}

// Returns whether a record of this shape can have these contents. Only rules and claims call this.
pub fn Shape.accepts(self, contents: Contents) -> Bool {
  contents.size <= @fields.size
    and every at, field in @fields { field.accepts(@held(contents, at)) }
}

// The same, and within the limits on a record's size.
pub spec fn Shape.can_store(self, contents: Contents) -> Bool {
  @accepts(contents) and is_small(contents, @defaults())
}

// Returns whether a client of this version can send these contents, or be shown them. They have
// nothing in a retired field.
pub spec fn Shape.can_send(self, contents: Contents) -> Bool {
  contents.size == @fields.size and every at, field in @fields {
    if field.is_retired { contents[at].size == 0 } else { field.accepts(contents[at]) }
  }
}

pub fn Field.accepts(self, items: [Value]) -> Bool {
  (items.size > 0 or not @is_required) and @can_hold(items)
}

pub fn Field.can_hold(self, items: [Value]) -> Bool {
  (@is_list or items.size <= 1) and items.all(item => @can_have(item))
}

pub fn Field.can_have(self, value: Value) -> Bool {
  match value {
    :text(_) => @value_type is :text
    :boolean(_) => @value_type is :boolean
    :choice(number) => @value_type is :choice and number < @choices.size
    :integer(integer) => @value_type is :integer and -max_integer <= integer <= max_integer
    :number(digits) =>
      @value_type is :number and shortest(digits) is some(again) and again == digits
  }
}

// Returns whether each field is still in its position and accepts all of its old values, each added
// field accepts what older records hold there, and each added choice has an earlier one as its
// stand-in. This only checks changes, and never makes one.
pub fn Shape.widens(self, before: Shape) -> Bool {
  @fields.size >= before.fields.size and every at, field in @fields {
    if before.fields.get(at) is some(was) {
      field.widens(was)
    } else {
      field.accepts(field.defaults.when_added)
    }
  }
}

pub fn Field.widens(self, was: Field) -> Bool {
  @value_type == was.value_type
    and @is_required == was.is_required
    and (@is_list or not was.is_list)
    and @defaults.when_added == was.defaults.when_added
    and (not was.is_retired or self == was)
    and @choices.first_items(was.choices.size) == was.choices
    and every number in was.choices.size..@choices.size {
      @choices[number].stand_in is some(older) and older < number
    }
}

// Later changes don't alter which choice is shown for one that the field already had.
pub proof fn same_choice_is_shown(was: Field, now: Field, number: Int, known: Int) {
  require now.widens(was), number < was.choices.size
  decreases max(number, 0)

  claim now.shown_choice(number, known) == was.shown_choice(number, known)

  if was.choices.get(number)?.stand_in is some(older) and older < number {
    same_choice_is_shown(was, now, older, known)
  }
}

pub proof fn still_accepts(before: Shape, after: Shape, contents: Contents) {
  claim if after.widens(before) and before.accepts(contents) { after.accepts(contents) }
  claim if after.widens(before) and before.has_sound_defaults() and before.can_store(contents) {
    after.can_store(contents)
  }

  values.part_is_small(contents, after.defaults(), contents, before.defaults())
}

// Writing out the defaults that a record already holds doesn't make it larger.
pub proof fn same_record_is_small(shape: Shape, stored: Contents, same: Contents) {
  claim if shape.can_store(stored)
      and same.size <= shape.fields.size
      and shape.holds_same(same, stored) {
    is_small(same, shape.defaults())
  }

  values.part_is_small(same, shape.defaults(), stored, shape.defaults())
}

// Returns whether each retired field accepts what a new record holds there, and no other field has
// such a default.
pub spec fn Shape.has_sound_defaults(self) -> Bool {
  every field in @fields {
    if field.is_retired {
      field.accepts(field.defaults.when_retired)
    } else {
      field.defaults.when_retired.size == 0
    }
  }
}

// Returns whether a record of this shape has just one reading as JSON: no two of its fields need
// the same place, and no two of a field's choices have the same name.
pub spec fn Shape.is_unambiguous(self) -> Bool {
  are_apart(@fields) and every field in @fields { has_distinct_names(field.choices) }
}

pub spec fn are_apart(fields: [Field]) -> Bool {
  every i, one in fields {
    every j, other in fields {
      i == j or other.is_retired or not one.lies_in(other.path.bytes)
    }
  }
}

pub spec fn has_distinct_names(choices: [Choice]) -> Bool {
  every j, later in choices {
    every i in 0..j { choices[i].name != later.name }
  }
}

pub spec fn lies_in(path: [u8], group: [u8]) -> Bool { (group + ['.']).is_prefix_of(path + ['.']) }

// Returns whether `path` is `group` itself, or is anywhere inside it.
fn is_within(path: Str, group: Str) -> Bool {
  claim result == lies_in(path.bytes, group.bytes)

  path.starts_with(group) and (path.size == group.size or path[group.size] == '.')
}

// Returns whether fields at these two paths would need the same place in a JSON object.
fn overlap(a: Str, b: Str) -> Bool { is_within(a, b) or is_within(b, a) }

expect overlap("a", "a") and overlap("a.b", "a") and overlap("a", "a.b.c")
expect not overlap("a", "ab") and not overlap("a.b", "a.c")
expect is_path("a.b-c.D_1") and ["", "a.", ".a", "a b", "é"].all(text => not is_path(text))
expect is_path("1.2.3.4.5.6.7.8") and not is_path("1.2.3.4.5.6.7.8.9")
