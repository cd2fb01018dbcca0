// The changes that designers publish, and what each does to a shape.
import error
import json { Json, Tree }
import ./meaning { adds_no_long_text, means_items }
import ./shape {
  Choice, ChoiceName, Field, FieldPath, MaxLength, Name, Shape, ValueType, max_choices, max_fields,
  are_apart, has_distinct_names, lies_in,
}
import ./values { Default, Defaults, max_default_bytes, max_default_values }
import ./wire

pub type Change =
  | add_kind(AddKind)
  | rename(Rename)
  | nest(Nest)
  | make_list(MakeList)
  | add_choice(AddChoice)
  | add_field(AddField)
  | retire_field(RetireField)
  | limit_length(LimitLength)

pub Change is Json { tag = :member("op") }

pub data AddKind { kind: Name, fields: List<FieldSpec> }

// In these two, `field` may be a whole group. A rename leaves it in the same group, and a nest puts
// it in a group called `under`, which is made beside it if there isn't one.
pub data Rename { kind: Name, field: FieldPath, to: Name }
pub data Nest { kind: Name, field: FieldPath, under: Name }

pub data MakeList { kind: Name, field: FieldPath }
pub data AddChoice { kind: Name, field: FieldPath, choice: ChoiceName, stand_in: ChoiceName }

// A field as designers declare it.
pub data FieldSpec {
  field: FieldPath,
  value_type: ValueType,
  required: Bool = false,
  list: Bool = false,
  choices: List<ChoiceName>? = none,
}

pub FieldSpec is Json { value_type as "type" }

pub data AddField {
  kind: Name,
  field: FieldPath,
  value_type: ValueType,
  required: Bool = false,
  list: Bool = false,
  choices: List<ChoiceName>? = none,
  default: Tree? = none,
}

pub AddField is Json { value_type as "type" }

fn AddField.declared(self) -> FieldSpec {
  FieldSpec {
    field: @field,
    value_type: @value_type,
    required: @required,
    list: @list,
    choices: @choices,
  }
}

pub data RetireField { kind: Name, field: FieldPath, default: Tree? = none }
pub data LimitLength { kind: Name, field: FieldPath, max_length: MaxLength }

pub table Refusal    | message: Literal {
  kind_exists        | "that kind already exists"
  unknown_kind       | "there's no such kind"
  unknown_field      | "that kind has no such field"
  too_deep           | "a field's path can have at most 8 names"
  already_a_list     | "that field is already a list"
  needs_choices      | "a field lists choices if its type is choice, and only then"
  choice_exists      | "that field already has that choice"
  unknown_stand_in   | "the stand-in must be a choice that the field already has"
  too_many_choices   | "a kind can have at most 2000 choices"
  too_many_fields    | "a kind can have at most 200 fields"
  path_taken         | "another field or group already has that place"
  needs_default      | "a required field needs a default"
  invalid_default    | "the default must be a value that the field can hold"
  defaults_too_large | "a kind's defaults can hold at most 400 values and 16384 bytes of text"
  not_text           | "only a text field can have a limit on its length"
}

pub fn Change.kind(self) -> Str {
  match self {
    :add_kind(add) => add.kind
    :rename(rename) => rename.kind
    :nest(nest) => nest.kind
    :make_list(make) => make.kind
    :add_choice(add) => add.kind
    :add_field(add) => add.kind
    :retire_field(retire) => retire.kind
    :limit_length(limit) => limit.kind
  }
}

// Returns a published change as designers are shown it.
pub fn Change.shown(self) -> Change {
  match self {
    :add_field(add) =>
      :add_field(AddField { ..add, default: add.default.map(wire.with_plain_numbers) })
    :retire_field(retire) =>
      :retire_field(RetireField { ..retire, default: retire.default.map(wire.with_plain_numbers) })
    else => copy self
  }
}

// Returns the shape that the change's kind has afterward. `before` is none for a new kind.
pub fn Change.applied_to(self, take before: Shape?) -> Shape {
  // This is why a stored record never has to be rewritten.
  claim if succeeds and old before is some(was) { result.widens(was) }

  // No change leaves two paths overlapping, or two choices with one name.
  claim if succeeds and (old before is none or (old before is some(was) and was.is_unambiguous())) {
    result.is_unambiguous()
  }

  // A new record can be given a value for each retired field that needs one.
  claim if succeeds
      and (old before is none or (old before is some(was) and was.has_sound_defaults())) {
    result.has_sound_defaults()
  }

  // A change does what was asked to the fields that it names, and leaves the others alone.
  claim if succeeds {
    if old before is some(was) {
      @turns(was.fields, result.fields)
    } else {
      self is :add_kind(add) and are_as_declared(result.fields, add.fields)
    }
  }

  var shape = before else {
    :add_kind(add) = self else fail Refusal.unknown_kind
    return new_shape(add.fields)
  }

  match self {
    :add_kind(_) => fail Refusal.kind_exists
    :rename(rename) => move(edit shape, rename.field, to: split_path(rename.field).0 + rename.to)
    :nest(nest) => {
      (groups, name) = split_path(nest.field)
      move(edit shape, nest.field, to: "{groups}{nest.under}.{name}")
    }
    :make_list(make) => make_list(edit shape, make.field)
    :add_choice(add) => add_choice(edit shape, add)
    :add_field(add) => add_field(edit shape, add)
    :retire_field(retire) => retire_field(edit shape, retire)
    :limit_length(limit) => limit_length(edit shape, limit)
  }

  shape
}

// Returns whether `now` is the fields that this change should make of `was`.
spec fn Change.turns(self, was: [Field], now: [Field]) -> Bool {
  match self {
    :add_kind(_) => false
    :rename(rename) => any groups: Text {
      is_groups_of(groups.bytes, rename.field.bytes)
        and are_moved(was, now, rename.field.bytes, groups.bytes + rename.to.bytes)
    }
    :nest(nest) => any groups: Text {
      is_groups_of(groups.bytes, nest.field.bytes)
        and are_moved(
          was,
          now,
          nest.field.bytes,
          groups.bytes + nest.under.bytes + ['.'] + nest.field.bytes[groups.size..],
        )
    }
    :make_list(make) => only_change(was, now, make.field) is some((field, after))
      and after == Field { ..field, is_list: true }
    :add_choice(add) => only_change(was, now, add.field) is some((field, after))
      and after == Field { ..field, choices: after.choices }
      and after.choices.size == field.choices.size + 1
      and after.choices.last() is some(Choice { name, stand_in: some(older) })
      and name == add.choice
      and field.choices.get(older) is some(stand_in)
      and stand_in.name == add.stand_in
    :add_field(add) => now.size == was.size + 1
      and now[..was.size] == was
      and is_as_declared(now[was.size], add.declared())
      and means_items(now[was.size], add.default else :null, now[was.size].defaults.when_added)
    :retire_field(retire) => only_change(was, now, retire.field) is some((field, after))
      and means_items(field, retire.default else :null, after.defaults.when_retired)
      and adds_no_long_text(field, before: [], after.defaults.when_retired)
      and after == Field {
        ..field,
        is_retired: true,
        defaults: Defaults { ..field.defaults, when_retired: after.defaults.when_retired },
      }
    :limit_length(limit) => only_change(was, now, limit.field) is some((field, after))
      and field.value_type is :text
      and after == Field { ..field, max_length: limit.max_length }
  }
}

// Returns the field at `path`, as it was and as it is now, if it's there and no other has changed.
spec fn only_change(was: [Field], now: [Field], path: Str) -> (Field, Field)? {
  named = try was.find_where(field => field.is_at(path))
  if now.size == was.size and every at, field in was { at == named or now[at] == field } {
    (was[named], now[named])
  } else {
    none
  }
}

// Returns whether `groups` is all of `path` but its last name.
spec fn is_groups_of(groups: [u8], path: [u8]) -> Bool {
  groups.is_prefix_of(path)
    and (groups.size == 0 or groups[groups.size - 1] == '.')
    and not path[groups.size..].has('.')
}

spec fn are_moved(was: [Field], now: [Field], source: [u8], to: [u8]) -> Bool {
  now.size == was.size and every at, field in was {
    now[at].path.bytes == path_after(field, source, to)
      and now[at] == Field { ..field, path: now[at].path }
  }
}

spec fn are_as_declared(fields: [Field], specs: [FieldSpec]) -> Bool {
  fields.size == specs.size and every at, declared in specs { is_as_declared(fields[at], declared) }
}

spec fn is_as_declared(field: Field, declared: FieldSpec) -> Bool {
  field.is_at(declared.field)
    and field.value_type == declared.value_type
    and field.is_required == declared.required
    and field.is_list == declared.list
    and field.max_length is none
    and if declared.choices is some(names) {
      field.choices.size == names.size
        and every at, name in names { field.choices[at].name == name }
    } else {
      field.choices.size == 0
    }
}

fn field_at(shape: Shape, path: Str) -> edit Field fails Refusal {
  shape.fields.first_where(field => field.is_at(path)) else fail Refusal.unknown_field
}

fn make_list(edit shape: Shape, path: Str) {
  edit field = field_at(edit shape, path)
  if field.is_list { fail Refusal.already_a_list }
  field.is_list = true
}

fn add_choice(edit shape: Shape, add: AddChoice) {
  check_choices(shape.fields, more: 1)
  edit field = field_at(edit shape, add.field)
  stand_in = field.choice_named(add.stand_in) else fail Refusal.unknown_stand_in
  if field.choice_named(add.choice) is not none { fail Refusal.choice_exists }
  field.choices.push(Choice { name: add.choice, stand_in })
}

fn add_field(edit shape: Shape, add: AddField) {
  declare(edit shape, [add.declared()], field => read_default(field, add.default))
  check_defaults(shape.fields)
}

fn retire_field(edit shape: Shape, retire: RetireField) {
  edit field = field_at(edit shape, retire.field)
  field.defaults.when_retired = read_default(field, retire.default)
  field.is_retired = true
  check_defaults(shape.fields)
}

fn limit_length(edit shape: Shape, limit: LimitLength) {
  edit field = field_at(edit shape, limit.field)
  if field.value_type is not :text { fail Refusal.not_text }
  field.max_length = limit.max_length
}

// A default is read just as the field's value is in a new record.
fn read_default(field: Field, sent: Tree?) -> Default {
  values = wire.decode_field(field, seen: [], sent else :null) catch e {
    match e {
      wire.Invalid(_) => fail Refusal.invalid_default
      error.Error(_) => fail Refusal.defaults_too_large
    }
  }

  if field.is_required and values.is_empty() { fail Refusal.needs_default }
  Default.of(values) else fail Refusal.defaults_too_large
}

fn check_defaults(fields: [Field]) {
  if fields.sum(field => field.defaults.count()) > max_default_values
      or fields.sum(field => field.defaults.text_bytes()) > max_default_bytes {
    fail Refusal.defaults_too_large
  }
}

fn check_choices(fields: [Field], more: Int = 0) {
  if fields.sum(field => field.choices.size) + more > max_choices { fail Refusal.too_many_choices }
}

// Splits "a.b.c" into "a.b." and "c".
fn split_path(path: Str) -> (Str, Str) {
  claim is_groups_of(result.0.bytes, path.bytes) and result.1.bytes == path.bytes[result.0.size..]

  dot = path.find_last('.') else return ("", path)
  (path[..dot + 1], path[dot + 1..])
}

// Moves a field, or every field of a group.
fn move(edit shape: Shape, source: Str, to: Str) {
  claim if succeeds and are_apart(old shape.fields) { are_apart(shape.fields) }
  claim if succeeds {
    are_moved(old shape.fields, shape.fields, source.bytes, to.bytes)
  }

  spec was = shape.fields
  if not shape.fields.any(field => field.is_in(source)) { fail Refusal.unknown_field }
  if to == source or shape.fields.any(field => not field.is_in(source) and field.overlaps(to)) {
    fail Refusal.path_taken
  }

  for edit field in shape.fields {
    if field.is_in(source) {
      field.path = FieldPath.of(to + field.path[source.size..]) else fail Refusal.too_deep
    }
  }

  prove every at, field in shape.fields {
    field.path.bytes == path_after(was[at], source.bytes, to.bytes)
  }

  prove every i, one in was {
    every j, other in was {
      if not one.is_retired
          and not other.is_retired
          and not lies_in(one.path.bytes, other.path.bytes) {
        not lies_in(shape.fields[i].path.bytes, shape.fields[j].path.bytes)
      }
    }
  } by {
    if not one.is_retired and not other.is_retired {
      stay_apart(one.path.bytes, other.path.bytes, source.bytes, to.bytes)
    }
  }
}

spec fn path_after(field: Field, source: [u8], to: [u8]) -> [u8] {
  if field.is_retired { field.path.bytes } else { moved(field.path.bytes, source, to) }
}

spec fn moved(path: [u8], source: [u8], to: [u8]) -> [u8] {
  if lies_in(path, source) { to + path[source.size..] } else { path }
}

// Two paths that move together keep their difference, and one that moves alone goes where the other
// isn't.
proof fn stay_apart(one: [u8], other: [u8], source: [u8], to: [u8]) {
  require lies_in(one, source) or not (lies_in(one, to) or lies_in(to, one))
  require lies_in(other, source) or not (lies_in(other, to) or lies_in(to, other))

  claim if lies_in(moved(one, source, to), moved(other, source, to)) { lies_in(one, other) }
}

fn new_shape(specs: [FieldSpec]) -> Shape {
  claim if succeeds { result.is_unambiguous() }
  claim if succeeds { are_as_declared(result.fields, specs) }

  var shape = Shape { fields: [] }
  declare(edit shape, specs, _ => [])  // No record is older than its kind, so none needs a default.
  shape
}

// Adds fields to a kind. `default_for` gives what older records hold in each.
fn declare(edit shape: Shape, specs: [FieldSpec], default_for: fn(Field) -> Default fails Refusal) {
  if shape.fields.size + specs.size > max_fields { fail Refusal.too_many_fields }

  for declared in specs {
    if shape.fields.any(field => field.overlaps(declared.field)) { fail Refusal.path_taken }
    var field = declared.to_field()
    field.defaults.when_added = default_for(field)
    shape.fields.push(field)
  }

  check_choices(shape.fields)
}

fn FieldSpec.to_field(self) -> Field {
  claim if succeeds {
    is_as_declared(result, self) and has_distinct_names(result.choices)
  }

  names = @choices else []
  if (@value_type is :choice) == names.is_empty() { fail Refusal.needs_choices }
  if Set.of(names).size < names.size { fail Refusal.choice_exists }

  choices = names.map(name => Choice { name })
  Field { path: @field, value_type: @value_type, is_required: @required, is_list: @list, choices }
}
