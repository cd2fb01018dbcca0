// Returns the shape of a new kind that has a text field at each of these paths.
fn shape_of(paths: [Str]) -> Shape {
  fields = paths.map(path => FieldSpec { field: path, value_type: :text })
  Change.add_kind(AddKind { kind: "k", fields }).applied_to(none)
}

fn Shape.paths(self) -> List<Text> {
  @fields.filter(field => not field.is_retired).map(field => field.path)
}

test "a new kind's fields can't overlap" {
  expect shape_of(["a.b", "a.c", "ab"]).paths() == ["a.b", "a.c", "ab"]
  expect shape_of(["a", "a"]) fails :path_taken
  expect shape_of(["a.b", "a"]) fails :path_taken
  expect shape_of(["a", "a.b"]) fails :path_taken
}

test "a kind has at most 200 fields" {
  names = List.filled_by(201, i => "f{i}")
  expect shape_of(names[..200].map(name => name[..])).fields.size == 200
  expect shape_of(names.map(name => name[..])) fails :too_many_fields
}

fn Shape.rename(self, field: Str, to: Str) -> Shape {
  Change.rename(Rename { kind: "k", field, to }).applied_to(self)
}

fn Shape.nest(self, field: Str, under: Str) -> Shape {
  Change.nest(Nest { kind: "k", field, under }).applied_to(self)
}

test "a field or a group is renamed within its group" {
  shape = shape_of(["a.b", "a.c", "ab"])
  expect shape.rename("a.b", "ab").paths() == ["a.ab", "a.c", "ab"]
  expect shape.rename("a", "z").paths() == ["z.b", "z.c", "ab"]
  expect shape.rename("a.b", each("b", "c")) fails :path_taken
  expect shape.rename("ab", "a") fails :path_taken
  expect shape.rename("b", "z") fails :unknown_field
}

test "a field or a group is nested in a new group, or in one that's there" {
  shape = shape_of(["a.b", "b", "c"])
  expect shape.nest("c", "a").paths() == ["a.b", "b", "a.c"]
  expect shape.nest("c", "c").paths() == ["a.b", "b", "c.c"]
  expect shape.nest("a", "z").paths() == ["z.a.b", "b", "c"]
  expect shape.nest("a.b", "z").paths() == ["a.z.b", "b", "c"]
  expect shape.nest("b", each("a", "c")) fails :path_taken
  expect shape_of(["1.2.3.4.5.6.7.8"]).nest("1", "0") fails :too_deep
}

fn Shape.make_list(self, field: Str) -> Shape {
  Change.make_list(MakeList { kind: "k", field }).applied_to(self)
}

test "a single value becomes a list once, and a group never does" {
  shape = shape_of(["a.b", "c"]).make_list("c")
  expect shape.fields.map(field => field.is_list) == [false, true]
  expect shape.make_list("c") fails :already_a_list
  expect shape.make_list("a") fails :unknown_field
}

// Returns the shape of a new kind whose only field is `status`.
fn status_shape(value_type: ValueType, take choices: List<ChoiceName>?) -> Shape {
  fields = [FieldSpec { field: "status", value_type, choices }]
  Change.add_kind(AddKind { kind: "k", fields }).applied_to(none)
}

fn Shape.add_choice(self, choice: Str, stand_in: Str) -> Shape {
  Change.add_choice(AddChoice { kind: "k", field: "status", choice, stand_in }).applied_to(self)
}

test "a choice field begins with some choices, all different" {
  expect status_shape(:choice, none) fails :needs_choices
  expect status_shape(:text, ["a"]) fails :needs_choices
  expect status_shape(:choice, ["a", "a"]) fails :choice_exists
}

test "a new choice needs a stand-in that's already there" {
  shape = status_shape(:choice, ["a", "b"])
  expect shape.add_choice("c", "b").fields[0].choices[2] == Choice { name: "c", stand_in: 1 }
  expect shape.add_choice("c", "c") fails :unknown_stand_in
  expect shape.add_choice("a", "b") fails :choice_exists
  expect shape_of(["status"]).add_choice("c", "a") fails :unknown_stand_in
}

test "a kind has at most 2000 choices" {
  names = List.filled_by(1_999, i => ChoiceName("c{i}"))
  expect status_shape(:choice, names).add_choice("x", "c0").fields[0].choices.size == 2_000
  expect status_shape(:choice, names + ["x"]).add_choice("y", "c0") fails :too_many_choices
  expect status_shape(:choice, names + ["x", "y"]) fails :too_many_choices
}

fn Shape.add(self, field: Str) -> Shape {
  Change.add_field(AddField { kind: "k", field, value_type: :text }).applied_to(self)
}

test "a field is added to a new group or to one that's there, but can't overlap another" {
  shape = shape_of(["a.b", "c"])
  expect shape.add("a.c").add("d.e").add("ab").paths() == ["a.b", "c", "a.c", "d.e", "ab"]
  expect shape.add(each("a", "a.b", "a.b.c", "c", "c.d")) fails :path_taken
}

test "an added field counts toward its kind's fields and choices" {
  names = List.filled_by(199, i => "f{i}")
  full = shape_of(names.map(name => name[..])).add("last")
  expect full.add("more") fails :too_many_fields

  shape = status_shape(:choice, List.filled_by(1_998, i => ChoiceName("c{i}")))
  two = AddField { kind: "k", field: "plan", value_type: :choice, choices: ["a", "b"] }
  expect Change.add_field(two).applied_to(shape).fields.size == 2
  expect Change.add_field(two).applied_to(shape.add_choice("x", "c0")) fails :too_many_choices
  expect Change.add_field(AddField { ..two, choices: none }).applied_to(shape) fails :needs_choices
}

fn tree(text: Str) -> Tree { json.parse(text).tree() }

fn Shape.add_with(
  self,
  field: Str,
  value_type: ValueType,
  default: Str,
  list: Bool = false,
  required: Bool = false,
) -> Shape {
  Change.add_field(AddField {
    kind: "k",
    field,
    value_type,
    required,
    list,
    default: tree(default),
  }).applied_to(self)
}

test "a default is written as the field's value would be" {
  shape = shape_of([])
  expect shape.add_with("a", :integer, "7.0").held([], 0) == [:integer(7)]
  expect shape.add_with("a", :text, `[""]`, list: true).held([], 0) == [:text("")]
  expect shape.add_with("a", :text, each("null", "[]"), list: true).held([], 0).is_empty()
  expect shape.add_with(
    "a",
    :integer,
    each("7.5", `"7"`, "[7]", "[]", "\{}"),
  ) fails :invalid_default
  expect shape.add_with("a", :integer, each("7", "[null]"), list: true) fails :invalid_default
  expect shape.add_with(
    "a",
    :text,
    each("null", "[]"),
    list: true,
    required: true,
  ) fails :needs_default
}

test "a change with several faults is refused for the first" {
  names = List.filled_by(200, i => "f{i}")
  expect shape_of(List.filled(201, "a")) fails :too_many_fields
  expect shape_of(names.map(name => name[..])).add("f0") fails :too_many_fields

  full = status_shape(:choice, List.filled_by(2_000, i => ChoiceName("c{i}")))
  wrong = AddField { kind: "k", field: "plan", value_type: :choice, default: tree(`"b"`) }
  expect Change.add_field(AddField { ..wrong, field: "status" }).applied_to(full) fails :path_taken
  expect Change.add_field(wrong).applied_to(full) fails :needs_choices
  expect Change.add_field(AddField { ..wrong, choices: ["a"] })
    .applied_to(full) fails :invalid_default
  expect full.rename("status", "plan").add_choice("x", "c0") fails :too_many_choices
}

fn zeros(count: Size) -> Text { "[{List.filled(count, "0").join(",")}]" }

test "a kind's defaults together hold at most 400 values and 16 KiB of text" {
  shape = shape_of([])
    .add_with("a", :integer, zeros(398), list: true)
    .add_with("b", :text, json.quote("é".repeat(8_191)))
  expect shape.add_with("c", :text, `"é"`).add("d").fields.size == 4
  expect shape.add_with("c", :text, `"é!"`) fails :defaults_too_large
  expect shape.add_with(
    "c",
    :integer,
    zeros(each(2, 401, 2_001)),
    list: true,
  ) fails :defaults_too_large
}

fn Shape.retire(self, field: Str, default: Str = "null") -> Shape {
  Change.retire_field(RetireField { kind: "k", field, default: tree(default) }).applied_to(self)
}

test "a field is retired once, a group never is, and no later change can name either" {
  expect shape_of(["a.b"]).retire(each("a", "b")) fails :unknown_field

  shape = shape_of(["a.b", "c"]).retire("a.b")
  expect shape.paths() == ["c"] and shape.retire("c").paths().is_empty()
  expect shape.retire("a.b") fails :unknown_field
  expect shape.make_list("a.b") fails :unknown_field
  expect shape.rename(each("a", "a.b"), "z") fails :unknown_field
  expect shape.nest(each("a", "a.b"), "z") fails :unknown_field
  expect status_shape(:choice, ["a"]).retire("status").add_choice("b", "a") fails :unknown_field
}

test "a retired field's path is free, and a later change goes to the field that took it" {
  shape = shape_of(["a.b", "c"]).retire("a.b")
  expect shape.rename("c", "a").paths() == ["a"] and shape.add("a.b.c").paths() == ["c", "a.b.c"]
  expect shape.add("a.b").make_list("a.b").fields.map(field => field.is_list)
    == [false, false, true]
  expect shape.add("a.b").retire("a.b").paths() == ["c"]

  // It would be too deep, if it moved with its group.
  deep = "1.2.3.4.5.6.7.8"
  expect shape_of([deep, "1.a"]).retire(deep).nest("1", "0").paths() == ["0.1.a"]
}

test "a field is retired with a default that it can hold by then" {
  shape = status_shape(:choice, ["a"])
  expect shape.retire("status", each(`"b"`, `["a"]`)) fails :invalid_default

  later = shape.add_choice("b", "a").make_list("status")
  expect later.retire("status", `["b"]`).fields[0].defaults.when_retired == [:choice(1)]
  expect later.retire("status", `"a"`) fails :invalid_default

  required = shape_of([]).add_with("a", :text, `["x"]`, list: true, required: true)
  expect required.retire("a", each("null", "[]")) fails :needs_default
}

test "a retired field still counts toward its kind's fields, choices and defaults" {
  names = List.filled_by(200, i => "f{i}")
  expect shape_of(names.map(name => name[..])).retire("f0").add("f0") fails :too_many_fields

  shape = status_shape(:choice, List.filled_by(2_000, i => ChoiceName("c{i}"))).retire("status")
  one = AddField { kind: "k", field: "status", value_type: :choice, choices: ["a"] }
  expect Change.add_field(one).applied_to(shape) fails :too_many_choices

  half = shape_of([]).add_with("a", :integer, zeros(200), list: true)
  expect half.retire("a", zeros(200)).add_with("b", :integer, "0") fails :defaults_too_large
  expect half.retire("a", zeros(201)) fails :defaults_too_large

  longest = json.quote("x".repeat(16 << 10))
  expect shape_of(["a", "b"]).retire("a", longest).retire("b", `"x"`) fails :defaults_too_large
}

fn Shape.limit(self, field: Str, max_length: MaxLength) -> Shape {
  Change.limit_length(LimitLength { kind: "k", field, max_length }).applied_to(self)
}

fn Shape.limits(self) -> List<MaxLength?> { @fields.map(field => field.max_length) }

test "only a text field that's there can be limited" {
  shape = shape_of(["a.b", "c"])
  expect shape.limit("c", 5).limits() == [none, 5]
  expect shape.limit(each("a", "b"), 5) fails :unknown_field
  expect shape.retire("c").limit("c", 5) fails :unknown_field
  expect shape.add_with("d", each(:integer, :number, :boolean), "null")
    .limit("d", 5) fails :not_text
  expect status_shape(:choice, ["a"]).limit("status", 5) fails :not_text
}

test "a limit follows its field, and not its path, until another replaces it" {
  shape = shape_of(["a", "b"]).limit("a", 5)
  moved = shape.rename("a", "c").nest("c", "d").make_list("d.c").rename("b", "a")
  expect moved.limits() == [5, none]

  later = each(1, 5, 100_000)
  expect moved.limit("d.c", later).limits() == [later, none]
  expect shape.retire("a").add("a").limits() == [5, none, none]
  expect shape.retire("a").add("a").limit("a", 9).limits() == [5, none, 9]
}

test "a field is retired with a default that's within its limit, whatever it was added with" {
  shape = shape_of([]).add_with("a", :text, `"unknown"`).limit("a", 4)
  expect shape.held([], 0) == [:text("unknown")]
  expect shape.retire("a", `"none"`).fields[0].defaults.when_retired == [:text("none")]
  expect shape.retire("a", `"unknown"`) fails :invalid_default
  expect shape.make_list("a").retire("a", `["none","other"]`) fails :invalid_default
  expect shape.limit("a", 7).retire("a", `"unknown"`).paths().is_empty()
}
