// Returns the shape of a new kind that has a text field at each of these paths.
fn with_fields(paths: [Str]) -> Shape {
  fields = paths.map(path => FieldSpec { field: path, value_type: :text })
  Change.add_kind(AddKind { kind: "k", fields }).applied_to(none)
}

fn Shape.paths(self) -> List<Text> { @fields.map(field => field.path) }

test "a new kind's fields can't overlap" {
  expect with_fields(["a.b", "a.c", "ab"]).paths() == ["a.b", "a.c", "ab"]
  expect with_fields(["a", "a"]) fails :path_taken
  expect with_fields(["a.b", "a"]) fails :path_taken
  expect with_fields(["a", "a.b"]) fails :path_taken
}

test "a kind has at most 200 fields" {
  names = List.filled_by(201, i => "f{i}")
  expect with_fields(names[..200].map(name => name[..])).fields.size == 200
  expect with_fields(names.map(name => name[..])) fails :too_many_fields
}
