// Reads and writes a record's JSON in one version's shape. Nothing here is given another version's
// shape, so an error can only name a field as the caller knows it.
import error
import json { Node, Tree }
import ./shape { Field, Shape, is_within }
import ./values { Contents, Value, check_count, check_size }

// JavaScript rounds an integer beyond this, so it couldn't write one back unchanged.
const max_integer = (1 << 53) - 1

fn invalid(path: Str, why: error.Sentence) -> error.Error {
  error.with_field(error.new(422, why, code: "invalid_field"), path)
}

// A field or a group that's left out, or is null, is unset. The record's size is checked as it's
// read, since other writers are waiting, and a body has room for far more values than a record
// does.
pub fn decode(shape: Shape, sent: Node) -> Contents {
  :object(members) =
    sent.value() else fail error.with_field(error.bad_request("must be an object"), "fields")

  var contents = List.filled(shape.fields.size, List<Value>())
  decode_members(shape, "", members, edit contents)
  for position, field in shape.fields {
    if field.is_required and contents[position].is_empty() {
      fail invalid(field.path, "is required")
    }
  }

  contents
}

fn decode_members(shape: Shape, prefix: Str, members: json.Members, edit contents: Contents) {
  for member in copy members {
    path = prefix + member.name
    if member.name.has('.') {
      fail invalid(path, "has a dot in its name: send a nested object")
    }

    if shape.fields.find_where(field => field.path == path) is some(position) {
      contents[position] = decode_field(shape.fields[position], member.value)
      check_size(contents)
    } else if shape.fields.any(field => is_within(field.path, path)) {
      match member.value.value() {
        :null => {}
        // allow(may-not-terminate): it only enters the shape's groups, which are at most 7 deep.
        :object(inner) => decode_members(shape, "{path}.", inner, edit contents)
        else => fail invalid(path, "must be an object")
      }
    } else {
      fail invalid(path, "isn't a field in your version")
    }
  }
}

fn decode_field(field: Field, sent: Node) -> List<Value> {
  if sent.value() is :null { return [] }
  if not field.is_list {
    return [decode_value(field, sent) else fail invalid(field.path, expectation(field))]
  }

  items = sent.as_list() else fail invalid(field.path, "must be a list")
  var values = List<Value>()
  for item in copy items {
    check_count(values.size + 1)
    values.push(
      decode_value(field, item) else fail invalid("{field.path}[{values.size}]", expectation(field))
    )
  }

  values
}

fn decode_value(field: Field, sent: Node) -> Value? {
  match field.value_type {
    :text => :text(try sent.as_text())
    :boolean => :boolean(try sent.as_bool())
    :choice => :choice(try field.choice_named(try sent.as_text()))
    :integer => {
      integer = try sent.as_int()
      if -max_integer <= integer <= max_integer { :integer(integer) } else { none }
    }
    :number => {
      number = try sent.as_float()
      :number(if number == 0.0 { "0" } else { json.encode(number) })  // JavaScript writes -0 as 0.
    }
  }
}

fn expectation(field: Field) -> error.Sentence {
  match field.value_type {
    :text => "must be text"
    :boolean => "must be true or false"
    :choice => "must be one of the choices that your version has"
    :integer => "must be an integer from -{max_integer} to {max_integer}"
    :number => "must be a number that fits in a double"
  }
}

// Every field of the shape is written, with null or an empty list for one that's unset.
pub fn encode(shape: Shape, contents: Contents) -> Tree {
  var object = Tree.read_json("\{}") else panic("that's an empty object")
  for position, field in shape.fields {
    if not object.put_at(field.path.split('.').list(), encode_field(field, contents[position])) {
      panic("a shape's paths don't overlap")
    }
  }

  object
}

fn encode_field(field: Field, values: [Value]) -> Tree {
  if field.is_list {
    return :list(values.map(value => encode_value(field, value)))
  }

  encode_value(field, values.first() else return :null)
}

fn encode_value(field: Field, value: Value) -> Tree {
  match value {
    :text(text) => :text(text)
    :boolean(flag) => :bool(flag)
    :choice(number) => :text(field.choices[number].name)
    :integer(integer) => :number(json.Number.from_int(integer))
    :number(digits) => :number(json.Number.of(digits) else panic("it was written as JSON"))
  }
}
