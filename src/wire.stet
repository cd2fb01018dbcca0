// Reads and writes a record's JSON in one version's shape. Nothing here is given another version's
// shape, so an error can only name a field as the caller knows it.
import error
import json { Tree }
import ./meaning {
  adds_no_long_text, found_at, has_known_names, is_valid_as, keeps_limits, means, means_items,
  means_value, mentions,
}
import ./shape { Field, MaxLength, Shape, are_apart, has_distinct_names }
import ./values {
  Contents, Defaults, Value, are_few_enough, check_count, check_size, is_small, max_integer,
  shortest,
}

pub type Fault =
  | missing
  | dotted_name
  | unknown_name
  | not_object
  | not_list
  | not_text
  | not_boolean
  | not_choice
  | not_integer
  | not_number
  | too_long(MaxLength)

// A Sentence holds no outside text, so a message can't give away a name or a choice.
fn Fault.message(self) -> error.Sentence {
  match self {
    :missing => "is required"
    :dotted_name => "has a dot in its name: send a nested object"
    :unknown_name => "isn't a field in your version"
    :not_object => "must be an object"
    :not_list => "must be a list"
    :not_text => "must be text"
    :not_boolean => "must be true or false"
    :not_choice => "must be one of the choices that your version has"
    :not_integer => "must be an integer from -9007199254740991 to 9007199254740991"
    :not_number => "must be a number that fits in a double"
    :too_long(1) => "must be at most 1 character"
    :too_long(limit) => "must be at most {limit} characters"
  }
}

// `item` is set if the fault is in one item of a list.
pub data Invalid { path: Text, fault: Fault, item: Size? = none }

pub fn Invalid.to_error(self) -> error.Error {
  error.with_field(
    error.new(422, @fault.message(), code: "invalid_field"),
    if @item is some(at) { "{@path}[{at}]" } else { @path },
  )
}

// A field or a group that's left out, or is null, is unset. The record's size is checked as it's
// read, since other writers are waiting, and a body has room for far more values than a record
// does. `defaults` are each field's, as this version is shown them, and don't count toward that.
// `seen` is what the caller is shown of the record that it's editing, and is empty for a new one.
pub fn decode(shape: Shape, defaults: [Defaults], seen: Contents, sent: Tree) -> Contents {
  require defaults.size == shape.fields.size

  // What's read fits the caller's version, and is what the JSON says.
  claim if succeeds { shape.can_send(result) }
  claim if succeeds and shape.is_unambiguous() { means(shape, sent, result) }
  claim every meant: Contents {
    if succeeds and shape.is_unambiguous() and means(shape, sent, meant) { result == meant }
  }

  // A record is accepted if it's valid and within its limits, and only then.
  claim if succeeds { keeps_limits(shape, seen, result) }
  claim if succeeds and shape.is_unambiguous() {
    is_valid_as(shape, sent, result) and is_small(result, defaults)
  }

  claim every meant: Contents {
    if shape.is_unambiguous()
        and is_valid_as(shape, sent, meant)
        and is_small(meant, defaults)
        and keeps_limits(shape, seen, meant) {
      succeeds
    }
  }

  // An error names a field of this version, or else repeats a name that was sent.
  claim if fails Invalid { path, .. } {
    shape.fields.any(field => field.is_at(path)) or mentions(sent, path.bytes)
  }

  if sent is not :object(_) {
    fail error.with_field(error.bad_request("must be an object"), "fields")
  }

  var contents = List.filled(shape.fields.size, List<Value>())
  Decoder { shape, defaults, seen }.read_group("", sent, edit contents)

  prove every meant: Contents {
    if shape.is_unambiguous() and means(shape, sent, meant) { contents == meant }
  } by {
    meaning.has_one_meaning(shape, sent, contents, meant)
  }

  for position, field in shape.fields {
    if field.is_required and not field.is_retired and contents[position].is_empty() {
      fail Invalid { path: field.path, fault: :missing }
    }
  }

  contents
}

// What `decode` reads a record against, which is the same for each of its groups.
type Decoder { shape: read Shape, defaults: [Defaults], seen: read Contents }

// Reads a group's members into `contents`. `prefix` is its path and a dot, or is empty.
fn Decoder.read_group(self, prefix: Str, group: Tree, edit contents: Contents) {
  proved require group is :object(_) and @can_hold(contents)

  // These are `decode`'s claims, for one group. What's read fits, and is what the JSON says.
  claim @can_hold(contents)
  claim if succeeds { has_known_names(@shape, prefix.bytes, group) }
  claim if succeeds and are_apart(@shape.fields) {
    every at, field in @shape.fields {
      holds_sent(field, sent_for(field, prefix, group), (old contents)[at], contents[at])
    }
  }

  // It stays within the limits.
  claim if succeeds and is_small(old contents, @defaults) { is_small(contents, @defaults) }
  claim if keeps_limits(@shape, @seen, old contents) { keeps_limits(@shape, @seen, contents) }

  // A valid group is accepted, and an error repeats a name that was sent.
  claim every meant: Contents {
    if @leads_to(prefix, group, old contents, meant) { succeeds and is_part_of(contents, meant) }
  }

  claim if fails Invalid { path, .. } {
    prefix.bytes.is_prefix_of(path.bytes) and mentions(group, path.bytes[prefix.size..])
  }

  :object(members) = group else panic("a group is an object")
  for done, name in members.names {
    // The members so far have known names, and just their fields have been read.
    invariant every i in 0..done {
      is_known(@shape, prefix.bytes + members.names[i].bytes, members.values[i])
    }

    invariant if are_apart(@shape.fields) { @has_read(prefix, group, done, old contents, contents) }

    path = prefix + name
    if name.has('.') { fail Invalid { path, fault: :dotted_name } }

    member = group.get(name) else panic("the object has that name")
    proof @enter_member(prefix, group, name, path, member)

    if @shape.fields.find_where(field => field.is_at(path)) is some(position) {
      @read_field(position, member, edit contents)
    } else if @shape.fields.any(field => field.is_in(path)) {
      match member {
        :null => {}
        // allow(may-not-terminate): it only enters the shape's groups, which are at most 7 deep.
        :object(_) => @read_group("{path}.", member, edit contents)
        else => fail Invalid { path, fault: :not_object }
      }
    } else {
      fail Invalid { path, fault: :unknown_name }
    }
  }
}

fn Decoder.read_field(self, position: Size, sent: Tree, edit contents: Contents) {
  proved require @shape.has_field(position) and @can_hold(contents)

  // These are steps toward `read_group`'s claims.
  claim @can_hold(contents)
  claim every at, values in contents { at == position or values == (old contents)[at] }
  claim if succeeds {
    means_items(@shape.fields[position], sent, contents[position]) and is_small(contents, @defaults)
  }

  claim if keeps_limits(@shape, @seen, old contents) { keeps_limits(@shape, @seen, contents) }
  claim if fails Invalid { path, .. } { path == @shape.fields[position].path }
  claim every meant: Contents {
    if @can_become(old contents, meant)
        and means_items(@shape.fields[position], sent, meant[position]) {
      succeeds and is_part_of(contents, meant)
    }
  }

  contents[position] = decode_field(@shape.fields[position], @seen.get(position) else [], sent)

  // A part of a valid record is never too large.
  prove every meant: Contents {
    if is_part_of(contents, meant) and is_small(meant, @defaults) { is_small(contents, @defaults) }
  } by {
    values.part_is_small(contents, @defaults, meant, @defaults)
  }

  check_size(contents, @defaults)
}

// The terms and lemmas from here to `decode_field` are for `read_group`'s proof.

// Returns whether each field can hold what's been read for it. A required one may still be unset.
spec fn Decoder.can_hold(self, contents: Contents) -> Bool {
  contents.size == @shape.fields.size and every at, field in @shape.fields {
    if field.is_retired { contents[at].size == 0 } else { field.can_hold(contents[at]) }
  }
}

// Returns what a group's JSON has for a field. `encode_group`'s claims use this too.
spec fn sent_for(field: Field, prefix: Str, group: Tree) -> Tree? {
  if field.is_retired { return none }
  found_at(group, try field.path.strip_prefix(prefix))
}

// Returns whether a field now holds what was sent for it, or is as it was if nothing was.
spec fn holds_sent(field: Field, sent: Tree?, was: [Value], now: [Value]) -> Bool {
  if sent is some(tree) { means_items(field, tree, now) } else { now == was }
}

// What `has_known_names` asks of one member.
spec fn is_known(shape: Shape, path: [u8], member: Tree) -> Bool {
  shape.fields.any(field => field.lies_in(path))
    and (shape.fields.any(field => not field.is_retired and field.path.bytes == path)
      or member is :null
      or has_known_names(shape, path + ['.'], member))
}

spec fn is_part_of(part: Contents, whole: Contents) -> Bool {
  part.size == whole.size and every at, values in part { values.size == 0 or values == whole[at] }
}

// Returns whether `meant` is a record to accept, and `so_far` is a part of it.
spec fn Decoder.can_become(self, so_far: Contents, meant: Contents) -> Bool {
  @shape.is_unambiguous()
    and @shape.can_send(meant)
    and is_small(meant, @defaults)
    and keeps_limits(@shape, @seen, meant)
    and is_part_of(so_far, meant)
}

// The same, and the group's JSON is valid for its fields in `meant`.
spec fn Decoder.leads_to(
  self,
  prefix: Str,
  group: Tree,
  so_far: Contents,
  meant: Contents,
) -> Bool {
  @can_become(so_far, meant)
    and has_known_names(@shape, prefix.bytes, group)
    and every at, field in @shape.fields {
      if sent_for(field, prefix, group) is some(tree) { means_items(field, tree, meant[at]) }
    }
}

// Returns whether just the first `done` members have been read, to get from `was` to `now`.
spec fn Decoder.has_read(
  self,
  prefix: Str,
  group: Tree,
  done: Int,
  was: Contents,
  now: Contents,
) -> Bool {
  group is :object(members) and every at, field in @shape.fields {
    if any i in 0..done { field.lies_in(prefix.bytes + members.names[i].bytes) } {
      holds_sent(field, sent_for(field, prefix, group), was[at], now[at])
    } else {
      now[at] == was[at]
    }
  }
}

// A member has all that its group has for the fields at or under its path, and nothing for others.
proof fn Decoder.enter_member(self, prefix: Str, group: Tree, name: Str, path: Str, member: Tree) {
  require not name.has('.'),
    path.bytes == prefix.bytes + name.bytes,
    group.member_named(name) == some(member)

  claim every field in @shape.fields {
    if field.lies_in(path.bytes) {
      sent_for(field, prefix, group)
        == if field.path == path { some(member) } else { sent_for(field, path + ".", member) }
    } else {
      sent_for(field, path + ".", member) is none
    }
  } by {
    step_down(field, prefix, group, name, path + ".")
  }
}

// A field is looked for under the member whose name its path goes through.
proof fn step_down(field: Field, prefix: Str, group: Tree, name: Str, inner: Str) {
  require not name.has('.'), inner.bytes == prefix.bytes + name.bytes + ['.']

  claim if not field.is_retired and field.path.bytes == prefix.bytes + name.bytes {
    sent_for(field, prefix, group) == group.member_named(name)
  }

  claim if field.path.starts_with(inner) {
    sent_for(field, prefix, group)
      == if group.member_named(name) is some(member) {
        sent_for(field, inner, member)
      } else {
        none
      }
  }

  claim field.lies_in(prefix.bytes + name.bytes)
    == (not field.is_retired
      and (field.path.bytes == prefix.bytes + name.bytes or field.path.starts_with(inner)))
}

// A text that's over the limit is let through as many times as it was `seen`. Another version or a
// default may have put it there, and that mustn't stop a client from editing around it.
pub fn decode_field(field: Field, seen: [Value], sent: Tree) -> List<Value> {
  claim if succeeds { field.can_hold(result) and means_items(field, sent, result) }
  claim if succeeds { adds_no_long_text(field, seen, result) }
  claim if fails Invalid { path, .. } { path == field.path }
  claim every meant: List<Value> {
    if has_distinct_names(field.choices)
        and field.can_hold(meant)
        and are_few_enough(meant.size)
        and means_items(field, sent, meant)
        and adds_no_long_text(field, seen, meant) {
      succeeds and result == meant
    }
  }

  items = decode_items(field, sent)
  if field.max_length is some(limit) and first_added_long(limit, seen, items) is some(at) {
    item = if field.is_list { some(at) } else { none }
    fail Invalid { path: field.path, fault: :too_long(limit), item }
  }

  items
}

// Returns the position of the first text that's over the limit, beyond those that were `seen`.
fn first_added_long(limit: MaxLength, seen: [Value], items: [Value]) -> Size? {
  claim every field: Field {
    if field.max_length == some(limit) { (result is none) == adds_no_long_text(field, seen, items) }
  }

  if items == seen { return none }  // This only saves time.

  for at, item in items {
    if item is :text(text)
        and text.char_count() > limit
        and items[..at].count(it => it == item) >= seen.count(it => it == item) {
      return at
    }
  }

  none
}

// A list is refused as soon as it has more items than a whole record can.
fn decode_items(field: Field, sent: Tree) -> List<Value> {
  if sent is :null { return [] }
  if not field.is_list {
    return [
      decode_value(field, sent) else fail Invalid { path: field.path, fault: mismatch(field) },
    ]
  }

  :list(items) = sent else fail Invalid { path: field.path, fault: :not_list }
  var values = List<Value>()
  for at, item in items {
    check_count(at + 1)
    values.push(decode_value(field, item)
      else fail Invalid { path: field.path, fault: mismatch(field), item: at })
  }

  values
}

fn decode_value(field: Field, sent: Tree) -> Value? {
  claim if result is some(value) { field.can_have(value) and means_value(field, sent, value) }
  claim every meant: Value {
    if has_distinct_names(field.choices)
        and field.can_have(meant)
        and means_value(field, sent, meant) {
      result == some(meant)
    }
  }

  match field.value_type {
    :text => :text(try sent.as_text())
    :boolean => :boolean(try sent.as_bool())
    :choice => :choice(try field.choice_named(try sent.as_text()))
    :integer => :integer(try decode_integer(sent))
    :number => {
      :number(number) = sent else return none
      digits = try shortest(number.source)

      // The round trip's proof needs this fact about doubles, which the prover doesn't know.
      if shortest(digits) != some(digits) { panic("a number's shortest text reads back as itself") }
      :number(digits)
    }
  }
}

fn decode_integer(sent: Tree) -> Int? {
  if sent is not :number(_) { return none }  // `decimal` would take a long number in quotes.
  sent.root().decimal(-max_integer, max_integer, places: 0) catch _ { return none }
}

fn mismatch(field: Field) -> Fault {
  match field.value_type {
    :text => :not_text
    :boolean => :not_boolean
    :choice => :not_choice
    :integer => :not_integer
    :number => :not_number
  }
}

// Every field that isn't retired is written, with null or an empty list for one that's unset.
pub fn encode(shape: Shape, contents: Contents) -> Tree {
  // A reply says just what the record has, and uses no name from another version.
  claim if shape.is_unambiguous() and shape.can_send(contents) { means(shape, result, contents) }
  claim has_known_names(shape, [], result)

  var positions = List.filled_by(shape.fields.size, at => Size(at))
  positions.retain(at => shape.has_field(at))
  encode_group(shape, contents, "", positions)
}

// `positions` are those of the fields whose paths begin with `prefix`.
fn encode_group(shape: Shape, contents: Contents, prefix: Str, positions: [Size]) -> Tree {
  proved require every at in positions {
    shape.has_field(at) and shape.fields[at].path.starts_with(prefix)
  }

  proved require every at, field in shape.fields {
    if not field.is_retired and field.path.starts_with(prefix) { positions.has(at) }
  }

  claim has_known_names(shape, prefix.bytes, result)
  claim if are_apart(shape.fields) and shape.can_send(contents) {
    every at, field in shape.fields {
      if not field.is_retired and field.path.starts_with(prefix) {
        sent_for(field, prefix, result) is some(tree) and means_items(field, tree, contents[at])
      }
    }
  }

  var object = json.from_members([])
  for done, position in positions {
    invariant has_known_names(shape, prefix.bytes, object)
    invariant if are_apart(shape.fields) and shape.can_send(contents) {
      every at, other in shape.fields {
        if not other.is_retired
            and other.path.strip_prefix(prefix) is some(inner)
            and (positions[..done].has(at) or object.member_named(inner.cut('.').0) is not none) {
          sent_for(other, prefix, object) is some(tree) and means_items(other, tree, contents[at])
        }
      }
    }

    field = shape.fields[position]
    (name, rest) = field.path[prefix.size..].cut('.')
    if object.get(name) is not none { continue }  // An earlier field wrote this whole group.

    spec before = object
    group = field.path[..prefix.size + name.size + Int(rest is not none)]
    member = if rest is none {
      encode_field(field, contents[position])
    } else {
      inside = positions.filter(at => shape.fields[at].path.starts_with(group))

      // allow(may-not-terminate): it only enters the shape's groups, which are at most 7 deep.
      encode_group(shape, contents, group, inside)
    }

    spec added = member
    _ = object.put(name, member)
    prove field.lies_in(prefix.bytes + name.bytes)
    prove if rest is none {
      field.path.bytes == prefix.bytes + name.bytes
    } else {
      group.bytes == prefix.bytes + name.bytes + ['.']
    }

    prove every other in shape.fields {
      if not other.is_retired and other.path.strip_prefix(prefix) is some(inner) {
        if inner.cut('.').0 != name {
          sent_for(other, prefix, object) == sent_for(other, prefix, before)
        } else if inner.cut('.').1 is none {
          other.path.bytes == prefix.bytes + name.bytes
            and sent_for(other, prefix, object) == some(added)
        } else {
          (prefix.bytes + name.bytes + ['.']).is_prefix_of(other.path.bytes)
            and (rest is none or sent_for(other, prefix, object) == sent_for(other, group, added))
        }
      }
    }
  }

  object
}

// A reply is accepted if it's sent back, and gives the values that it was written from. This
// is here for its claim, and nothing calls it.
pub fn reads_back(shape: Shape, defaults: [Defaults], contents: Contents) -> Bool {
  require defaults.size == shape.fields.size

  claim if shape.is_unambiguous() and shape.can_send(contents) and is_small(contents, defaults) {
    succeeds and result
  }

  decode(shape, defaults, seen: contents, encode(shape, contents)) == contents
}

fn encode_field(field: Field, values: [Value]) -> Tree {
  claim if field.can_hold(values) { means_items(field, result, values) }

  if field.is_list {
    return :list(values.map(value => encode_value(field, value)))
  }

  encode_value(field, values.first() else return :null)
}

fn encode_value(field: Field, value: Value) -> Tree {
  claim result is not :null and if field.can_have(value) { means_value(field, result, value) }

  // An integer is written with no point or exponent.
  claim if value is :integer(integer) { result.int_value() == some(integer) }

  match value {
    :text(text) => :text(text)
    :boolean(flag) => :bool(flag)
    :choice(number) => :text(field.choices[number].name)
    :integer(integer) => :number(json.Number.from_int(integer))
    :number(digits) => encode_number(digits)
  }
}

fn encode_number(digits: Str) -> Tree {
  :number(json.Number.of(digits) else panic("it was written as JSON"))
}

// Returns a valid default with each number written as it would be in a reply. That's the same for
// an integer and for a `number` that's whole and within an integer's range, so no field is needed.
pub fn with_plain_numbers(sent: Tree) -> Tree {
  if sent is :list(items) { :list(items.map(plain_number)) } else { plain_number(sent) }
}

fn plain_number(sent: Tree) -> Tree {
  :number(number) = sent else return copy sent
  if decode_integer(sent) is some(integer) { return :number(json.Number.from_int(integer)) }
  encode_number(shortest(number.source) else panic("its field accepted it"))
}
