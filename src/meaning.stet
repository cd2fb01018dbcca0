// What a record's JSON means in one version. The claims on reading and writing it use these terms,
// which share only `shortest`, the rounding of a number, with the code that they judge.
import json { Tree }
import ./shape { Field, Shape }
import ./values { Contents, Value, shortest }

// Returns whether the JSON gives each field of the shape just these values. A field that's left out
// counts as null, and so does a retired one, whatever is at its path.
pub spec fn means(shape: Shape, record: Tree, contents: Contents) -> Bool {
  contents.size == shape.fields.size and every at, field in shape.fields {
    if field.is_retired {
      contents[at].size == 0
    } else {
      means_items(field, found_at(record, field.path) else :null, contents[at])
    }
  }
}

// Returns whether the JSON is a valid way for a client of this version to send these contents,
// whatever their size and the length of their texts.
pub spec fn is_valid_as(shape: Shape, record: Tree, contents: Contents) -> Bool {
  shape.can_send(contents) and means(shape, record, contents) and has_known_names(shape, [], record)
}

// The rule on lengths: `after` has no text that's over the field's limit more times than `before`
// does. So if `before` is empty, every text is within the limit.
pub spec fn adds_no_long_text(field: Field, before: [Value], after: [Value]) -> Bool {
  every item in after {
    if item is :text(text) and field.max_length is some(limit) and text.char_count() > limit {
      after.count(it => it == item) <= before.count(it => it == item)
    }
  }
}

// Returns whether each field that's sent keeps that rule, against what the client has `seen` there.
// Nothing has been seen of a new record.
pub spec fn keeps_limits(shape: Shape, seen: Contents, sent: Contents) -> Bool {
  sent.size == shape.fields.size
    and every at, field in shape.fields { adds_no_long_text(field, seen.get(at) else [], sent[at]) }
}

// Follows a dotted path through nested objects.
pub spec fn found_at(object: Tree, path: Str) -> Tree? {
  decreases path.size

  (name, rest) = path.cut('.')
  member = try object.member_named(name)
  if rest is some(inner) { found_at(member, inner) } else { member }
}

pub spec fn means_items(field: Field, tree: Tree, items: [Value]) -> Bool {
  if tree is :null { return items.size == 0 }
  if not field.is_list {
    return items.size == 1 and means_value(field, tree, items[0])
  }

  tree is :list(trees)
    and trees.size == items.size
    and every at, item in items { means_value(field, trees[at], item) }
}

pub spec fn means_value(field: Field, tree: Tree, value: Value) -> Bool {
  match value {
    :text(text) => field.value_type is :text and tree is :text(sent) and sent == text
    :boolean(flag) => field.value_type is :boolean and tree is :bool(sent) and sent == flag
    // It's the number's exact value that counts, and not how it's written.
    :integer(integer) => field.value_type is :integer
      and tree is :number(_)
      and tree.decimal_value(places: 0) == some(integer)
    :number(digits) => field.value_type is :number
      and tree is :number(sent)
      and shortest(sent.source) is some(rounded)
      and rounded == digits
    :choice(number) => field.value_type is :choice
      and tree is :text(name)
      and number < field.choices.size
      and field.choices[number].name == name
  }
}

// Returns whether this is an object in which each name, at any depth, is that of one of the shape's
// fields or groups. `prefix` is the object's own path and a dot, or is empty.
pub spec fn has_known_names(shape: Shape, prefix: [u8], object: Tree) -> Bool {
  object is :object(members) and every at, name in members.names {
    path = prefix + name.bytes
    not name.has('.')
      and shape.fields.any(field => field.lies_in(path))
      and (shape.fields.any(field => not field.is_retired and field.path.bytes == path)
        or members.values[at] is :null
        or has_known_names(shape, path + ['.'], members.values[at]))
  }
}

// Returns whether the JSON itself has a member at this path.
pub spec fn mentions(object: Tree, path: [u8]) -> Bool {
  decreases path.size

  object is :object(members) and any name in members.names {
    path == name.bytes
      or ((name.bytes + ['.']).is_prefix_of(path)
        and object.member_named(name) is some(inner)
        and mentions(inner, path[name.size + 1..]))
  }
}

// JSON can't mean two different records. So if a reply means a record, and reading that reply gives
// what it means, then reading it gives that record.
pub proof fn has_one_meaning(shape: Shape, record: Tree, one: Contents, other: Contents) {
  require shape.is_unambiguous(), means(shape, record, one), means(shape, record, other)

  claim one == other
}
