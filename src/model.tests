// A plain model of SPEC.md, which shares no code with the service. It keeps a record by its field
// names, in the newest shape, and carries it through the changes one at a time.
import json { Node, Tree }
import random { Rng }

// One field's value as a client sees it. Each item is its JSON text, whatever its type.
pub data Cell { is_list: Bool, items: List<Text> }

// A record's fields, by their dotted paths. A retired one is put away under a name that begins with
// a tilde, which no path can.
pub type Flat = Map<Text, Cell>

pub type Step =
  | moved(source: Text, target: Text)
  | made_list(path: Text)
  | added_choice(path: Text, choice: Text, stand_in: Text)
  | added_field(path: Text, default: Cell)
  | retired(path: Text, put_away: Text, default: Cell)
  | limited(path: Text, max_length: Int)

fn moved(path: Str, source: Str, target: Str) -> Text {
  if path == source { return target }
  inner = path.strip_prefix("{source}.") else return path
  "{target}.{inner}"
}

pub fn path_after(steps: [Step], path: Str) -> Text {
  var now: Text = path
  for step in steps {
    if step is :moved(source, target) | :retired(source, target, _) {
      now = moved(now, source, target)
    }
  }

  now
}

pub fn carry_forward(record: Flat, step: Step) -> Flat {
  var after = Flat()
  for path, cell in record {
    after[path_after([step], path)] = Cell {
      ..cell,
      is_list: cell.is_list or step == :made_list(path),
    }
  }

  if step is :added_field(path, default) { after[path] = default }
  after
}

// Returns the record in the newest shape, when it's added by a client whose version has had just
// the first `version` of `steps`.
pub fn created(sent: Flat, steps: [Step], version: Size) -> Flat {
  var record = copy sent
  for step in steps[..version] {
    if step is :retired(_, put_away, default) { record[put_away] = default }
  }

  for step in steps[version..] { record = carry_forward(record, step) }
  record
}

// Returns whether a client from before `steps` would lose something by copying the record. It can't
// lose a newer field that's unset, and those that were retired before `steps` don't count.
pub fn hides_some(record: Flat, steps: [Step]) -> Bool {
  created(carry_back(record, steps), steps, version: 0)
    .any((path, cell) => not record[path].items.is_empty() and record[path] != cell)
}

// Returns what a client from before `steps` is shown.
pub fn carry_back(record: Flat, steps: [Step]) -> Flat {
  var before = copy record
  for step in steps.reversed() {
    match step {
      :moved(source, target) | :retired(source, target, _) => {
        before = Map.of_pairs(before.map((path, cell) => (moved(path, target, source), copy cell)))
      }
      :added_field(path, _) => _ = before.swap_remove(path)
      :limited(_, _) => {}
      :made_list(path) => before[path] = Cell {
        is_list: false,
        items: before[path].items.first_items(1),
      }
      :added_choice(path, choice, stand_in) => for edit item in before[path].items {
        if item == json.quote(choice) { item = json.quote(stand_in) }
      }
    }
  }

  before.retain((path, _) => not path.starts_with("~"))
  before
}

// Returns a field's items after a client that's shown `seen` for `stored` sends `sent`, or none if
// the edit is refused. It follows NOTES.md.
pub fn merged(stored: [Text], seen: Cell, sent: [Text]) -> List<Text>? {
  behind = stored[seen.items.size..]
  if sent.is_empty() and not behind.is_empty() { return none }

  var pairs = List.filled_by(seen.items.size, at => (copy seen.items[at], copy stored[at]))
  for item in sent {
    while pairs.count(pair => pair.0 == item) > sent.count(it => it == item) {
      _ = pairs.remove(try pairs.find_last_where(pair => pair.1 == item))
    }
  }

  var items = List<Text>()
  for item in sent {
    items.push(
      if pairs.find_where(pair => pair.0 == item) is some(at) { pairs.remove(at).1 } else { item }
    )
  }

  items + behind
}

// Returns the latest limit on the field that has this path after `steps`.
pub fn limit_after(steps: [Step], path: Str) -> Int? {
  for at, step in reverse steps {
    if step is :limited(named, max_length) and path_after(steps[at..], named) == path {
      return max_length
    }
  }

  none
}

fn is_too_long(steps: [Step], path: Str, item: Str) -> Bool {
  limit_after(steps, path) is some(limit) and json.decode<Text>(item).char_list().size > limit
}

// Returns what an error calls the cell's first item that's too long after `steps`, if there is one.
// Each item that an edit's client is `shown` lets one copy of itself through.
pub fn first_too_long(steps: [Step], path: Str, cell: Cell, shown: [Text] = []) -> Text? {
  var unused = copy shown
  for at, item in cell.items {
    if unused.find(item) is some(position) {
      _ = unused.remove(position)
    } else if is_too_long(steps, path, item) {
      return if cell.is_list { "{path}[{at}]" } else { path }
    }
  }

  none
}

// Returns the record with an empty text in place of each one that's too long after `steps`.
pub fn within_limits(record: Flat, steps: [Step]) -> Flat {
  var short = copy record
  for path, edit cell in short {
    for edit item in cell.items {
      if is_too_long(steps, path, item) { item = `""` }
    }
  }

  short
}

// Returns the start of `path`, as far as its first name that's neither a field nor a group of the
// record. Returns none if it has no such name, or goes through a field.
pub fn first_unknown(record: Flat, path: Str) -> Text? {
  names = path.split('.').list()
  for count in 1..=names.size {
    part = names[..count].join(".")
    if record.has(part) { return none }
    if not record.any((known, _) => known.starts_with("{part}.")) { return part }
  }

  none
}

pub fn from_json(text: Str) -> Flat {
  var record = Flat()
  flatten(json.parse(text).root(), [], edit record)
  record
}

fn flatten(node: Node, names: [Text], edit record: Flat) {
  max_depth 10

  if node.as_object() is not none {
    for member in node.entries() {
      flatten(member.value, names + [Text(member.name)], edit record)
    }
  } else if node.as_list() is not none {
    record[names.join(".")] = Cell { is_list: true, items: node.items().map(item => item.json()) }
  } else {
    record[names.join(".")] = Cell {
      is_list: false,
      items: if node.has_value() { [node.json()] } else { [] },
    }
  }
}

pub fn Cell.tree(self) -> Tree {
  items = @items.map(item => json.parse(item).tree())
  if @is_list { :list(items) } else { items.first() else :null }
}

pub fn to_json(record: Flat) -> Text {
  var tree = json.parse("\{}").tree()
  for path, cell in record { expect tree.put_at(path.split('.').list(), cell.tree()) }

  tree.json()
}

pub fn pick<T: Copy>(edit rng: Rng, items: [T]) -> T { items[rng.below(items.size)] }

// Returns some way to write a number that has no exponent, with exactly the same value. It adds
// zeros at both ends, moves the point, and makes up for that in the exponent.
pub fn respelled(edit rng: Rng, plain: Str) -> Text {
  (whole, fraction) = plain.trim_prefix("-").cut('.')
  (leading, trailing) = (rng.below(25), rng.below(25))
  digits = "0".repeat(leading) + whole + (fraction else "") + "0".repeat(trailing)
  point = if rng.below(4) == 0 { leading + whole.size } else { 1 + rng.below(digits.size) }
  exponent = leading + whole.size - point

  is_negative = plain.starts_with("-") or (plain == "0" and rng.below(2) == 0)
  var text: Text = if is_negative { "-" } else { "" }
  text.add(digits[min(digits.skip(0, "0"), point - 1)..point])
  if point < digits.size { text.add(".{digits[point..]}") }
  if exponent == 0 and rng.below(2) == 0 { return text }

  sign = if exponent < 0 { "-" } else { ["", "+"][rng.below(2)] }
  "{text}{["e", "E"][rng.below(2)]}{sign}{exponent.abs().zero_pad(1 + rng.below(3))}"
}

// Returns the same record, as some other JSON library might write its numbers.
pub fn with_numbers_respelled(edit rng: Rng, record: Flat) -> Flat {
  var same = copy record
  for _, edit cell in same {
    for edit item in cell.items {
      if json.Number.of(item) is not none { item = respelled(edit rng, item) }
    }
  }

  same
}
