// Random histories of changes and writes, in which the server has to agree with src/model.tests.
import json
import random { Rng }
import server/scenarios { TestClient }
import /src/changes { FieldSpec }
import /src/descriptions { FieldReply }
import /src/main { with_server }
import /src/model { Cell, Flat, Step, pick }
import /src/shape { FieldPath, ValueType }
import ./calls { join, path_of, post, publish, put, refusal }
import ./ops { add_choice, add_field, add_kind, limit, make_list, nest, rename, retire }

with scenarios

// One record, a client for each version, and what the model says of them. `steps[i]` leads from
// the version of `clients[i]` to the next.
type World { rng: Rng, path: Text, clients: List<TestClient>, steps: List<Step>, record: Flat }

fn fields_of(client: TestClient) -> List<FieldSpec> {
  json.decode<List<FieldSpec>>(client.get("/shapes").json_at("kinds.customer"))
}

// Half the time this is a choice field, since those have the most to go wrong, unless the fields
// that are left are all of one sort.
fn pick_field(edit rng: Rng, client: TestClient) -> FieldSpec {
  wants_choice = rng.below(2) == 0
  fields = fields_of(client)
  wanted = fields.filter(field => (field.choices is not none) == wants_choice)
  pick(edit rng, if wanted.is_empty() { fields } else { wanted })
}

// Returns some values that the field can have, as JSON.
fn samples(field: FieldSpec) -> List<Text> {
  match field.value_type {
    :text => [`"x"`, `""`, `"é\n"`, `"7"`, `"😀😀😀"`, `"four"`]
    :integer => ["0", "7", "9007199254740991", "-9007199254740991"]
    :number => ["0", "7", "0.1", "-2.5", "0.30000000000000004"]
    :boolean => ["true", "false"]
    :choice => (field.choices else []).map(name => json.quote(name))
  }
}

fn random_items(edit rng: Rng, field: FieldSpec, at_least: Size) -> List<Text> {
  count = at_least + rng.below((if field.list { 6 } else { 2 }) - at_least)
  List.filled_by(count, _ => pick(edit rng, samples(field)))
}

fn random_cell(edit rng: Rng, field: FieldSpec) -> Cell {
  Cell { is_list: field.list, items: random_items(edit rng, field, at_least: Int(field.required)) }
}

fn random_record(edit rng: Rng, client: TestClient) -> Flat {
  var record = Flat()
  for field in fields_of(client) { record[field.field] = random_cell(edit rng, field) }

  record
}

// Few names are used, so that they often collide, and come back with another meaning.
const few_names: List<Text> = ["a", "b", "c", "d", "e"]

// Returns a change as it's published, and as the model takes it.
fn random_change(edit rng: Rng, field: FieldSpec) -> (Text, Step) {
  names = field.field.split('.').map(name => Text(name))
  depth = rng.below(names.size)
  (groups, source) = (names[..depth], names[..depth + 1].join("."))
  name = pick(edit rng, few_names)
  match rng.below(if field.choices is none { 3 } else { 6 }) {
    0 => (rename(source, to: name), :moved(source, (groups + [name]).join(".")))
    1 => (nest(source, under: name), :moved(source, (groups + [name, names[depth]]).join(".")))
    2 => (make_list(field.field), :made_list(field.field))
    else => {
      stand_in = pick(edit rng, field.choices else [])
      (add_choice(field.field, name, stand_in), :added_choice(field.field, name, stand_in))
    }
  }
}

fn World.publish_change(edit self) {
  field = pick_field(edit @rng, @clients[@steps.size])
  (change, step) = random_change(edit @rng, field)
  if @publish_step(change, step) is some(code) {
    expect code is "path_taken" | "already_a_list" | "choice_exists" | "too_deep"
  }
}

// Returns the error's code if the change is refused.
fn World.publish_step(edit self, change: Str, step: Step) -> Text? {
  older = @clients[@pick_version()]
  before = (older.get(@path).body, older.get("/shapes").body)
  published = publish("2026-02-{(@steps.size + 1).zero_pad(2)}", [change])
  expect (older.get(@path).body, older.get("/shapes").body) == before
  if published.status() != 201 { return published.text_at("error") }

  @record = model.carry_forward(@record, step)
  @steps.push(step)
  @clients.push(join("client {@clients.size}"))
  none
}

// Half the time, this tries a path that some version has, which may have been retired.
fn World.add_field(edit self) {
  path = if @rng.below(2) == 0 {
    pick_field(edit @rng, @clients[@pick_version()]).field
  } else {
    FieldPath(List.filled_by(1 + @rng.below(2), _ => pick(edit @rng, few_names)).join("."))
  }

  value_type = pick(edit @rng, ValueType.all)
  field = FieldSpec {
    field: path,
    value_type,
    required: @rng.below(3) == 0,
    list: @rng.below(3) == 0,
    choices: if value_type is :choice { ["p", "q"] } else { none },
  }

  default = random_cell(edit @rng, field)
  is_taken =
    @record.any((other, _) => "{other}.".starts_with("{path}.") or path.starts_with("{other}."))
  members = json.encode(field).trim_prefix("\{").trim_suffix("}")
  change = add_field(members + `,"default":` + default.tree().json())
  expect @publish_step(change, :added_field(path, default))
    == if is_taken { "path_taken" } else { none }
}

// The last field stays, since the other steps each need one.
fn World.retire_field(edit self) {
  newest = @clients[@steps.size]
  if fields_of(newest).size == 1 { return }

  field = pick_field(edit @rng, newest)
  default = random_cell(edit @rng, field)
  step = Step.retired(field.field, "~{@steps.size}", default)
  is_too_long = model.first_too_long(@steps, field.field, default) is not none
  expect @publish_step(retire(field.field, default.tree().json()), step)
    == if is_too_long { "invalid_default" } else { none }
}

// Limits a text field, if any is left, and edits it through the versions on each side of that.
fn World.limit_length(edit self) {
  texts = fields_of(@clients[@steps.size]).filter(field => field.value_type is :text)
  if texts.is_empty() { return }

  (field, max_length) = (pick(edit @rng, texts), 1 + @rng.below(3))
  expect @publish_step(limit(field.field, max_length), :limited(field.field, max_length)) is none
  @edit_field(@steps.size - 1, field)
  @edit_field(@steps.size, field)
}

fn World.edit_any_field(edit self, version: Size) {
  field = pick_field(edit @rng, @clients[version])
  @edit_field(version, field)
}

fn World.edit_field(edit self, version: Size, field: FieldSpec) {
  (client, since) = (@clients[version], @steps[version..])
  items = random_items(edit @rng, field, at_least: 0)

  var sent = model.carry_back(@record, since)
  newest_path = model.path_after(since, field.field)
  merged = model.merged(@record[newest_path].items, sent[field.field], items)
  shown = copy sent[field.field].items
  sent[field.field].items = items
  too_long = model.first_too_long(@steps[..version], field.field, sent[field.field], shown)

  reply = put(client, @path, model.to_json(sent))
  if field.required and items.is_empty() {
    expect refusal(reply) == "422 invalid_field {field.field}"
  } else if too_long is some(named) {
    expect refusal(reply) == "422 invalid_field {named}"
  } else if merged is some(now) {
    @record[newest_path].items = now
    expect reply.status() == 200 and model.from_json(reply.json_at("fields")) == sent
    expect model.from_json(@clients[@steps.size].get(@path).json_at("fields"))
      == model.carry_back(@record, [])
    expect model.carry_back(@record, since) == sent
  } else {
    expect refusal(reply) == "409 would_erase {field.field}"
  }
}

// Adds the world's record through one version, at the second try if a text is too long.
fn World.add_record(edit self, version: Size) {
  drawn = random_record(edit @rng, @clients[version])
  too_long = drawn.filter_map((path, cell) => model.first_too_long(@steps[..version], path, cell))
  if not too_long.is_empty() {
    refused = post(@clients[version], model.to_json(drawn))
    expect too_long.any(named => refusal(refused) == "422 invalid_field {named}")
  }

  sent = model.within_limits(drawn, @steps[..version])
  reply = post(@clients[version], model.to_json(sent))
  expect reply.status() == 201 and model.from_json(reply.json_at("fields")) == sent
  @path = path_of(reply)
  @record = model.created(sent, @steps, version)
}

// Tries to delete the record, and adds another if that works.
fn World.delete_record(edit self, version: Size) {
  reply = @clients[version].delete(@path)
  if model.hides_some(@record, @steps[version..]) {
    expect refusal(reply) == "409 would_erase"
    return
  }

  expect reply.status() == 204
  for client in @clients { expect client.get(@path).status() == 404 }
  @add_record(@pick_version())
}

// Returns some JSON values that the field can't have. Any choice that the history may add is among
// them, unless this version has it.
fn wrong_items(field: FieldSpec) -> List<Text> {
  others: List<Text> = match field.value_type {
    :text => ["7", "true"]
    :integer => [`"7"`, "1.5", "9007199254740992", "true"]
    :number => [`"7"`, "1e999", "false"]
    :boolean => [`"true"`, "0"]
    :choice =>
      few_names.map(name => json.quote(name)).filter(it => not samples(field).has(it)) + ["0"]
  }

  others + ["[]", `{"a":null}`]
}

// Spoils a valid record in one way, and returns the field that its refusal has to name.
fn World.spoil(edit self, edit sent: Flat, field: FieldSpec) -> Text {
  (path, was) = (field.field, copy sent[field.field])
  names = path.split('.').list()
  match @rng.below(4) {
    0 => {  // a list for a single value, or the other way around
      sent[path] = Cell { is_list: not was.is_list, items: [pick(edit @rng, samples(field))] }
      return path
    }
    1 if names.size > 1 => {  // a value in place of a group
      group = names[..1 + @rng.below(names.size - 1)].join(".")
      sent.retain((other, _) => not other.starts_with("{group}."))
      sent[group] = Cell { is_list: false, items: ["7"] }
      return group
    }
    2 => {  // a path from another version, or else from none
      other = pick_field(edit @rng, @clients[@pick_version()]).field
      (stray, unknown) = if model.first_unknown(sent, other) is some(part) {
        (copy other, part)
      } else {
        (Text("z"), Text("z"))
      }

      sent[stray] = Cell { is_list: false, items: [] }
      return unknown
    }
    else => {}
  }

  at = if was.is_list { @rng.below(was.items.size + 1) } else { 0 }
  sent[path].items.insert(at, pick(edit @rng, wrong_items(field)))
  if was.is_list { "{path}[{at}]" } else { path }
}

// Sends a record that has one fault, both as an edit and as a new record. Neither may be saved.
fn World.send_bad_record(edit self, version: Size) {
  client = @clients[version]
  var sent = model.within_limits(random_record(edit @rng, client), @steps[..version])
  named = @spoil(edit sent, pick_field(edit @rng, client))
  fields = model.to_json(sent)
  for reply in [put(client, @path, fields), post(client, fields)] {
    expect refusal(reply) == "422 invalid_field {named}"
    expect fixed_reasons.any(reason => reply.text_at("message") == "{named}: {reason}")
  }
}

// None of these has a name or a choice in it, so a message can't give one away.
const fixed_reasons: List<Text> = [
  "must be text",
  "must be true or false",
  "must be one of the choices that your version has",
  "must be an integer from -9007199254740991 to 9007199254740991",
  "must be a number that fits in a double",
  "must be a list",
  "must be an object",
  "isn't a field in your version",
]

fn World.pick_version(edit self) -> Size { @rng.below(@clients.size) }

fn World.check_every_version(edit self) {
  for version, client in @clients {
    seen = client.get(@path)
    expect model.from_json(seen.json_at("fields")) == model.carry_back(@record, @steps[version..])
    expect client.put(@path, seen.body).body == seen.body  // The revision is the same too.

    respelled = model.with_numbers_respelled(edit @rng, model.from_json(seen.json_at("fields")))
    expect put(client, @path, model.to_json(respelled)).body == seen.body
    expect client.get("/records/customer").json_at("records") == "[{seen.body}]"
  }
}

fn World.check_every_limit(self) {
  for version, client in @clients {
    for field in json.decode<List<FieldReply>>(client.get("/shapes").json_at("kinds.customer")) {
      expect field.max_length == model.limit_after(@steps[..version], field.field)
    }
  }
}

test "any history of changes and writes agrees with the model" (seed: u32) {
  set_time_limit(120s)
  with_server(() => {
    _ = publish("2026-01-01", [
      add_kind("customer", [
        `{"field":"a","type":"text","required":true}`,
        `{"field":"b.a","type":"choice","choices":["p","q"]}`,
        `{"field":"b.b","type":"choice","choices":["p","q"],"list":true}`,
        `{"field":"c.a.a","type":"integer"}`,
        `{"field":"d","type":"number"}`,
        `{"field":"c.b","type":"boolean"}`,
      ]),
    ])

    var world = World {
      rng: random.new(seed),
      path: "",
      clients: [join("first")],
      steps: [],
      record: Flat(),
    }

    world.add_record(version: 0)
    for round in 0..12 {
      world.publish_change()
      match world.rng.below(4) {
        0 | 1 => world.add_field()
        2 => world.retire_field()
        else => {}
      }

      if round % 3 == 0 { world.limit_length() }
      world.edit_any_field(version: world.steps.size)
      world.edit_any_field(world.pick_version())
      world.send_bad_record(world.pick_version())
      if round % 2 == 1 { world.delete_record(world.pick_version()) }
      world.check_every_version()
    }

    world.check_every_limit()

    // Each version fills in different defaults, which may block another's delete, though never
    // the newest version's.
    for version in 0..world.clients.size by 3 {
      expect world.clients[world.steps.size].delete(world.path).status() == 204
      world.add_record(version)
      world.check_every_version()
      world.delete_record(world.pick_version())
    }
  })
}
