import random
import ./model { respelled }
import ./shape { ValueType }

fn optional(path: Str, value_type: ValueType) -> Field {
  Field { path, value_type, is_required: false, is_list: false, choices: [] }
}

// Returns what `sent` reads back as, or else the field that's refused and why.
fn echo(fields: [Field], sent: Str) -> Text {
  shape = Shape { fields }
  tree = json.parse(sent).tree()
  contents = decode(shape, shape.defaults(), seen: [], tree) catch e {
    return match e {
      Invalid(invalid) => invalid.to_error().public_message()
      error.Error(other) => other.public_message()
    }
  }

  encode(shape, contents).json()
}

fn echo_value(value_type: ValueType, sent: Str) -> Text {
  echo([optional("x", value_type)], `{"x":` + sent + "}")
}

test "a value has to have its field's type" {
  expect echo_value(:text, `"é\n"`) == `{"x":"é\n"}`
  expect echo_value(:text, `""`) == `{"x":""}`
  expect echo_value(:text, "1") == "x: must be text"
  expect echo_value(:text, `["a"]`) == "x: must be text"
  expect echo_value(:boolean, "false") == `{"x":false}`
  expect echo_value(:boolean, "0") == "x: must be true or false"
}

const not_an_integer = "x: must be an integer from -9007199254740991 to 9007199254740991"

test "a number is one that any client can write back" {
  expect echo_value(:integer, "-9007199254740991") == `{"x":-9007199254740991}`
  expect echo_value(:integer, each("9007199254740992", "-9007199254740992", "1.5", `"1"`))
    == not_an_integer
  expect echo_value(:number, each("1.50", "15e-1")) == `{"x":1.5}`
  expect echo_value(:number, "-0.0") == `{"x":0}`
  expect echo_value(:number, each("1e999", `"1"`, `"NaN"`, `"9007199254740993"`))
    == "x: must be a number that fits in a double"
}

test "an integer is read by its exact value, however it's written" (drawn: Int, seed: u32) {
  var rng = random.new(seed)
  for integer in [drawn, drawn % (1 << 53), (1 << 53) - 1, 1 - (1 << 53), 1 << 53, -(1 << 53)] {
    sent = respelled(edit rng, "{integer}")
    expect echo_value(:integer, sent)
      == if -(1 << 53) < integer < 1 << 53 { `{"x":` + "{integer}}" } else { not_an_integer }

    expect echo_value(:integer, json.quote(sent)) == not_an_integer

    // A double would round many of these to a whole number.
    for fraction in ["0".repeat(rng.below(30)) + "1", "9".repeat(1 + rng.below(30))] {
      expect echo_value(:integer, respelled(edit rng, "{integer}.{fraction}")) == not_an_integer
    }
  }
}

test "an integer's exponent and digits can be of any length" {
  // The last two would be 0 if they wrapped around.
  huge = each("9".repeat(1_000), "4294967296", "18446744073709551616")
  expect echo_value(:integer, each("0e{huge}", "-0.0e-{huge}")) == `{"x":0}`
  expect echo_value(:integer, each("7e{huge}", "7e-{huge}")) == not_an_integer

  zeros = "0".repeat(1_000)
  expect echo_value(:integer, each("7.{zeros}", "7{zeros}e-1000", "0.{zeros}7e1001", "7e{zeros}"))
    == `{"x":7}`
  expect echo_value(:integer, each("7{zeros}", "7.{zeros}1")) == not_an_integer
}

test "a number reads back as the same value" (number: F64) {
  if not number.is_finite() { return }  // JSON has no such numbers.
  fields = [optional("x", :number)]
  shown = echo_value(:number, json.encode(number))
  expect json.parse(shown).at("x").float() == number and echo(fields, shown) == shown
}

test "a default's number is shown as its field would show it" (drawn: Int, number: F64, seed: u32) {
  var rng = random.new(seed)
  integer = respelled(edit rng, "{drawn % (1 << 53)}")
  var cases: List<(ValueType, Text)> = [
    (:integer, integer),
    (:number, integer),
    (:number, respelled(edit rng, "{drawn}")),
  ]

  if number.is_finite() { cases.push((:number, json.encode(number))) }
  for (value_type, sent) in cases {
    shown = with_plain_numbers(json.parse(sent).tree()).json()
    expect echo_value(value_type, sent) == `{"x":` + shown + "}"
  }
}

test "groups are nested objects" {
  fields = [optional("a.b.c", :text), optional("d", :text), optional("a.0", :text)]
  full = `{"a":{"b":{"c":"1"},"0":"3"},"d":"2"}`
  expect echo(fields, full) == full
  expect echo(fields, each("\{}", `{"a":null}`, `{"a":{"b":{}}}`))
    == `{"a":{"b":{"c":null},"0":null},"d":null}`
  expect echo(fields, `{"a":{"b":"1"}}`) == "a.b: must be an object"
  expect echo(fields, `{"a":{"x":null}}`) == "a.x: isn't a field in your version"
  expect echo(fields, `{"":{"d":"2"}}`) == "isn't a field in your version"
  expect echo(fields, `{"a.0":"3"}`) == "a.0: has a dot in its name: send a nested object"
  expect echo(fields, "[]") == "fields: must be an object"
}

test "a group isn't mixed up with one whose name begins the same way" {
  fields = ["a.b.c", "ab.c", "a.bc", "a.b.d"].map(path => optional(path, :integer))
  full = `{"a":{"b":{"c":1,"d":4},"bc":3},"ab":{"c":2}}`
  expect echo(fields, full) == full
}

test "a required field can't be unset" {
  fields = [Field { ..optional("a.b", :text), is_required: true }]
  expect echo(fields, each("\{}", `{"a":null}`, `{"a":{"b":null}}`)) == "a.b: is required"
}

test "a list's items are checked, and a required list needs one" {
  tags = Field { ..optional("tags", :text), is_list: true }
  expect echo([tags], `{"tags":["b","a","b"]}`) == `{"tags":["b","a","b"]}`
  expect echo([tags], each("\{}", `{"tags":null}`, `{"tags":[]}`)) == `{"tags":[]}`
  expect echo([tags], `{"tags":"a"}`) == "tags: must be a list"
  expect echo([tags], `{"tags":["a",null]}`) == "tags[1]: must be text"
  expect echo([Field { ..tags, is_required: true }], `{"tags":[]}`) == "tags: is required"
}

test "reading stops at the first value that's over the limit" {
  fields = ["a", "b"].map(path => Field { ..optional(path, :integer), is_list: true })
  full = `{"a":[` + List.filled(2_000, "0").join(",")
  expect echo(fields, full + `],"b":[]}`) == full + `],"b":[]}`
  expect echo(fields, full + each(`,"bad"]}`, `],"b":[0],"bad":0}`))
    == "a record can hold at most 2000 values"
}

test "a field that's sent as its default doesn't count toward the limit" {
  items = Field { ..optional("a", :integer), is_list: true }
  fields = [items, Field { ..items, path: "b", defaults: Defaults { when_added: [:integer(7)] } }]
  full = `{"a":[` + List.filled(2_000, "0").join(",") + `],"b":`
  expect echo(fields, full + "[7.0]}") == full + "[7]}"
  expect echo(fields, full + each("[8]", "[7,7]") + `,"bad":0}`)
    == "a record can hold at most 2000 values"
}

test "a limit counts code points, and not bytes, escapes or what looks like one letter" {
  fields = [Field { ..optional("a.b", :text), max_length: 2 }]
  (sent, shown) = each(
    ("x", "x"),
    (" ", " "),
    ("é", "é"),
    ("😀", "😀"),
    (`\ud83d\ude00`, "😀"),
    (`\u0301`, "\u{301}"),  // an accent, which joins the one before it
    (`\u0000`, `\u0000`),
  )

  expect echo(fields, `{"a":{"b":"` + sent.repeat(2) + `"}}`)
    == `{"a":{"b":"` + shown.repeat(2) + `"}}`
  expect echo(fields, `{"a":{"b":"` + sent.repeat(3) + `"}}`) == "a.b: must be at most 2 characters"
}

test "a list's limit is for each item" {
  fields = [Field { ..optional("tags", :text), is_list: true, max_length: 2 }]
  expect echo(fields, `{"tags":["ab","","cd"]}`) == `{"tags":["ab","","cd"]}`
  expect echo(fields, `{"tags":["ab","cde","fgh"]}`) == "tags[1]: must be at most 2 characters"
}

// Returns every list of up to three texts, of which two are over a limit of 2.
fn short_lists() -> List<List<Text>> {
  var lists: List<List<Text>> = [[]]
  for at in 0..13 {
    for text in ["ok", "long", "other"] { lists.push(lists[at] + [Text(text)]) }
  }

  lists
}

test "whatever a list was shown as and is sent as, the item that's refused is the model's" {
  field = Field { ..optional("tags", :text), is_list: true, max_length: 2 }
  for seen in short_lists() {
    for sent in short_lists() {
      cell = model.Cell { is_list: true, items: sent.map(text => json.quote(text)) }
      shown = seen.map(text => json.quote(text))
      var refused: Text? = none
      _ = decode_field(
        field,
        seen.map(text => Value.text(text)),
        cell.tree(),
      ) catch Invalid(invalid) {
        refused = error.field_of(invalid.to_error())
      }

      expect refused == model.first_too_long([:limited("tags", 2)], "tags", cell, shown)
    }
  }
}

test "a text that's over its limit is named, even if it makes the record too large" {
  fields = [Field { ..optional("x", :text), max_length: 100_000 }]
  expect echo(fields, `{"x":"` + "😀".repeat(100_001) + `"}`)
    == "x: must be at most 100000 characters"
  expect echo(fields, `{"x":"` + "😀".repeat(100_000) + `"}`)
    == "a record can hold at most 262144 bytes of text"
}
