// The changes that the scenes publish, as JSON. Unless they name a kind, they're to `customer`.

pub fn add_kind(kind: Str, fields: [Text]) -> Text {
  `{"op":"add_kind","kind":"` + kind + `","fields":[` + fields.join(",") + "]}"
}

pub fn add_field(members: Str) -> Text { `{"op":"add_field","kind":"customer",` + members + "}" }

// `members` are those after `field`, each with a comma before it.
fn change_to(kind: Str, field: Str, op: Str, members: Str) -> Text {
  `{"op":"` + op + `","kind":"` + kind + `","field":"` + field + `"` + members + "}"
}

pub fn rename(field: Str, to: Str, kind: Str = "customer") -> Text {
  change_to(kind, field, "rename", `,"to":"` + to + `"`)
}

pub fn nest(field: Str, under: Str) -> Text {
  change_to("customer", field, "nest", `,"under":"` + under + `"`)
}

pub fn make_list(field: Str) -> Text { change_to("customer", field, "make_list", "") }

pub fn add_choice(field: Str, choice: Str, stand_in: Str, kind: Str = "customer") -> Text {
  change_to(kind, field, "add_choice", `,"choice":"` + choice + `","stand_in":"` + stand_in + `"`)
}

pub fn retire(field: Str, default: Str? = none) -> Text {
  members = if default is some(value) { `,"default":` + value } else { "" }
  change_to("customer", field, "retire_field", members)
}

pub fn limit(field: Str, max_length: Int) -> Text {
  change_to("customer", field, "limit_length", `,"max_length":` + "{max_length}")
}

pub const add_customer = add_kind("customer", [
  `{"field":"name","type":"text","required":true}`,
  `{"field":"city","type":"text"}`,
  `{"field":"email","type":"text"}`,
])

pub const add_order = add_kind("order", [`{"field":"total","type":"integer"}`])

pub const add_person = add_kind("person", [
  `{"field":"first","type":"text"}`,
  `{"field":"last","type":"text"}`,
  `{"field":"visits","type":"integer"}`,
  `{"field":"scores","type":"integer","list":true}`,
])

pub const rename_name = rename("name", to: "full_name")
pub const nest_city = nest("city", under: "address")
pub const add_phone = add_field(`"field":"contact.phone","type":"text"`)

pub const add_plan = add_field(
  `"field":"plan","type":"choice","required":true,"choices":["basic","pro"],"default":"basic"`
)
