// A version's kinds and their fields, as they're described to clients and designers.
import json { Json }
import time { Date }
import ./shape { ChoiceName, Field, FieldPath, MaxLength, ValueType }
import ./state { State }

// This isn't a FieldSpec, since no field is declared with a limit.
pub data FieldReply {
  field: FieldPath,
  value_type: ValueType,
  required: Bool,
  list: Bool,
  choices: List<ChoiceName>?,
  max_length: MaxLength?,
}

pub FieldReply is Json { value_type as "type" }

fn describe(field: Field) -> FieldReply {
  FieldReply {
    field: field.path,
    value_type: field.value_type,
    required: field.is_required,
    list: field.is_list,
    choices: if field.value_type is :choice {
      field.choices.map(choice => choice.name)
    } else {
      none
    },
    max_length: field.max_length,
  }
}

// Nothing limits how many kinds there are, so they're sent in pages. The largest takes under 1 MiB.
const max_page_bytes = 4 << 20

pub data KindPage { kinds: Map<Text, List<FieldReply>>, next: Text? = none }

// Describes the kinds that existed on that date, in the order of their names, beginning at `from`.
pub fn describe_kinds(state: State, date: Date, from: Str) -> KindPage {
  var kinds = Map<Text, List<FieldReply>>(), bytes = 0
  for row in state.shapes.all().from(from) {
    (kind, since) = row.key()
    if since > date or kinds.has(kind) { continue }

    shape = state.shape_on(kind, date) else panic("the kind has a row by that date")
    fields = shape.fields.filter_map(field => if field.is_retired { none } else { describe(field) })
    bytes += kind.size + json.encode(fields).size
    if bytes > max_page_bytes { return KindPage { kinds, next: kind } }
    kinds[kind] = fields
  }

  KindPage { kinds }
}
