// The changes that designers publish, and what each does to a shape.
import json { Json }
import ./shape { Field, FieldPath, Name, Shape, ValueType, max_fields, overlap }

pub type Change = add_kind(AddKind)
pub Change is Json { tag = :member("op") }

pub data AddKind { kind: Name, fields: List<FieldSpec> }

// A field as designers declare it, and as it's described to callers.
pub data FieldSpec { field: FieldPath, value_type: ValueType, required: Bool = false }
pub FieldSpec is Json { value_type as "type" }

pub table Refusal | message: Literal {
  kind_exists     | "that kind already exists"
  too_many_fields | "a kind can have at most 200 fields"
  path_taken      | "another field or group already has that place"
}

pub fn Change.kind(self) -> Str {
  match self {
    :add_kind(add) => add.kind
  }
}

// Returns the shape that the change's kind has afterward. `before` is none for a new kind.
pub fn Change.applied_to(self, take before: Shape?) -> Shape {
  match self {
    :add_kind(add) => if before is none { new_shape(add.fields) } else { fail Refusal.kind_exists }
  }
}

fn new_shape(specs: [FieldSpec]) -> Shape {
  if specs.size > max_fields { fail Refusal.too_many_fields }

  var fields = List<Field>()
  for declared in specs {
    if fields.any(field => overlap(field.path, declared.field)) { fail Refusal.path_taken }
    fields.push(declared.to_field())
  }

  Shape { fields }
}

fn FieldSpec.to_field(self) -> Field {
  Field { path: @field, value_type: @value_type, is_required: @required }
}

pub fn describe(field: Field) -> FieldSpec {
  FieldSpec { field: field.path, value_type: field.value_type, required: field.is_required }
}
