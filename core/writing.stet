// Writes paths as the text that reading.stet reads.
import ./reading { name_bytes }
import ./shapes { FieldId, Shape, Shapes }

// A field that's none stands for any.
pub fn step_text(field: FieldId?, known: Shapes) -> Text {
  id = field else return "?"
  shape = known.shape_with(id)
  if known.layout(shape).is_array { return every_field_text(shape, known) }
  "{quoted(known.name(shape))}.{quoted(known.declared_name(shape, id))}"
}

fn every_field_text(shape: Shape, known: Shapes) -> Text { "{quoted(known.name(shape))}.?" }

fn quoted(name: Str) -> Text {
  if not name.is_empty() and name.bytes.all(byte => name_bytes.has(byte)) { return name }
  `"` + name.replace(`"`, `""`) + `"`
}
