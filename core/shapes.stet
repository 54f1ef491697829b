// The kinds of object that a heap holds, and where an object's fields are.
//
// A record is a header and then its fields. An array is a header, a length and then its items.
import ./word { Address }

// A kind of object, such as a cons cell. Use it only with the heap that it came from.
pub type Shape { internal id: u32 }

pub Shape is Equal

// Numbers the fields of all the shapes in one series. All of an array's items share one id.
pub type FieldId = Size

// Stands for a root, where a link that isn't in any object needs a FieldId.
pub const root_field: FieldId = 0

pub data Layout { first_field: FieldId, field_ids: Size, is_array: Bool }

pub spec fn Layout.has(self, field: Int) -> Bool {
  @first_field <= field < @first_field + @field_ids
}

// An object's fields are the words in start..end.
pub data Extent { start: Size, end: Size, layout: Layout }

// `at` is the field's position in the heap.
pub fn Extent.field_id(self, at: Size) -> FieldId {
  if @layout.is_array { @layout.first_field } else { @layout.first_field + (at - @start) }
}

// The same for claims, at any position.
pub spec fn Extent.id_at(self, at: Int) -> Int {
  @layout.first_field + if @layout.is_array { 0 } else { at - @start }
}

pub type Shapes {
  pub readonly layouts: List<Layout>,
  names: List<Text>,
  pub readonly field_names: List<Text>,
  // Nothing stops a name from being declared twice.
  shapes_by_name: Map<Text, List<Shape>> = Map(),
  // Each list is in the order of its ids. An array's items have no name.
  fields_by_name: Map<Text, List<FieldId>> = Map(),
}
  claim @field_names.size > root_field
  claim every layout in @layouts { layout.first_field + layout.field_ids <= @field_names.size }
  claim every layout in @layouts { not layout.is_array or layout.field_ids == 1 }
  // No two fields have the same id, so a transition on one doesn't apply to another.
  claim every later, layout in @layouts {
    every earlier in @layouts[..later] {
      earlier.first_field + earlier.field_ids <= layout.first_field
    }
  }

pub fn Shapes.new() -> Shapes { Shapes { layouts: [], names: [], field_names: ["a root"] } }

pub fn Shapes.add_record(edit self, name: Str, fields: [Str]) -> Shape {
  first_field = @field_names.size
  shape = @add(name, fields.map(field => "{name}.{field}"), is_array: false)
  for index, field in fields {
    @fields_by_name.get_or_insert(field, []).push(first_field + index)
  }

  shape
}

pub fn Shapes.add_array(edit self, name: Str) -> Shape {
  @add(name, ["an item of {name}"], is_array: true)
}

fn Shapes.add(edit self, name: Str, take field_names: List<Text>, is_array: Bool) -> Shape {
  proved require not is_array or field_names.size == 1

  shape = Shape { id: u32(@layouts.size) }
  @layouts.push(Layout { first_field: @field_names.size, field_ids: field_names.size, is_array })
  @names.push(name)
  @shapes_by_name.get_or_insert(name, []).push(shape)
  @field_names.append(field_names)
  shape
}

pub fn Shapes.has(self, shape: Shape) -> Bool { shape.id < @layouts.size }

// Whether an object of this shape can have this many fields.
pub spec fn Shapes.fits(self, shape: Shape, size: Int) -> Bool {
  @layouts.get(shape.id) is some(layout) and (layout.is_array or size == layout.field_ids)
}

pub fn Shapes.layout(self, shape: Shape) -> Layout { @layouts[shape.id] }

pub fn Shapes.name(self, shape: Shape) -> Str { @names[shape.id] }

pub fn Shapes.shape_with(self, field: FieldId) -> Shape {
  Shape { id: u32(@layouts.partition_point(layout => layout.first_field <= field) - 1) }
}

// A field's name, without its record's name and the dot.
pub fn Shapes.declared_name(self, record: Shape, field: FieldId) -> Str {
  @field_names[field][@name(record).size + 1..]
}

pub fn Shapes.shapes_named(self, name: Str) -> [Shape] { @shapes_by_name.get(name) else [] }

pub fn Shapes.all_fields_named(self, name: Str) -> [FieldId] { @fields_by_name.get(name) else [] }

pub fn Shapes.fields_named(self, record: Shape, name: Str) -> [FieldId] {
  (fields, layout) = (@all_fields_named(name), @layout(record))
  start = fields.partition_point(field => field < layout.first_field)
  end = fields.partition_point(field => field < layout.first_field + layout.field_ids)
  fields[start..end]
}

pub fn header_for(shape: Shape) -> u64 { word.header(shape.id) }

pub fn shape_in(header: u64) -> Shape { Shape { id: word.shape(header) } }

pub inline fn Shapes.extent(self, words: [u64], address: Address) -> Extent {
  layout = @layout(shape_in(words[address]))
  if layout.is_array {
    Extent { start: address + 2, end: address + 2 + Int(words[address + 1]), layout }
  } else {
    Extent { start: address + 1, end: address + 1 + layout.field_ids, layout }
  }
}
