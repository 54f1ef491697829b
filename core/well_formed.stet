// What the collector takes for granted about a heap, and has to leave true. Only claims use this.
import ./roots { Slot }
import ./shapes { Shapes, shape_in }
import ./word

// The words are whole objects with clear masks, and every link is untaken and leads to a header.
pub fn is_well_formed(words: [u64], roots: [Slot], object_count: Size, shapes: Shapes) -> Bool {
  var links_to_objects = Set<u64>(), values = roots.map(root => root.bits), address: Size = 0
  while address < words.size {
    shape = shape_in(words[address])
    if word.states(words[address]) != 0 or not shapes.has(shape) { return false }

    layout = shapes.layout(shape)
    rest = words[address + 1..]
    does_fit = if layout.is_array {
      rest.first() is some(length) and length < u64(rest.size)
    } else {
      layout.field_ids <= rest.size
    }

    if not does_fit { return false }
    fields = shapes.extent(words, address)
    links_to_objects.add(word.link(address))
    values.extend(words[fields.start..fields.end])
    address = fields.end
  }

  links_to_objects.size == object_count
    and values.all(bits => not word.is_link(bits) or links_to_objects.has(bits))
}
