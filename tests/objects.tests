import livegc { Heap, Number }

test "a record's fields read back what was stored" (first: Number, second: Number) {
  var heap = Heap()
  pair = heap.add_record("Pair", ["left", "right"])
  inner = heap.allocate(pair, [:number(first), :nil])
  outer = heap.allocate(pair, [:nil, :link(inner)])
  heap.set(outer, 0, :number(second))

  expect heap.get(inner, 0) is :number(a) and a == first
  expect heap.get(outer, 0) is :number(b) and b == second
  expect heap.get(inner, 1) is :nil
  expect heap.follow(outer, 1) is some(found) and heap.is_same(found, inner)
  expect heap.follow(inner, each(0, 1)) is none
  expect not heap.is_same(inner, outer)
  expect heap.used_bytes() == 48
}

test "an array has the length that it was made with" {
  var heap = Heap()
  unit = heap.add_record("Unit", [])
  vector = heap.add_array("Vector")
  size = each(0, 1, 100)
  array = heap.allocate_filled(vector, size, :number(7))
  after = heap.allocate(unit, [])

  expect heap.field_count(array) == size and heap.shape_of(array) == vector
  expect heap.field_count(after) == 0 and heap.shape_of(after) == unit
  for index in 0..size { expect heap.get(array, index) is :number(7) }
}

test "a field outside the object can't be read or written" {
  var heap = Heap()
  shape = if each(true, false) { heap.add_array("Box") } else { heap.add_record("Box", ["item"]) }
  object = heap.allocate(shape, [:nil])
  _ = heap.allocate(shape, [:nil])
  index = each(-1, 1, Int.min_value(), Int.max_value())

  expect heap.get(object, index) fails :no_such_field("Box", _)
  expect heap.set(object, index, :nil) fails :no_such_field("Box", _)
}

test "a record has to be given all of its fields" {
  var heap = Heap()
  pair = heap.add_record("Pair", ["left", "right"])
  expect heap.allocate(pair, [:nil]) fails :wrong_field_count("Pair", 2, 1)
  expect heap.allocate_filled(pair, 3, :nil) fails :wrong_field_count("Pair", 2, 3)
  expect heap.used_bytes() == 0
}
