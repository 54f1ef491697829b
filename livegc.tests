test "the public calls keep a heap well formed" {
  var heap = Heap()
  pair = heap.add_record("Pair", ["left", "right"])
  vector = heap.add_array("Vector")
  object = heap.allocate(pair, [:number(-1), :nil])
  array = heap.allocate_filled(vector, each(0, 3), :link(object))
  heap.set(object, 1, :link(array))
  root = heap.add_root(:link(object), Paths.everything())
  heap.advance(root, 1)
  expect heap.is_well_formed()

  heap.collect()
  expect heap.is_well_formed()
}

test "a link into the middle of an object isn't well formed" {
  var heap = Heap()
  _ = heap.allocate(heap.add_record("Pair", ["left", "right"]), [:number(0), :nil])
  _ = heap.roots.add(word.link(1), Paths.nothing())
  expect not heap.is_well_formed()
}
