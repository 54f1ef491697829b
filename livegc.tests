import ./tests/against_model { Twins }

test "the public calls keep a heap well formed" {
  var heap = Heap()
  pair = heap.add_record("Pair", ["left", "right"])
  vector = heap.add_array("Vector")
  object = heap.allocate(pair, [:number(-1), :nil])
  array = heap.allocate_filled(vector, each(0, 3), :link(object))
  heap.set(object, 1, :link(array))
  root = heap.add_root(:link(object), Paths.everything())
  heap.advance(root, 1)
  expect heap.is_well_formed()

  heap.collect()
  expect heap.is_well_formed()
}

// `collect` has a tested claim that says this, but a long generated run switches its claims off.
test "random programs keep a heap well formed" (seed: Int, rounds: [u8; 3]) {
  var twins = Twins(seed)
  for steps in rounds {
    twins.run(steps / 2)
    expect twins.heap.is_well_formed()
    twins.collect()
    expect twins.heap.is_well_formed()
  }
}

test "a link into the middle of an object isn't well formed" {
  var heap = Heap()
  _ = heap.allocate(heap.add_record("Pair", ["left", "right"]), [:number(0), :nil])
  _ = heap.roots.add(word.link(1), Paths.nothing())
  expect not heap.is_well_formed()
}

test "the laws hold of a ring that a collection moves" (a: List<Bool>, b: List<Bool>) {
  var heap = Heap()
  pair = heap.add_record("Pair", ["left", "right"])
  useless = heap.allocate(pair, [:nil, :nil])
  last = heap.allocate(pair, [:link(useless), :nil])
  first = heap.allocate(pair, [:number(1), :link(last)])
  heap.set(last, 1, :link(first))
  root =
    heap.add_root(:link(first), heap.add_automaton([Transition(0, :field(pair, 1), 0)]).paths())

  (path, other) = (a.map(is_right => Int(is_right)), b.map(is_right => Int(is_right)))
  expect does_path_read_the_same(heap, root, path)
  expect does_sharing_stay_the_same(heap, (root, path), (root, other))

  // They would also hold if no path was ever read.
  expect read_in_both(heap, heap, root, [1, 1, 1]) is not none
}

test "equal results share one automaton, and a refused call adds none" {
  var heap = Heap()
  cons = heap.add_record("Cons", ["head", "tail"])
  spine = heap.read_paths("(Cons.tail Cons.tail)*")
  machines = copy heap.automata.machines
  expect machines.map(machine => machine.state_count) == [1, 1, 1]

  expect heap.read_paths("a = Cons.tail a") == spine
  expect heap.either(spine, Paths.object_only()) == spine
  expect heap.after(:anything, spine) == spine and heap.through(:field(cons, 1), spine) == spine
  expect heap.read_paths("?".repeat(32)) fails :too_large
  expect heap.automata.machines == machines
}
