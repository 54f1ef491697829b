import livegc { Heap, Paths, Transition }

test "a root's value and its paths are set separately" {
  var heap = Heap()
  root = heap.add_root(:number(1), Paths.everything())
  heap.set_root(root, :number(2))
  expect heap.paths_of(root) == Paths.everything()

  heap.set_paths(root, Paths.nothing())
  expect heap.get_root(root) is :number(2) and heap.paths_of(root) == Paths.nothing()
}

test "a removed root isn't mistaken for the one that takes its slot" {
  var heap = Heap()
  removed = heap.add_root(:number(1), Paths.everything())
  heap.remove_root(removed)
  for _ in 0..each(0, 1, 2, 255) { heap.remove_root(heap.add_root(:nil, Paths.everything())) }
  added = heap.add_root(:number(2), Paths.everything())

  expect heap.get_root(removed) fails :removed_root
  expect heap.set_root(removed, :nil) fails :removed_root
  expect heap.set_paths(removed, Paths.nothing()) fails :removed_root
  expect heap.advance(removed, 0) fails :removed_root
  expect heap.remove_root(removed) fails :removed_root
  expect heap.get_root(added) is :number(2)
}

test "a root advances along its paths, in every state that a field leads to" {
  var heap = Heap()
  pair = heap.add_record("Pair", ["left", "right"])
  inner = heap.allocate(pair, [:number(10), :number(11)])
  outer = heap.allocate(pair, [:link(inner), :link(inner)])

  // This permits left.left and left.right, by way of two different states.
  automaton = heap.add_automaton([
    Transition(0, :field(pair, 0), 1),
    Transition(0, :field(pair, 0), 2),
    Transition(1, :field(pair, 0), 3),
    Transition(2, :field(pair, 1), 3),
  ])

  root = heap.add_root(:link(outer), automaton.paths())
  expect heap.advance(root, 1) fails :not_permitted("Pair.right")
  expect heap.advance(root, 2) fails :no_such_field("Pair", 2)

  last = each(0, 1)
  heap.advance(root, 0)
  heap.advance(root, last)
  expect heap.get_root(root) is :number(found) and found == 10 + last
  expect heap.advance(root, 0) fails :not_an_object
}
