import livegc { Error, Heap, Paths, Root, Transition }
import ./lists { Lists, box_bytes, cell_at, cell_bytes, head, item_at, tail }

test "a list that's only counted keeps its cells and loses its items" {
  var heap = Heap()
  lists = Lists(edit heap)
  root = heap.add_root(lists.make(edit heap, 5), lists.spine)
  heap.collect()

  expect heap.used_bytes() == 5 * cell_bytes
  expect heap.get(cell_at(heap, root, 4), tail) is :nil
  expect item_at(heap, root, each(0..5)) fails :poisoned("Cons.head")
}

test "a shared list keeps whatever any of its roots may need" {
  var heap = Heap()
  lists = Lists(edit heap)
  list = lists.make(edit heap, 5)
  counter = heap.add_root(list, lists.spine)
  first = heap.add_root(list, lists.first_item)
  fourth = heap.add_root(:link(cell_at(heap, counter, 3)), lists.first_item)
  heap.collect()

  expect heap.used_bytes() == 5 * cell_bytes + 2 * box_bytes
  expect item_at(heap, first, 0) == 0 and item_at(heap, fourth, 0) == 3
  expect heap.is_same(cell_at(heap, counter, 3), cell_at(heap, fourth, 0))
}

test "an object that's reached again in a new state is traced again" {
  var heap = Heap()
  lists = Lists(edit heap)
  (size, items_kept) = each((4, 2), (5, 5))  // Two laps of an odd ring meet every item.
  root = heap.add_root(lists.make(edit heap, size), lists.even_items)
  heap.set(cell_at(heap, root, size - 1), tail, heap.get_root(root))
  heap.collect()

  expect heap.used_bytes() == size * cell_bytes + items_kept * box_bytes
  for index in 0..20 by 2 { expect item_at(heap, root, index) == index % size }
}

test "roots may use more states between them than one mask holds" {
  var heap = Heap(), readers = List<(Int, Root)>()
  lists = Lists(edit heap)
  list = lists.make(edit heap, 40)
  for index in 0..=30 by 2 {
    skip = List.filled_by(index, state => Transition(state, :field(lists.cons, tail), state + 1))
    nth_item = heap.add_automaton(skip + [Transition(index, :field(lists.cons, head), index + 1)])
    readers.push((index, heap.add_root(list, nth_item.paths())))
  }

  heap.collect()
  expect heap.used_bytes() == 31 * cell_bytes + 16 * box_bytes
  for (index, root) in readers { expect item_at(heap, root, index) == index }
}

test "a link that no path takes is poisoned even if its target survives" {
  var heap = Heap()
  lists = Lists(edit heap)
  root = heap.add_root(lists.make(edit heap, 1), lists.spine)
  _ = heap.add_root(heap.get(cell_at(heap, root, 0), head), Paths.everything())
  heap.collect()

  expect heap.used_bytes() == cell_bytes + box_bytes
  expect item_at(heap, root, 0) fails :poisoned("Cons.head")
}

test "a root with no paths loses its link, but not its number" {
  var heap = Heap()
  lists = Lists(edit heap)
  list = heap.add_root(lists.make(edit heap, 3), Paths.nothing())
  number = heap.add_root(:number(7), Paths.nothing())
  heap.collect()

  expect heap.used_bytes() == 0
  expect heap.follow_root(list) fails :poisoned("a root")
  expect heap.get_root(number) is :number(7)
}

test "a state that no transition mentions keeps just the root's own object" {
  var heap = Heap()
  lists = Lists(edit heap)
  automaton = heap.add_automaton([Transition(0, :anything, 2), Transition(2, :anything, 0)])
  root = heap.add_root(lists.make(edit heap, 3), automaton.paths(each(1, 3, 31)))
  heap.collect()

  expect heap.used_bytes() == cell_bytes
  expect cell_at(heap, root, 1) fails :poisoned("Cons.tail")
}

test "the state after an automaton's last isn't the next automaton's first" {
  var heap = Heap()
  lists = Lists(edit heap)
  first = heap.add_automaton([Transition(0, :anything, 1)])
  next = heap.add_automaton([Transition(0, :every_field(lists.cons), 0)])
  root = heap.add_root(lists.make(edit heap, 3), first.paths(2))
  _ = heap.add_root(lists.make(edit heap, 1), next.paths())
  heap.collect()

  expect heap.used_bytes() == 2 * cell_bytes + box_bytes
  expect cell_at(heap, root, 1) fails :poisoned("Cons.tail")
}

test "a state with transitions on no field doesn't borrow another automaton's" {
  var heap = Heap()
  empty = heap.add_record("Nil", [])
  stuck = heap.add_automaton([Transition(1, :every_field(empty), 1)])
  cons = heap.add_record("Cons", ["head", "tail"])
  spine = heap.add_automaton([Transition(0, :field(cons, tail), 0)])
  second = heap.allocate(cons, [:number(2), :nil])
  root = heap.add_root(:link(heap.allocate(cons, [:number(1), :link(second)])), stuck.paths(1))
  _ = heap.add_root(:link(heap.allocate(cons, [:number(3), :nil])), spine.paths())

  report = heap.collect()
  expect report.kept.objects == 2 and report.poisoned_links == 1
  expect cell_at(heap, root, 1) fails :poisoned("Cons.tail")
}

test "a state with transitions on no field still has room in the mask" {
  var heap = Heap()
  empty = heap.add_record("Nil", [])
  stuck = heap.add_automaton([Transition(31, :every_field(empty), 31)])
  object = heap.allocate(empty, [])
  _ = heap.add_root(:link(object), Paths.everything())
  _ = heap.add_root(:link(object), stuck.paths(31))

  expect heap.collect().kept.objects == 1
}

test "a poisoned link can be copied, and still says where it was cut" {
  var heap = Heap()
  lists = Lists(edit heap)
  root = heap.add_root(lists.make(edit heap, 1), lists.spine)
  heap.collect()

  box = heap.allocate(lists.box, [heap.get(cell_at(heap, root, 0), head)])
  holder = heap.add_root(:link(box), Paths.everything())
  heap.collect()
  heap.advance(holder, 0)

  :link(link) = heap.get_root(holder) else panic("poison looks like nil or a number")
  expect link.is_poisoned()
  expect heap.get(link, 0) fails :poisoned("Cons.head")
  expect heap.set(link, 0, :nil) fails :poisoned("Cons.head")
  expect heap.shape_of(link) fails :poisoned("Cons.head")
  expect heap.field_count(link) fails :poisoned("Cons.head")
  expect heap.is_same(link, link) fails :poisoned("Cons.head")
  expect heap.is_same(link, cell_at(heap, root, 0)) fails :poisoned("Cons.head")
  expect heap.is_same(cell_at(heap, root, 0), link) fails :poisoned("Cons.head")
  expect heap.follow(link, 0) fails :poisoned("Cons.head")
  expect heap.advance(holder, 0) fails :poisoned("Cons.head")
}

test "an array's poisoned item says which kind of array it was cut in" {
  var heap = Heap()
  lists = Lists(edit heap)
  array = heap.allocate_filled(heap.add_array("Vector"), 3, lists.make(edit heap, 1))
  root = heap.add_root(:link(array), Paths.object_only())

  expect heap.collect().poisoned_links == 3
  expect heap.follow(cell_at(heap, root, 0), each(0..3)) fails :poisoned("an item of Vector")
}

test "a transition on anything covers a shape that's added after it" {
  var heap = Heap()
  one_step = heap.add_automaton([Transition(0, :anything, 1)])
  lists = Lists(edit heap)
  root = heap.add_root(lists.make(edit heap, 3), one_step.paths())
  heap.collect()

  expect heap.used_bytes() == 2 * cell_bytes + box_bytes
  expect item_at(heap, root, 0) == 0
}

test "releasing memory leaves links valid" {
  var heap = Heap()
  lists = Lists(edit heap)
  root = heap.add_root(lists.make(edit heap, 100), lists.first_item)
  heap.collect()

  first = cell_at(heap, root, 0)
  heap.release_unused_memory()
  expect heap.follow(first, head) is some(box) and heap.get(box, 0) is :number(0)
}

test "a link from before a collection can be neither followed nor stored" {
  var heap = Heap()
  lists = Lists(edit heap)
  stale = heap.allocate(lists.box, [:number(1)])
  root = heap.add_root(lists.make(edit heap, 1), Paths.everything())
  for _ in 0..each(1, 2, 3, 256) { heap.collect() }

  expect heap.get(stale, 0) fails :stale_link
  expect heap.follow(stale, 0) fails :stale_link
  expect heap.shape_of(stale) fails :stale_link
  expect heap.field_count(stale) fails :stale_link
  expect heap.is_same(stale, cell_at(heap, root, 0)) fails :stale_link
  expect heap.is_same(cell_at(heap, root, 0), stale) fails :stale_link
  expect heap.set(stale, 0, :nil) fails :stale_link
  expect heap.set(cell_at(heap, root, 0), head, :link(stale)) fails :stale_link
  expect heap.allocate(lists.cons, [:nil, :link(stale)]) fails :stale_link
  expect heap.allocate_filled(lists.box, 1, :link(stale)) fails :stale_link
  expect heap.add_root(:link(stale), lists.spine) fails :stale_link
  expect heap.set_root(root, :link(stale)) fails :stale_link
}

expect "{Error.poisoned("Cons.head")}"
  == "followed a poisoned link: a collection cut it at Cons.head, as no permitted path took it"
