import livegc { Amount, Heap, Paths }
import ./lists { Lists, cell_at, head }

test "the report tells useless objects from unreachable ones" {
  var heap = Heap()
  lists = Lists(edit heap)
  _ = lists.make(edit heap, 1)
  _ = heap.add_root(lists.make(edit heap, 3), lists.spine)

  expect "{heap.collect()}"
    == "kept 3 objects (72 bytes), freed 5 objects (88 bytes), "
      + "which is 3 objects (48 bytes) more than plain tracing, and poisoned 3 links"
}

test "a useless object counts once, however many links lead to it" {
  var heap = Heap()
  lists = Lists(edit heap)
  root = heap.add_root(lists.make(edit heap, 2), lists.spine)
  shared = heap.allocate(lists.cons, [:nil, heap.get_root(root)])
  for object in [shared, cell_at(heap, root, 0), cell_at(heap, root, 1)] {
    heap.set(object, head, :link(shared))
  }

  report = heap.collect()
  expect report.extra == Amount { objects: 1, bytes: 24 } and report.poisoned_links == 2
}

test "roots that may read everything free nothing extra" {
  var heap = Heap()
  lists = Lists(edit heap)
  _ = heap.add_root(lists.make(edit heap, 3), Paths.everything())
  _ = lists.make(edit heap, 2)

  report = heap.collect()
  expect report.kept.objects == 6 and report.freed.objects == 4
  expect report.extra.objects == 0 and report.poisoned_links == 0
}

test "a second collection finds nothing more to do" {
  var heap = Heap()
  lists = Lists(edit heap)
  _ = heap.add_root(lists.make(edit heap, each(0, 5)), lists.even_items)

  first = heap.collect()
  second = heap.collect()
  expect second.kept == first.kept and second.poisoned_links == 0
  expect second.freed == Amount { objects: 0, bytes: 0 } and second.extra == second.freed
}
