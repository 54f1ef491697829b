import livegc { Heap, Label, Paths, Transition }
import ./lists { Lists, head, tail }

test "either keeps what one or the other needs" {
  var heap = Heap()
  lists = Lists(edit heap)
  spine = heap.add_automaton([Transition(5, :field(lists.cons, tail), 5)]).paths(5)
  paths = heap.either(lists.first_item, spine)
  expect paths == heap.either(lists.spine, lists.first_item)

  _ = heap.add_root(lists.make(edit heap, 1000), paths)
  report = heap.collect()
  expect (report.kept.objects, report.extra.objects) == (1001, 999)
}

test "either gives the ready-made paths where those permit the same" {
  var heap = Heap()
  lists = Lists(edit heap)
  ready_made = each(Paths.nothing(), Paths.object_only(), Paths.everything())
  expect heap.either(ready_made, Paths.nothing()) == ready_made

  round_trip = heap.add_automaton([Transition(0, :anything, 7), Transition(7, :anything, 0)])
  expect heap.either(lists.even_items, round_trip.paths(7)) == Paths.everything()
  expect heap.either(round_trip.paths(3), round_trip.paths(4)) == Paths.object_only()
}

// Follows any number of tails, and the head of every nth cell.
fn every_nth(edit heap: Heap, lists: Lists, n: Int) -> Paths {
  tails = List.filled_by(n, state => Transition(state, :field(lists.cons, tail), (state + 1) % n))
  heap.add_automaton(tails + [Transition(0, :field(lists.cons, head), n)]).paths()
}

test "only the result's smallest automaton has to fit in a mask" {
  var heap = Heap()
  lists = Lists(edit heap)
  (fifth, seventh) = (every_nth(edit heap, lists, 5), every_nth(edit heap, lists, 7))
  expect heap.either(fifth, seventh) fails :too_large
  expect heap.either(fifth, every_nth(edit heap, lists, 30)) == heap.either(fifth, fifth)
  expect heap.either(every_nth(edit heap, lists, 31), lists.spine) succeeds
}

test "after takes a step off the paths that begin with it" {
  var heap = Heap()
  lists = Lists(edit heap)
  even = heap.either(lists.even_items, Paths.nothing())
  odd = heap.after(:field(lists.cons, tail), even)
  expect odd != even and heap.after(:field(lists.cons, tail), odd) == even
  expect heap.after(:field(lists.cons, head), even) == Paths.object_only()
  expect heap.after(:field(lists.box, 0), even) == Paths.nothing()
  expect heap.after(each(Label.anything, :every_field(lists.cons)), even) == odd
  expect heap.after(:anything, each(Paths.nothing(), Paths.object_only())) == Paths.nothing()

  root = heap.add_root(lists.make(edit heap, 3), even)
  heap.advance(root, tail)
  expect heap.either(Paths.nothing(), heap.paths_of(root)) == odd
}

test "through puts a step before some paths" {
  var heap = Heap()
  lists = Lists(edit heap)
  label: Label = :field(lists.cons, head)
  expect heap.through(label, Paths.nothing()) == Paths.object_only()
  expect heap.through(label, Paths.object_only()) == lists.first_item
  expect heap.after(label, heap.through(label, lists.spine)) == lists.spine
  expect heap.through(:anything, Paths.everything()) == Paths.everything()
  expect heap.through(label, every_nth(edit heap, lists, 31)) fails :too_large
}

test "a label without fields takes no step" {
  var heap = Heap()
  label: Label = :every_field(heap.add_record("Unit", []))
  expect heap.through(label, Paths.everything()) == Paths.object_only()
  expect heap.after(label, Paths.everything()) == Paths.nothing()
}

test "through and after refuse the labels that a transition would" {
  var heap = Heap()
  (box, vector) = (heap.add_record("Box", ["value"]), heap.add_array("Vec"))
  paths = each(Paths.nothing(), Paths.everything())
  expect heap.through(:field(box, 1), paths) fails :no_such_field("Box", 1)
  expect heap.after(:field(box, -1), paths) fails :no_such_field("Box", -1)
  expect heap.through(:field(vector, 0), paths) fails :array_item_in_label("Vec")
  expect heap.after(:field(vector, 0), paths) fails :array_item_in_label("Vec")
}

// Follows any field, but at most `limit` in a row that aren't `refill`. That takes `limit` + 1
// states, though it can be in any combination of them.
pub fn refilled_by(edit heap: Heap, refill: Label, limit: Size) -> Paths {
  steps = List.filled_by(limit, state => Transition(state, :anything, state + 1))
  refills = List.filled_by(limit + 1, state => Transition(state, refill, 0))
  heap.add_automaton(steps + refills).paths()
}

test "paths that are already in their one form are never too complex" {
  var heap = Heap()
  label: Label = :field(Lists(edit heap).cons, head)
  (long, short) = (refilled_by(edit heap, label, 31), refilled_by(edit heap, label, 30))
  expect heap.either(short, long) == long
  expect heap.after(label, heap.through(label, short)) == short
  expect heap.covers(long, short) == :covered
  expect heap.covers(short, long) == :missed("Cons.tail ".repeat(30) + "Cons.tail")
}
