import livegc { Coverage, Heap, Paths, Transition }
import ./lists { Lists, head }
import ./reading { sample_heap }

fn covers(wide: Str, narrow: Str) -> Coverage {
  var heap = sample_heap().0
  (a, b) = (heap.read_paths(wide), heap.read_paths(narrow))
  heap.covers(a, b)
}

test covers {
  "Cons.tail* Cons.head", "Cons.tail* | Cons.head" => :covered
  "Cons.tail* | Cons.head", "Cons.tail* Cons.head" => :missed("Cons.tail Cons.head")
  "nothing", "()"                                  => :missed("()")
  "nothing", "nothing"                             => :covered
  "()", "Vec.?*"                                   => :missed("Vec.?")
  "?", "Cons.? | Box.? | Vec.?"                    => :covered
  "Cons.? | Box.? | Vec.?", "?"                    => :missed("?")
  "Cons.head", "?"                                 => :missed("Cons.tail")
  "Cons.? Box.? | Vec.?", "?"                      => :missed("Box.value")
}

test "a missed path is given even if its names are odd or ambiguous" {
  var heap = Heap()
  twin = heap.add_record("::", [`"`, `"`])
  paths = heap.through(:field(twin, 1), Paths.object_only())
  expect heap.covers(Paths.object_only(), paths) == :missed(`"::".""""`)
}

// Any steps through cells, a head, `gap` more steps and a box's value. The smallest deterministic
// automaton for that has over 2 to the power of `gap` + 1 states.
pub fn box_after_head(edit heap: Heap, lists: Lists, gap: Size) -> Paths {
  var transitions = List.filled_by(gap, at => Transition(at + 1, :every_field(lists.cons), at + 2))
  transitions.extend([
    Transition(0, :every_field(lists.cons), 0),
    Transition(0, :field(lists.cons, head), 1),
    Transition(gap + 1, :field(lists.box, 0), gap + 2),
  ])

  heap.add_automaton(transitions).paths()
}

test "covers has no limit of 32 states" {
  var (heap, lists) = sample_heap()
  (near, far) = (box_after_head(edit heap, lists, 7), box_after_head(edit heap, lists, 8))
  heads = heap.read_paths("Cons.?* {"Cons.head ".repeat(9)} Cons.?")
  expect heap.either(far, far) fails :too_large
  expect heap.covers(far, heads) == :covered
  expect heap.covers(far, near) == :missed("Cons.head ".repeat(8) + "Box.value")
  expect heap.covers(Paths.everything(), box_after_head(edit heap, lists, 29)) == :covered
}
