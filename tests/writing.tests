import livegc { Heap, Paths, Transition }
import ./combining { refilled_by }
import ./covering { box_after_head }
import ./lists { Lists, head, tail }
import ./reading { expect_even_items_kept, sample_heap }

fn rewritten(text: Str) -> Text {
  var heap = sample_heap().0
  _ = (heap.add_record("::", ["the rest", `"`, ""]), heap.add_record("Twin", ["y", "x", "x"]))
  paths = heap.read_paths(text)
  written = heap.write_paths(paths)
  expect heap.read_paths(written) == paths
  expect heap.read_paths(heap.write_paths_briefly(paths)) == paths
  written
}

test rewritten {
  "nothing"                               => "nothing"
  "tail*"                                 => "s0 = Cons.tail s0"
  "Unit.?"                                => "()"
  "?* Cons.head"                          => "s0 = ? s0"
  "(Cons.tail Cons.tail)* Cons.head"      => "s0 = Cons.head | Cons.tail s2; s2 = Cons.tail s0"
  "Vec.? | Box.? | Cons.tail | Cons.head" => "s0 = Cons.? | Box.value | Vec.?"
  `"::"."the rest"*`                      => `s0 = "::"."the rest" s0`
  `"::"."""" "::".""`                     => `s0 = "::"."""" s1; s1 = "::".""`
  "Twin.?"                                => "s0 = Twin.?"
  "Twin.? ? | Twin.y ? ?"                 => "s0 = Twin.? s2 | Twin.y s1; s1 = ? s2; s2 = ?"
}

fn briefly(text: Str) -> Text {
  var heap = sample_heap().0
  _ = (heap.add_record("::", ["the rest", "nothing"]), heap.add_record("Twin", ["y", "x", "x"]))
  _ = heap.add_record("Odd", ["s0", "s1"])
  paths = heap.read_paths(text)
  written = heap.write_paths_briefly(paths)
  expect heap.read_paths(written) == paths
  written
}

test briefly {
  "Cons.tail*"                     => "s0 = tail s0"
  "Cons.tail* Cons.head Box.value" => "s0 = head s1 | tail s0; s1 = value"
  "Cons.? Box.value"               => "s0 = Cons.? s1; s1 = value"
  "Vec.? | Twin.y"                 => "s0 = Vec.? | y"
  "Twin.?"                         => "s0 = Twin.?"
  `"::"."the rest"*`               => `s0 = "the rest" s0`
  `"::".nothing`                   => "s0 = nothing"
}

test "a field's name gets quotes just where it would read back as a rule" {
  expect briefly("Odd.s0") == `s0 = "s0"`
  expect briefly("Odd.s0*") == "s0 = s0 s0"
  expect briefly("Odd.s1") == "s0 = s1"
  expect briefly("Odd.s1 Odd.s1") == `s0 = s1 s1; s1 = "s1"`
  expect briefly("Cons.head Box.value | Odd.s1") == `s0 = head s1 | "s1"; s1 = value`
}

test "the ready-made paths are written the same briefly" {
  heap = sample_heap().0
  expect heap.write_paths_briefly(Paths.everything()) == "s0 = ? s0"
  expect heap.write_paths_briefly(Paths.object_only()) == "()"
  expect heap.write_paths_briefly(Paths.nothing()) == "nothing"
}

test "a field keeps its record's name once another field has its own" {
  var heap = sample_heap().0
  paths = heap.read_paths("head value")
  _ = heap.add_record("Ref", ["value"])
  expect heap.write_paths_briefly(paths) == "s0 = head s1; s1 = Box.value"
}

test "a missed path is written in full" {
  var heap = sample_heap().0
  (wide, narrow) = (heap.read_paths("tail*"), heap.read_paths("tail* head"))
  expect heap.covers(wide, narrow) == :missed("Cons.head")
}

test "writing briefly is refused for an ambiguous shape, even if it would leave the name off" {
  var heap = sample_heap().0
  paths = heap.read_paths("value")
  _ = heap.add_record("Box", ["other"])
  expect heap.write_paths(paths) fails :ambiguous_name("Box")
  expect heap.write_paths_briefly(paths) fails :ambiguous_name("Box")
}

test "written paths can be read by a heap that declared its shapes in another order" {
  var (heap, lists) = sample_heap()
  var other = Heap()
  (box, cons) = (other.add_record("Box", ["value"]), other.add_record("Cons", ["head", "tail"]))
  paths = other.read_paths(heap.write_paths(lists.even_items))
  expect_even_items_kept(edit other, Lists { ..lists, box, cons }, paths)
}

test "32 tangled states are written briefly" {
  var (heap, lists) = sample_heap()
  var transitions = List<Transition>()
  for state in 0..32 {
    transitions.push(Transition(state, :field(lists.cons, head), 2 * state % 32))
    transitions.push(Transition(state, :field(lists.cons, tail), (2 * state + 1) % 32))
    if state >= 16 { transitions.push(Transition(state, :field(lists.box, 0), 0)) }
  }

  paths = heap.add_automaton(transitions).paths()
  text = heap.write_paths(paths)
  back = heap.read_paths(text)
  expect text.size < 10_000
  expect heap.covers(back, paths) == :covered and heap.covers(paths, back) == :covered
}

test "what's written is never too complex to read" {
  var (heap, lists) = sample_heap()
  paths = refilled_by(edit heap, :field(lists.cons, head), 31)
  expect heap.read_paths(heap.write_paths(paths)) == paths
  expect heap.read_paths(heap.write_paths_briefly(paths)) == paths
}

test "writing is refused if the smallest automaton is too large" {
  var (heap, lists) = sample_heap()
  paths = List.filled_by(26, gap => box_after_head(edit heap, lists, gap))
  expect heap.write_paths(paths[3]) succeeds
  expect heap.write_paths(paths[4]) fails :too_large
  expect heap.write_paths(paths[25]) fails :too_complex
  expect heap.write_paths_briefly(paths[3]) succeeds
  expect heap.write_paths_briefly(paths[4]) fails :too_large
  expect heap.write_paths_briefly(paths[25]) fails :too_complex
}

test "paths whose shape's name has become ambiguous still work, but can't be written" {
  var (heap, lists) = sample_heap()
  (value, any_field) = (heap.read_paths("Box.value"), heap.read_paths("Box.value | ?"))
  _ = heap.add_record("Box", ["value"])
  expect heap.write_paths(value) fails :ambiguous_name("Box")
  expect heap.write_paths(any_field) == "s0 = ?"

  inner = heap.allocate(lists.box, [:nil])
  _ = heap.add_root(:link(heap.allocate(lists.box, [:link(inner)])), value)
  expect heap.collect().kept.objects == 2
}

test "fields that share a name can't be written apart from the rest of their record" {
  var heap = Heap()
  twin = heap.add_record("Twin", ["y", "x", "x"])

  // State 1 permits less than state 2.
  targets = each<List<Int?>>([none, 1, none], [none, 1, 1], [1, 1, 2], [2, 2, 1], [1, 2, 2])
  var transitions: List<Transition> = [Transition(2, :anything, 1)]
  for index, target in targets {
    if target is some(to) { transitions.push(Transition(0, :field(twin, index), to)) }
  }

  paths = heap.add_automaton(transitions).paths()
  expect heap.write_paths(paths) fails :ambiguous_name("Twin.x")
  expect heap.write_paths_briefly(paths) fails :ambiguous_name("Twin.x")
}
