import livegc { Heap, Label, Paths, State, Transition }
import random

test "an automaton has states up to the highest that it mentions" {
  var heap = Heap()
  expect heap.add_automaton([]).state_count == 1
  expect heap.add_automaton([Transition(2, :anything, 0)]).state_count == 3
  expect heap.add_automaton([Transition(0, :anything, 31)]).state_count == 32
}

test "a state that doesn't fit in a mask is refused" {
  var heap = Heap()
  state = each(-1, 32, Int.max_value())
  expect heap.add_automaton([Transition(state, :anything, 0)]) fails :state_out_of_range(_)
  expect heap.add_automaton([Transition(0, :anything, state)]) fails :state_out_of_range(_)
}

test "a label can only single out a field that a record has" {
  var heap = Heap()
  pair = heap.add_record("Pair", ["left", "right"])
  vector = heap.add_array("Vector")

  outside = Transition(0, :field(pair, each(-1, 2)), 0)
  expect heap.add_automaton([outside]) fails :no_such_field("Pair", _)

  item = Transition(0, :field(vector, 0), 0)
  expect heap.add_automaton([item]) fails :array_item_in_label("Vector")
}

test "adding an automaton again gives the same one" {
  var heap = Heap()
  cons = heap.add_record("Cons", ["head", "tail"])
  spine = heap.add_automaton([Transition(0, :field(cons, 1), 0)]).paths()

  expect heap.add_automaton([Transition(0, :field(cons, 0), 0)]).paths() != spine
  expect heap.add_automaton([Transition(0, :field(cons, 1), 0)]).paths() == spine
  expect heap.add_automaton([Transition(0, :anything, 0)]).paths() == Paths.everything()
}

test "the same transitions in another order give the same automaton" {
  var heap = Heap()
  cons = heap.add_record("Cons", ["head", "tail"])
  (head, tail) = (Transition(0, :field(cons, 0), 1), Transition(0, :field(cons, 1), 0))
  first = heap.add_automaton([head, tail]).paths()

  expect heap.add_automaton([tail, head]).paths() == first
  expect heap.add_automaton([head, tail, head]).paths() == first
}

// A state, one of a few labels, and another state.
type Step = (State, u8, State)

test "neither order nor repeats make an automaton a new one" (steps: List<Step>, seed: Int) {
  var heap = Heap(), rng = random.new(seed)
  pair = heap.add_record("Pair", ["left", "right"])
  vector = heap.add_array("Vector")
  labels: [Label] = [
    :anything,
    :field(pair, 0),
    :field(pair, 1),
    :every_field(pair),
    :every_field(vector),
  ]
  transitions = steps.map(((from, label, to)) => Transition(from, labels[label % labels.size], to))
  var again = transitions + transitions.filter(_ => rng.chance(0.3))
  rng.shuffle(edit again)

  expect heap.add_automaton(again).paths() == heap.add_automaton(transitions).paths()
}
