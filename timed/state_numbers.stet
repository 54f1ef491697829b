// A call on automata ends in some seconds, however their states are numbered.
import livegc { Error, Heap, Label, Paths, State, Transition }
import random { Rng }
import ./limits { run_within }

// The fields of a heap with Cons, Box and many records of one field each.
data Labels { head: Label, tail: Label, others: List<Label> }

// What those many fields do, besides their steps among states that can't be reached.
type FieldUse = nothing_more | reached | leading_into_ring | looping_on_ring | joining_all_of_ring

fn main() {
  for is_reversed in [false, true] {
    compare_rings(20_000, 8, is_reversed)
    compare_rings(100_000, 9, is_reversed)
  }

  for seed, use in FieldUse.all { try_random_pair(seed, use) }
}

fn declare(edit heap: Heap, record_count: Size) -> Labels {
  cons = heap.add_record("Cons", ["head", "tail"])
  _ = heap.add_record("Box", ["value"])
  others = List<Label>.filled_by(record_count, at => {
    :field(heap.add_record("R{at + 1}", ["f{at + 1}"]), 0)
  })

  Labels { head: :field(cons, 0), tail: :field(cons, 1), others }
}

// Tails go round the first `size` states, and a head leads to the next from those that have one.
fn ring(labels: Labels, size: Size, has_head: fn(Int) -> Bool) -> List<Transition> {
  var transitions = List<Transition>()
  for state in 0..size {
    transitions.push(Transition(state, labels.tail, (state + 1) % size))
    if has_head(state) { transitions.push(Transition(state, labels.head, size)) }
  }

  transitions
}

// Steps among three states from `first` on, by which some bits of a field's number can be told.
fn markers(labels: Labels, first: Size, low_bit: Size, bit_count: Size) -> List<Transition> {
  var transitions = List<Transition>()
  for at, label in labels.others {
    for bit in 0..bit_count {
      if (((at + 1) >> (low_bit + bit)) & 1) == 1 {
        transitions.push(Transition(first + bit / 3, label, first + bit % 3))
      }
    }
  }

  transitions
}

// Gives each state its new number, and returns the paths from what was state 0.
fn add_numbered(edit heap: Heap, transitions: [Transition], numbers: [Int]) -> Paths {
  renumbered = transitions.map(each => Transition(numbers[each.from], each.label, numbers[each.to]))
  heap.add_automaton(renumbered).paths(State(numbers[0]))
}

fn ring_numbers(size: Size, is_reversed: Bool) -> List<Int> {
  List.filled_by(32, state => if is_reversed and state < size {
    (size - state) % size
  } else {
    state
  })
}

fn compare_rings(record_count: Size, bits: Size, is_reversed: Bool) {
  var heap = Heap()
  labels = declare(edit heap, record_count)
  wide_steps = ring(labels, 28, state => state != 0) + markers(labels, 29, 0, bits)
  narrow_steps = ring(labels, 27, state => state == 1) + markers(labels, 28, bits, bits)
  wide = add_numbered(edit heap, wide_steps, ring_numbers(28, is_reversed))
  narrow = add_numbered(edit heap, narrow_steps, ring_numbers(27, is_reversed))

  name = "rings with {record_count} records{if is_reversed { ", reversed" } else { "" }}"
  answers = [
    run_within(5s, name, () => covers_text(heap, wide, narrow)),
    run_within(5s, name, () => covers_text(heap, narrow, wide)),
    run_within(5s, name, () => either_text(heap, wide, narrow)),
  ]

  expected: [Text; 3] = [
    "Cons.tail ".repeat(28) + "Cons.head",
    "Cons.tail Cons.tail Cons.head",
    "{Error.too_large}",
  ]
  if answers != expected { panic("{name}: the answers are wrong") }
}

// Two rings of different sizes take hundreds of steps to come back into line.
fn try_random_pair(seed: Int, use: FieldUse) {
  var rng = random.new(seed), heap = Heap()
  labels = declare(edit heap, 40_000)
  size = 24 + rng.below(5)
  first = random_automaton(labels, size, 0, use, edit rng)
  second = random_automaton(labels, size - 1, 8, use, edit rng)

  name = "random rings, {use.name}"
  answers = List.filled_by(2, _ => {
    a = add_numbered(edit heap, first, random_numbers(edit rng))
    b = add_numbered(edit heap, second, random_numbers(edit rng))
    every_answer(name, heap, a, b, labels.tail)
  })

  if answers[0] != answers[1] { panic("{name}: the answers depend on the states' numbers") }
}

fn random_automaton(
  labels: Labels,
  size: Size,
  low_bit: Size,
  use: FieldUse,
  edit rng: Rng,
) -> List<Transition> {
  (odd_one, spare) = (rng.below(size), size + 1)
  steps = ring(labels, size, state => (state == odd_one) == (size % 2 == 1))
    + markers(labels, spare, low_bit, 8)
  states = List.filled_by(size, state => state)
  more: List<Transition> = match use {
    :nothing_more => []
    :reached => [Transition(size, labels.head, spare)]
    :leading_into_ring => labels.others.map(label => Transition(spare, label, rng.below(size)))
    :looping_on_ring => labels.others[..10_000].flat_map(
      label => states.map(state => Transition(state, label, state))
    )
    :joining_all_of_ring => {
      label = labels.others[labels.others.size - 1]
      states.flat_map(from => states.map(to => Transition(from, label, to)))
    }
  }

  steps + more
}

fn random_numbers(edit rng: Rng) -> List<Int> {
  var numbers = List.filled_by(32, state => state)
  rng.shuffle(edit numbers)
  numbers
}

fn every_answer(name: Str, heap: Heap, a: Paths, b: Paths, label: Label) -> List<Text> {
  [
    run_within(5s, name, () => covers_text(heap, a, b)),
    run_within(5s, name, () => covers_text(heap, b, a)),
    run_within(5s, name, () => either_text(heap, a, b)),
    run_within(5s, name, () => {
      var edited = copy heap
      edited.write_paths(edited.after(label, edited.through(label, a))) catch error { "{error}" }
    }),
  ]
}

fn covers_text(heap: Heap, wide: Paths, narrow: Paths) -> Text {
  coverage = heap.covers(wide, narrow) catch error { return "{error}" }
  if coverage is :missed(path) { path } else { "covered" }
}

fn either_text(take heap: Heap, a: Paths, b: Paths) -> Text {
  heap.write_paths(heap.either(a, b)) catch error { "{error}" }
}
