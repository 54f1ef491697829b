// A call on automata ends in some seconds, however many fields they tell apart.
import livegc { Error, Heap, Label, Transition }
import random
import ./limits { run_within, some_seconds }

// `others` has the fields of many records, and `own` has one more for each state.
data Labels { head: Label, cell: Label, others: List<Label>, own: List<Label> }

fn main() {
  compare_with_a_chain()
  for seed, share in [0.0001, 0.05, 1.0] { try_random_pair(seed, share) }
}

fn declare(edit heap: Heap, record_count: Size) -> Labels {
  cons = heap.add_record("Cons", ["head", "tail"])
  others = List<Label>.filled_by(record_count, at => :field(heap.add_record("R{at}", ["a"]), 0))
  own = List<Label>.filled_by(32, at => :field(heap.add_record("Own{at}", ["a"]), 0))
  Labels { head: :field(cons, 0), cell: :every_field(cons), others, own }
}

// States 0 to 13 remember which of the last steps were heads, in 8,192 combinations. States 20 to
// 24 can't be reached, but tell the other fields apart. No state from 1 on simulates another of
// these.
fn tangle(labels: Labels) -> List<Transition> {
  var transitions: List<Transition> = [Transition(0, labels.cell, 0), Transition(0, labels.head, 1)]
  for state in 1..13 { transitions.push(Transition(state, labels.cell, state + 1)) }
  for state in 1..25 { transitions.push(Transition(state, labels.own[state], 31)) }
  for at, label in labels.others {
    for bit in 0..20 {
      if ((at >> bit) & 1) == 1 {
        transitions.push(Transition(20 + bit / 4, label, 20 + bit % 4))
      }
    }
  }

  transitions
}

// Takes 31 steps through cells, and then one that `tangle` never does.
fn chain(labels: Labels) -> List<Transition> {
  List.filled_by(31, state => Transition(state, labels.cell, state + 1))
    + [Transition(31, labels.own[31], 31)]
}

// The wide paths can take each of the other fields at every step, and the narrow ones take none.
fn compare_with_a_chain() {
  var heap = Heap()
  labels = declare(edit heap, 100_000)
  loops = labels.others.map(label => Transition(0, label, 0))
  wide = heap.add_automaton(tangle(labels) + loops).paths()
  narrow = heap.add_automaton(chain(labels)).paths()
  refuse_in_time("a chain", () => { _ = heap.covers(wide, narrow) })
}

// The narrow paths take about this share of the other fields, each from one of their states.
fn try_random_pair(seed: Int, share: F64) {
  var rng = random.new(seed), heap = Heap()
  labels = declare(edit heap, 50_000 + rng.below(50_000))
  var wide_steps = tangle(labels), narrow_steps = chain(labels)
  for label in labels.others {
    wide_steps.push(Transition(0, label, 0))
    if rng.chance(0.2) {
      wide_steps.push(Transition(rng.below(14), label, rng.below(14)))
    }

    if rng.chance(share) { narrow_steps.push(Transition(rng.below(31), label, 0)) }
  }

  (wide, narrow) =
    (heap.add_automaton(wide_steps).paths(), heap.add_automaton(narrow_steps).paths())
  refuse_in_time("covers, sharing {share}", () => { _ = heap.covers(wide, narrow) })
  refuse_in_time("either, sharing {share}", () => {
    var edited = copy heap
    _ = edited.either(wide, narrow)
  })
}

fn refuse_in_time(name: Str, call: concurrent fn() fails Error) {
  run_within(some_seconds, name, call) catch :too_complex { return }
  panic("{name}: the call should be too complex")
}
