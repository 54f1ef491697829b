// A program collects when memory is short, so a collection mustn't need many times the heap's size.
import livegc { Heap, Label, Link, Shape, Transition }
import random { Rng }
import tasks

// What a collection may use beside the heap, as a multiple of the heap's size.
const allowance = 6

fn main() {
  collect_within_allowance("an array that 16 roots share", shared_array())
  collect_within_allowance("an array whose items link back to it", array_with_parent_links())
  for seed in 0..100 {
    collect_within_allowance("the random heap {seed}", random_heap(seed))
  }
}

fn collect_within_allowance(name: Str, heap: Heap) {
  // An isolated call can't change what it captures, so its limit has to cover a copy of the heap.
  limits = tasks.Limits { memory: (1 + allowance) * heap.used_bytes() }
  _ = tasks.isolated(limits: limits, () => {
    var collected = copy heap
    collected.collect()
  }) catch tasks.StopReport(report) {
    Log.line("{name}, in a heap of {heap.used_bytes()} bytes: {report}")
    panic("a collection went over its allowance")
  }
}

fn shared_array() -> Heap {
  var heap = Heap()
  vector = heap.add_array("Vector")
  item = heap.allocate(heap.add_record("Box", ["value"]), [:number(0)])
  array = heap.allocate_filled(vector, 1_000_000, :link(item))
  for _ in 0..16 {
    frame = heap.add_record("Frame", ["local"])
    items = heap.add_automaton([vector, frame].map(shape => Transition(0, :every_field(shape), 0)))
    _ = heap.add_root(:link(array), items.paths())
  }

  heap
}

fn array_with_parent_links() -> Heap {
  var heap = Heap()
  child = heap.add_record("Child", ["parent"])
  array = heap.allocate_filled(heap.add_array("Vector"), 500_000, :nil)
  for index in 0..500_000 {
    heap.set(array, index, :link(heap.allocate(child, [:link(array)])))
  }

  shallow = heap.add_automaton(List.filled_by(31, depth => Transition(depth, :anything, depth + 1)))
  _ = heap.add_root(:link(array), shallow.paths())
  heap
}

// About a megabyte of objects, from narrow to very wide, under roots with up to 40 automata.
fn random_heap(seed: Int) -> Heap {
  var rng = random.new(seed), heap = Heap(), objects = List<Link>()
  pair = heap.add_record("Pair", ["left", "right"])
  vector = heap.add_array("Vector")
  widest = 1 << rng.below(17)
  while heap.used_bytes() < 1_000_000 {
    (shape, size) = if rng.chance(0.5) { (pair, 2) } else { (vector, rng.below(widest)) }
    objects.push(heap.allocate_filled(shape, size, :nil))
  }

  // A short reach gives long chains, and a long one gives a shuffled graph.
  reach = 2 << rng.below(17)
  for at, object in objects {
    for index in 0..heap.field_count(object) {
      heap.set(object, index, :link(objects[(at + rng.below(reach)) % objects.size]))
    }
  }

  for _ in 0..=rng.below(40) {
    automaton = heap.add_automaton(random_transitions(edit rng, pair, vector))
    _ = heap.add_root(:link(objects[rng.below(objects.size)]), automaton.paths())
  }

  heap
}

// Every state has a way out, so that paths are long.
fn random_transitions(edit rng: Rng, pair: Shape, vector: Shape) -> List<Transition> {
  labels: [Label] = [:anything, :anything, :every_field(vector), :field(pair, 0), :field(pair, 1)]
  state_count = 1 << rng.below(6)
  List.filled_by(2 * state_count, index => {
    Transition(index % state_count, labels[rng.below(labels.size)], rng.below(state_count))
  })
}
