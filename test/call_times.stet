// A runtime makes the calls between collections at every step of its program, so they mustn't slow
// down as it declares more.
import livegc { Heap, Label, Transition }
import tasks

const steps = 1_000_000

// Each run takes a small fraction of this. A search of all that's declared would take far longer.
const time_limit = 5s

fn main() {
  run_in_time("advancing by an automaton that names many shapes", () => advance_round_a_ring())
  run_in_time("every call, in a crowded heap", () => use_a_crowded_heap())
}

fn run_in_time(name: Str, work: concurrent fn() fails livegc.Error) {
  tasks.isolated(
    limits: tasks.Limits { cpu: :total(time_limit) },
    work,
  ) catch tasks.StopReport(report) {
    Log.line("{name}: {report}")
    panic("the calls took too long")
  }
}

fn advance_round_a_ring() {
  var heap = Heap()
  records = List.filled_by(10_000, _ => heap.add_record("Record", ["a", "b", "c", "d", "e"]))
  automaton = heap.add_automaton(records.map(record => Transition(0, :every_field(record), 0)))
  ring = heap.allocate_filled(records[0], 5, :nil)
  heap.set(ring, 0, :link(ring))
  root = heap.add_root(:link(ring), automaton.paths())
  for _ in 0..steps { heap.advance(root, 0) }
}

// The heap has many shapes, automata, roots and objects, and one automaton has every kind of label.
fn use_a_crowded_heap() {
  var heap = Heap(), labels: List<Label> = [:anything]
  records = List.filled_by(20_000, _ => heap.add_record("Pair", ["left", "right"]))
  vector = heap.add_array("Vector")
  for record in records {
    own = heap.add_automaton([Transition(0, :field(record, 0), 0)])
    _ = heap.add_root(:link(heap.allocate_filled(record, 2, :nil)), own.paths())
    labels.extend([:field(record, 0), :every_field(record), :every_field(heap.add_array("Array"))])
  }

  transitions = labels.flat_map(label => [Transition(0, label, 1), Transition(1, label, 0)])
  paths = heap.add_automaton(transitions).paths()
  for step in 0..steps {
    array = heap.allocate_filled(vector, 1, :nil)
    pair = heap.allocate(records[step % records.size], [:link(array), :nil])
    heap.set(array, 0, heap.get(pair, 0))
    _ = (
      heap.follow(pair, 0),
      heap.shape_of(pair),
      heap.field_count(pair),
      heap.is_same(pair, array),
    )

    root = heap.add_root(:nil, paths)
    heap.set_root(root, :link(pair))
    heap.advance(root, 0)
    heap.advance(root, 0)
    heap.set_paths(root, heap.paths_of(root))
    _ = (heap.get_root(root), heap.follow_root(root), heap.used_bytes())
    if step % 2 == 0 { heap.remove_root(root) }
  }
}
