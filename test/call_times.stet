// A runtime makes the calls between collections at every step of its program, so they mustn't slow
// down as it declares more.
import livegc { Heap, Transition }
import tasks

const steps = 1_000_000

// Each run takes a small fraction of this. A search of all that's declared would take far longer.
const time_limit = 5s

fn main() {
  run_in_time("advancing by an automaton that names many shapes", () => advance_round_a_ring())
}

fn run_in_time(name: Str, work: concurrent fn() fails livegc.Error) {
  tasks.isolated(
    limits: tasks.Limits { cpu: :total(time_limit) },
    work,
  ) catch tasks.StopReport(report) {
    Log.line("{name}: {report}")
    panic("the calls took too long")
  }
}

fn advance_round_a_ring() {
  var heap = Heap()
  records = List.filled_by(10_000, _ => heap.add_record("Record", ["a", "b", "c", "d", "e"]))
  automaton = heap.add_automaton(records.map(record => Transition(0, :every_field(record), 0)))
  ring = heap.allocate_filled(records[0], 5, :nil)
  heap.set(ring, 0, :link(ring))
  root = heap.add_root(:link(ring), automaton.paths())
  for _ in 0..steps { heap.advance(root, 0) }
}
