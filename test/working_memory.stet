// A program collects when memory is short, so a collection mustn't need many times the heap's size.
import livegc { Heap, Transition }
import tasks

// What a collection may use beside the heap, as a multiple of the heap's size.
const allowance = 6

fn main() {
  collect_within_allowance("an array that 16 roots share", shared_array())
  collect_within_allowance("an array whose items link back to it", array_with_parent_links())
}

fn collect_within_allowance(name: Str, heap: Heap) {
  // An isolated call can't change what it captures, so its limit has to cover a copy of the heap.
  limits = tasks.Limits { memory: (1 + allowance) * heap.used_bytes() }
  _ = tasks.isolated(limits: limits, () => {
    var collected = copy heap
    collected.collect()
  }) catch tasks.StopReport(report) {
    Log.line("{name}, in a heap of {heap.used_bytes()} bytes: {report}")
    panic("a collection went over its allowance")
  }
}

fn shared_array() -> Heap {
  var heap = Heap()
  vector = heap.add_array("Vector")
  item = heap.allocate(heap.add_record("Box", ["value"]), [:number(0)])
  array = heap.allocate_filled(vector, 1_000_000, :link(item))
  for _ in 0..16 {
    frame = heap.add_record("Frame", ["local"])
    items = heap.add_automaton([vector, frame].map(shape => Transition(0, :every_field(shape), 0)))
    _ = heap.add_root(:link(array), items.paths())
  }

  heap
}

fn array_with_parent_links() -> Heap {
  var heap = Heap()
  child = heap.add_record("Child", ["parent"])
  array = heap.allocate_filled(heap.add_array("Vector"), 500_000, :nil)
  for index in 0..500_000 {
    heap.set(array, index, :link(heap.allocate(child, [:link(array)])))
  }

  shallow = heap.add_automaton(List.filled_by(31, depth => Transition(depth, :anything, depth + 1)))
  _ = heap.add_root(:link(array), shallow.paths())
  heap
}
