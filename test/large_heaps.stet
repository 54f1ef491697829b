// Collects heaps of two million objects, which are far deeper and wider than a generated test's.
import livegc { Heap }
import ../bench/workloads { Expected, Workload }

fn main() {
  for workload in Workload.all {
    var heap = Heap()
    expected = workloads.build(edit heap, workload, 1_000_000)
    first = heap.collect()
    found = Expected { kept: first.kept.objects, extra: first.extra.objects }
    if found != expected {
      panic("{workload.name}: expected {expected}, but found {found}")
    }

    // This finds the same survivors only if the first collection moved their links correctly.
    second = heap.collect()
    if second.kept != first.kept { panic("{workload.name}: a second collection {second}") }
  }
}
