// Times a collection of each workload, at ten million objects.
import livegc { Heap }
import ./workloads { Workload }

const size = 5_000_000

fn main() {
  for workload in Workload.all {
    var heap = Heap()
    start = Clock.monotonic()
    _ = workloads.build(edit heap, workload, size)
    built = Clock.monotonic()
    report = heap.collect()
    collected = Clock.monotonic()

    times = "build {in_ms(built - start)}  collect {in_ms(collected - built)}"
    Console.print("{workload.name.pad_end(24)}{times}  {report.extra} extra")
  }
}

fn in_ms(time: Duration) -> Text { "{time.ms()} ms".pad_start(7) }
