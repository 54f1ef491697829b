// Lays out runs of garbage and survivors in turn, and checks each call against a list of positions.
fn check_runs(runs: [(u8, u8)]) {
  size = runs.sum(((gap, length)) => Int(gap) + Int(length))
  var survivors = Survivors(size), kept = List<Int>(), starts = List<Int>(), end = 0
  for (gap, length) in runs {
    start = end + gap
    end = start + length
    survivors.keep(start, end)
    starts.push_unique(start)
    for at in start..end { kept.push(at) }
  }

  survivors.finish()
  var rank = 0
  for at in 0..=size {
    expect survivors.has(at) == (kept.get(rank) == at)
    expect survivors.new_position(at) == rank
    if kept.get(rank) == at { rank += 1 }
  }

  var visited = List<Int>(), cursor = survivors.first()
  while survivors.next(edit cursor, proof_only((visited.last() else -1) + 1)) is some(start) {
    visited.push(start)
  }

  expect visited == starts and survivors.count() == starts.size

  var words = List.filled_by(size, at => u64(at))
  survivors.slide(edit words)
  expect words == kept.map(at => u64(at))
}

test "survivors slide to the positions that were promised" (runs: List<(u8, u8)>) {
  check_runs(runs)
}

test "runs may start and end at a block's edge" {
  check_runs([(each(0, 1, 63, 64, 65), each(1, 63, 64, 65, 128, 192)), (each(0, 64), 64)])
}
