// Why mending leaves each survivor's words as they should be.
part of collector

proof fn rank_is_new_position(survivors: Survivors, heap: Snapshot, at: Int) {
  require keeps_just_needed(survivors, heap)
  decreases at
  claim survivors.rank(at) == new_position(heap, at)

  if at > 0 { rank_is_new_position(survivors, heap, at - 1) }
}

// The survivors' words before `end` have been mended, and the rest are as the trace left them.
spec fn is_mended(words: [u64], traced: [u64], heap: Snapshot, end: Int) -> Bool {
  words.size == traced.size and every at in 0..words.size {
    if at < end and survives(heap, at) {
      is_new_word(heap, at, words[at])
    } else {
      words[at] == traced[at]
    }
  }
}

// The list has the target of each root that's cut, and of each link that's cut before `end`.
spec fn lists_cuts(targets: [Address], heap: Snapshot, end: Int) -> Bool {
  targets.size == cut_root_count(heap) + cuts_before(heap, end)
    and are_reachable(targets, heap)
    and (every root in heap.roots {
      if is_cut_root(root) { lists(targets, root.bits) }
    })
    and every at in 0..end {
      if is_cut(heap, at) { lists(targets, heap.word(at)) }
    }
}

spec fn lists(targets: [Address], link: u64) -> Bool {
  any object in targets { object == target(link) }
}

spec fn are_reachable(objects: [Address], heap: Snapshot) -> Bool {
  every object in objects { heap.is_object(object) and is_reachable(heap, object) }
}

proof fn garbage_needs_no_mending(
  words: [u64],
  traced: [u64],
  targets: [Address],
  heap: Snapshot,
  start: Int,
  end: Int,
) {
  require 0 <= start <= end, every at in start..end { not survives(heap, at) }
  require is_mended(words, traced, heap, start), lists_cuts(targets, heap, start)
  claim is_mended(words, traced, heap, end) and lists_cuts(targets, heap, end)
}

proof fn survivors_add_up(survivors: Survivors, heap: Snapshot) {
  require keeps_just_needed(survivors, heap)

  spec size = heap.size()
  claim every at in 0..=size { survivors.rank(at) == new_position(heap, at) }

  claim every at in 0..size { survivors.is_kept(at) == survives(heap, at) }
  claim survivors.rank(survivors.capacity()) == survivors.rank(size)
  claim survivors.starts_before(survivors.capacity()) == needed_before(heap, size)

  prove every at in size..=survivors.capacity() {
    survivors.starts_before(at) == survivors.starts_before(size)
  }

  prove every end in 0..=size { survivors.starts_before(end) == needed_before(heap, end) }
}
