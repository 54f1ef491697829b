// Why plain tracing from the links that were cut finds just the useless objects.
part of collector

spec fn is_counted(words: [u64], heap: Snapshot, object: Int) -> Bool {
  heap.is_object(object)
    and not is_needed(heap, object)
    and words.get(object) is some(header)
    and word.states(header) != 0
}

// The garbage is as it was, apart from the marks on useless objects.
spec fn has_only_marked_useless(words: [u64], before: [u64], heap: Snapshot) -> Bool {
  words.size == before.size and every at, was in before {
    words[at] == was or (is_useless(heap, at) and words[at] == word.with_states(was, 1))
  }
}

spec fn has_link_to(object: Int, words: [u64], start: Int, end: Int) -> Bool {
  any at in max(start, 0)..min(end, words.size) {
    word.is_link(words[at]) and target(words[at]) == object
  }
}

spec fn is_found(words: [u64], pending: Worklist<Address>, heap: Snapshot, object: Int) -> Bool {
  is_needed(heap, object)
    or is_counted(words, heap, object)
    or (0 <= object <= 1 << 56 and pending.has(object))
}

// Only pending objects have links to objects that haven't been found.
spec fn has_no_loose_ends(words: [u64], pending: Worklist<Address>, heap: Snapshot) -> Bool {
  (every root in heap.roots {
    if word.is_link(root.bits) { is_found(words, pending, heap, target(root.bits)) }
  })
    and every at in 0..heap.size() {
      if heap.holds_link(at) and (survives(heap, at) or is_counted(words, heap, heap.owner(at))) {
        is_found(words, pending, heap, target(heap.word(at)))
      }
    }
}

spec fn is_tally(objects: Int, size: Int, words: [u64], heap: Snapshot) -> Bool {
  opaque

  objects == count_below(heap.size(), at => is_counted(words, heap, at))
    and size == count_below(heap.size(), at => is_counted(words, heap, heap.owner(at)))
}

proof fn cut_links_are_the_only_loose_ends(
  words: [u64],
  pending: Worklist<Address>,
  targets: [Address],
  heap: Snapshot,
) {
  require lists_cuts(targets, heap, heap.size()), every object in targets { pending.has(object) }
  require every object: Int { not is_counted(words, heap, object) }
  claim has_no_loose_ends(words, pending, heap)

  prove every root in heap.roots {
    if root.is_followed() { is_needed(heap, target(root.bits)) }
  } by {
    root_is_needed(heap, root)
  }

  prove every at in 0..heap.size() {
    if is_followed(heap, at) { is_needed(heap, target(heap.word(at))) }
  } by {
    followed_link_joins_needed_objects(heap, at)
  }
}

proof fn tallies_one_more(
  objects: Int,
  size: Int,
  was: [u64],
  now: [u64],
  heap: Snapshot,
  object: Int,
) {
  require heap.has_whole_objects(),
    is_tally(objects, size, was, heap),
    heap.is_object(object),
    not is_counted(was, heap, object)
  require every other in 0..heap.size() {
    is_counted(now, heap, other) == (is_counted(was, heap, other) or other == object)
  }

  claim is_tally(objects + 1, size + heap.end(object) - object, now, heap)

  counts_a_run_more(
    heap.size(),
    object,
    object + 1,
    at => is_counted(was, heap, at),
    at => is_counted(now, heap, at),
  )
  counts_a_run_more(
    heap.size(),
    object,
    heap.end(object),
    at => is_counted(was, heap, heap.owner(at)),
    at => is_counted(now, heap, heap.owner(at)),
  )
}

proof fn counts_a_run_more(
  limit: Int,
  start: Int,
  end: Int,
  before: fn(Int) -> Bool,
  after: fn(Int) -> Bool,
) {
  require 0 <= start <= end
  require every at in 0..limit {
    if start <= at < end { after(at) and not before(at) } else { after(at) == before(at) }
  }

  decreases limit
  claim count_below(limit, after) == count_below(limit, before) + max(min(limit, end) - start, 0)

  if limit > 0 { counts_a_run_more(limit - 1, start, end, before, after) }
}

proof fn all_useless_are_counted(words: [u64], pending: Worklist<Address>, heap: Snapshot) {
  require has_no_loose_ends(words, pending, heap), every object: Address { not pending.has(object) }
  claim every object: Int {
    if is_useless(heap, object) { is_counted(words, heap, object) }
  }

  reachable_only(heap, object => is_needed(heap, object) or is_counted(words, heap, object))
}
