// What a collection has to do, in terms of the heap before it. None of this is compiled.
import ./reach { is_followed, is_needed, is_reachable }
import ./roots { Slot }
import ./shapes { root_field }
import ./snapshot { Snapshot, count_below, target }
import ./word
import ./report { Amount, Report }

// The new heap is the needed objects of the old one, in order, and nothing else.
pub spec fn is_collected(before: Snapshot, after: Snapshot) -> Bool {
  are_new_words(before, after.words)
    and are_new_roots(before, after.roots)
    and are_new_owners(before, after.owners)
    and identical(after.shapes, before.shapes)
    and identical(after.automata, before.automata)
}

pub spec fn are_new_words(heap: Snapshot, words: [u64]) -> Bool {
  words.size == new_position(heap, heap.size()) and every at in 0..heap.size() {
    if survives(heap, at) {
      words.get(new_position(heap, at)) is some(bits) and is_new_word(heap, at, bits)
    }
  }
}

pub spec fn are_new_roots(heap: Snapshot, roots: [Slot]) -> Bool {
  roots.size == heap.roots.size
    and every index, was in heap.roots { is_new_root(heap, was, roots[index]) }
}

pub spec fn are_new_owners(heap: Snapshot, owners: [Int]) -> Bool {
  owners.size == new_position(heap, heap.size()) and every at in 0..heap.size() {
    if survives(heap, at) {
      owners.get(new_position(heap, at)) == new_position(heap, heap.owner(at))
    }
  }
}

// Whether the word at this position is kept.
pub spec fn survives(heap: Snapshot, at: Int) -> Bool {
  0 <= at < heap.size() and is_needed(heap, heap.owner(at))
}

pub spec fn new_position(heap: Snapshot, at: Int) -> Int {
  opaque

  claim 0 <= result <= max(at, 0)

  count_below(at, earlier => survives(heap, earlier))
}

// A link is kept if some path takes it, and is otherwise poisoned. Any other word stays as it is.
pub spec fn is_new_word(heap: Snapshot, at: Int, bits: u64) -> Bool {
  opaque

  if not heap.holds_link(at) {
    bits == heap.word(at)
  } else if is_followed(heap, at) {
    is_moved_link(heap, heap.word(at), bits)
  } else {
    is_poison_from(bits, heap.field_id(at))
  }
}

pub spec fn is_new_root(heap: Snapshot, was: Slot, now: Slot) -> Bool {
  now.paths == was.paths
    and now.generation == was.generation
    and if not word.is_link(was.bits) {
      now.bits == was.bits
    } else if was.paths.states != 0 {
      is_moved_link(heap, was.bits, now.bits)
    } else {
      is_poison_from(now.bits, root_field)
    }
}

pub spec fn is_moved_link(heap: Snapshot, was: u64, now: u64) -> Bool {
  word.is_link(now) and not word.is_taken(now) and target(now) == new_position(heap, target(was))
}

pub spec fn is_poison_from(bits: u64, field: Int) -> Bool {
  word.is_poison(bits) and target(bits) == field
}

// Whether the word at this position is a link that gets poisoned.
pub spec fn is_cut(heap: Snapshot, at: Int) -> Bool {
  survives(heap, at) and heap.holds_link(at) and not is_followed(heap, at)
}

pub spec fn is_cut_root(root: Slot) -> Bool { word.is_link(root.bits) and root.paths.states == 0 }

pub spec fn cut_root_count(heap: Snapshot) -> Int { heap.roots.count(root => is_cut_root(root)) }

pub spec fn cuts_before(heap: Snapshot, end: Int) -> Int {
  count_below(end, at => is_cut(heap, at))
}

// An object that's freed, although plain tracing would have kept it.
pub spec fn is_useless(heap: Snapshot, object: Int) -> Bool {
  heap.is_object(object) and is_reachable(heap, object) and not is_needed(heap, object)
}

pub spec fn is_report_on(done: Report, heap: Snapshot) -> Bool {
  done.kept.objects == needed_before(heap, heap.size())
    and done.kept.bytes == 8 * new_position(heap, heap.size())
    and done.kept.objects + done.freed.objects == heap.objects_before(heap.size())
    and done.kept.bytes + done.freed.bytes == 8 * heap.size()
    and is_useless_amount(done.extra, heap)
    and done.poisoned_links == cut_root_count(heap) + cuts_before(heap, heap.size())
}

pub spec fn needed_before(heap: Snapshot, end: Int) -> Int {
  count_below(end, at => heap.is_object(at) and is_needed(heap, at))
}

pub spec fn is_useless_amount(amount: Amount, heap: Snapshot) -> Bool {
  opaque

  amount.objects == count_below(heap.size(), at => is_useless(heap, at))
    and amount.bytes == 8 * count_below(heap.size(), at => is_useless(heap, heap.owner(at)))
}

// Each object in the new heap was one that both a permitted path and plain tracing reached.
pub spec fn keeps_only_reachable(before: Snapshot, after: Snapshot) -> Bool {
  every to in 0..after.size() {
    if after.is_object(to) {
      any object in 0..before.size() {
        new_position(before, object) == to
          and is_needed(before, object)
          and is_reachable(before, object)
      }
    }
  }
}
