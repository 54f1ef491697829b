// What a trace leaves for the rest of a collection, in terms of the heap before it.
import ./reach { is_followed, is_needed }
import ./snapshot { Snapshot }
import ./survivors { Survivors }
import ./word

// The survivors are exactly the needed objects, and the marked links are exactly the followed ones.
pub spec fn is_traced(words: [u64], survivors: Survivors, heap: Snapshot) -> Bool {
  keeps_just_needed(survivors, heap)
    and words.size == heap.size()
    and every at in 0..heap.size() { is_traced_word(words[at], heap, at) }
}

pub spec fn is_garbage_untouched(words: [u64], heap: Snapshot) -> Bool {
  every at, bits in words { is_needed(heap, heap.owner(at)) or bits == heap.word(at) }
}

pub spec fn is_traced_word(bits: u64, heap: Snapshot, at: Int) -> Bool {
  is_marked_word(bits, heap, at) and (not is_followed(heap, at) or word.is_taken(bits))
}

pub spec fn keeps_just_needed(survivors: Survivors, heap: Snapshot) -> Bool {
  survivors.is_finished() and keeps_only_needed(survivors, heap) and every object: Int {
    if is_needed(heap, object) { survivors.is_start(object) }
  }
}

// The words differ from the heap's only by the states in headers, and marks on followed links.
pub spec fn is_marked_copy(words: [u64], heap: Snapshot) -> Bool {
  words.size == heap.size() and every at in 0..heap.size() { is_marked_word(words[at], heap, at) }
}

pub spec fn is_marked_word(bits: u64, heap: Snapshot, at: Int) -> Bool {
  was = heap.word(at)
  if heap.is_object(at) {
    word.shape(bits) == word.shape(was)
  } else {
    bits == was or (heap.holds_link(at) and is_followed(heap, at) and bits == word.taken(was))
  }
}

// Each survivor is a needed object, and is kept with all of its words and no others.
pub spec fn keeps_only_needed(survivors: Survivors, heap: Snapshot) -> Bool {
  survivors.capacity() > heap.size()
    and (every at: Int {
      if survivors.is_start(at) { heap.is_object(at) and is_needed(heap, at) }
    })
    and (every at: Int {
      if survivors.is_kept(at) { 0 <= at < heap.size() }
    })
    and every at in 0..heap.size() { survivors.is_kept(at) == survivors.is_start(heap.owner(at)) }
}
