// Laws about several calls. This file is only here for its proofs, and users can't import it.
import ./livegc { Heap, Link, Number, Paths }

pub proof fn every_heap_owns_the_ready_made_paths(heap: Heap) {
  claim heap.owns_paths(Paths.everything())
  claim heap.owns_paths(Paths.object_only())
  claim heap.owns_paths(Paths.nothing())
}

// The link has to be from this heap, which is why it's tried before the collection.
pub fn is_link_usable_after_collection(edit heap: Heap, link: Link, index: Int) -> Bool {
  claim not result

  _ = heap.shape_of(link) catch _ { return false }
  heap.collect()
  _ = heap.get(link, index) catch _ { return false }
  true
}

// It doesn't start to work again, however many more collections there are.
pub fn is_link_usable_later(edit heap: Heap, link: Link, index: Int, more: Size) -> Bool {
  claim not result

  _ = heap.shape_of(link) catch _ { return false }
  heap.collect()
  for _ in 0..more { heap.collect() }
  _ = heap.get(link, index) catch _ { return false }
  true
}

// Any field that can be read can be written, and then reads back the number that was stored.
pub fn does_number_read_back(edit heap: Heap, object: Link, index: Int, number: Number) -> Bool {
  claim result

  _ = heap.get(object, index) catch _ { return true }
  heap.set(object, index, :number(number)) catch _ { return false }
  value = heap.get(object, index) catch _ { return false }
  value is :number(found) and found == number
}
