// What a program sees of a collection, stated by the public calls. Only proofs and tests use this.
// It's a part of livegc, unlike proved.stet, because its steps have to look inside a heap.
part of livegc

// All that a program can learn from a value, without reading a field.
type View = nil | number(Number) | object(Shape, Size) | unusable(Error)

fn Heap.view(self, value: Value) -> View {
  match value {
    :nil => :nil
    :number(number) => :number(number)
    :link(link) => View.object(@shape_of(link), @field_count(link)) catch error { :unusable(error) }
  }
}

// Every path that a root permits can still be read after a collection, and ends at the same value.
// That holds whatever other roots there are, so a shared object keeps what any of them needs.
fn does_path_read_the_same(heap: Heap, root: Root, path: [Int]) -> Bool {
  claim if heap.is_valid() { succeeds and result }

  var collected = copy heap
  collected.collect()
  (was, now) = read_in_both(heap, collected, root, path) else return true
  proof if heap.is_valid() { counterparts_look_alike(heap, collected, was, now) }
  heap.view(was) == collected.view(now)
}

// Two permitted paths lead to one object after a collection just if they did before it.
fn does_sharing_stay_the_same(heap: Heap, a: (Root, [Int]), b: (Root, [Int])) -> Bool {
  claim if heap.is_valid() { succeeds and result }

  var collected = copy heap
  collected.collect()
  some((:link(a_was), :link(a_now))) = read_in_both(heap, collected, a.0, a.1) else return true
  some((:link(b_was), :link(b_now))) = read_in_both(heap, collected, b.0, b.1) else return true
  if a_was.is_poisoned() or b_was.is_poisoned() { return true }
  proof if heap.is_valid() {
    moving.positions_differ(
      heap.snapshot(),
      snapshot.target(a_was.bits),
      snapshot.target(b_was.bits),
    )
  }

  heap.is_same(a_was, b_was) == collected.is_same(a_now, b_now)
}

// Following a link that no path took fails, with the name of the field where it was cut.
pub proof fn cut_link_gives_a_clear_error(
  heap: Heap,
  collected: Heap,
  object: Link,
  moved: Link,
  index: Size,
) {
  spec before = heap.snapshot()
  spec address = snapshot.target(object.bits)
  spec at = before.start(address) + index

  require heap.is_valid(), is_collected(before, collected.snapshot())
  require are_same(heap, collected, :link(object), :link(moved)), not object.is_poisoned()
  require at < before.end(address), before.holds_link(at), not reach.is_followed(before, at)

  claim collected.follow(moved, index) fails :poisoned(cut_at)
    and heap.shapes.field_names.get(before.field_id(at)) == cut_at

  after = collected.snapshot()
  snapshot.object_is_whole(before, address)
  moving.object_moves_whole(before, after, address)
  prove outcome.new_position(before, at) == after.start(snapshot.target(moved.bits)) + index
  prove outcome.is_poison_from(after.word(outcome.new_position(before, at)), before.field_id(at))
}

// Reads a path of field indexes in both heaps. It returns none if `advance` refuses the path in the
// first, and fails if the second can't be read.
fn read_in_both(heap: Heap, collected: Heap, root: Root, path: [Int]) -> (Value, Value)? {
  spec before = heap.snapshot()
  spec is_pair = heap.is_valid() and is_collected(before, collected.snapshot())
  claim if is_pair { succeeds }
  claim if is_pair and succeeds and result is some((was, now)) {
    are_same(heap, collected, was, now)
  }

  var was = heap.get_root(root) catch _ { return none }
  if not heap.roots.slots[heap.roots.find(root)].has_paths() { return none }
  var now = collected.get_root(root), guide = copy heap
  spec start = heap.roots.slots[root.slot_index()]
  proof walking.walk_starts(before, start)

  for index in path {
    invariant if is_pair {
      is_guided_to(heap, guide, root, was) and are_same(heap, collected, was, now)
    }

    :link(object) = was else return none
    :link(moved) = now else fail Error.not_an_object
    was = try read_if_permitted(heap, edit guide, root, object, index)
    now = read_moved(proof_only(heap), collected, proof_only(object), moved, index)
  }

  (was, now)
}

// `guide` is a copy of the heap, whose root has advanced as far as the object.
fn read_if_permitted(heap: Heap, edit guide: Heap, root: Root, object: Link, index: Int) -> Value? {
  proved require identical(guide, Heap { ..heap, roots: guide.roots })
  spec before = heap.snapshot()
  spec at = before.start(snapshot.target(object.bits)) + index
  spec was_guided =
    heap.is_valid() and heap.owns(object) and is_guided_to(heap, old guide, root, :link(object))
  claim identical(guide, Heap { ..heap, roots: guide.roots })
  claim if was_guided and result is some(value) {
    is_guided_to(heap, guide, root, value)
      and is_kept_field(before, object, at)
      and identical(value, heap.decode(before.word(at)))
  }

  value = heap.get(object, index) catch _ { return none }
  proof if was_guided {
    snapshot.object_is_whole(before, snapshot.target(object.bits))
    prove before.is_field(at) and before.owner(at) == snapshot.target(object.bits)
  }

  guide.advance(root, index) catch _ { return none }
  proof if was_guided {
    slot = root.slot_index()
    prove guide.roots.slots[slot].bits == before.word(at)
    walking.walk_goes_on(
      before,
      before.roots[slot],
      object.bits,
      (old guide).roots.slots[slot].paths,
      at,
      guide.roots.slots[slot].paths,
    )
  }

  value
}

fn read_moved(
  heap: ProofOnly<Heap>,
  collected: Heap,
  object: ProofOnly<Link>,
  moved: Link,
  index: Int,
) -> Value {
  spec before = heap.snapshot()
  spec address = snapshot.target(object.bits)
  spec at = before.start(address) + index
  spec is_pair = heap.is_valid()
    and is_collected(before, collected.snapshot())
    and are_same(heap, collected, :link(object), :link(moved))
    and is_kept_field(before, object, at)
  claim if is_pair {
    succeeds and are_same(heap, collected, heap.decode(before.word(at)), result)
  }

  proof if is_pair {
    after = collected.snapshot()
    snapshot.object_is_whole(before, address)
    moving.object_moves_whole(before, after, address)
    walking.kept_field_is_the_same(before, after, at)
    prove outcome.new_position(before, at) == after.start(snapshot.target(moved.bits)) + index
  }

  collected.get(moved, index)
}

spec fn is_guided_to(heap: Heap, guide: Heap, root: Root, value: Value) -> Bool {
  heap.roots.slots.get(root.slot_index()) is some(start)
    and guide.roots.slots.get(root.slot_index()) is some(slot)
    and identical(heap.decode(slot.bits), value)
    and walking.is_on_path(heap.snapshot(), start, slot.bits, slot.paths)
}

spec fn is_kept_field(heap: Snapshot, object: Link, at: Int) -> Bool {
  word.is_link(object.bits)
    and heap.is_field(at)
    and heap.owner(at) == snapshot.target(object.bits)
    and not outcome.is_cut(heap, at)
}

spec fn are_same(heap: Heap, collected: Heap, was: Value, now: Value) -> Bool {
  :link(link) = was else return identical(was, now)
  heap.owns(link)
    and not heap.is_old(link)
    and now is :link(moved)
    and not collected.is_old(moved)
    and walking.are_counterparts(heap.snapshot(), link.bits, moved.bits)
}

proof fn counterparts_look_alike(heap: Heap, collected: Heap, was: Value, now: Value) {
  require heap.is_valid(),
    is_collected(heap.snapshot(), collected.snapshot()),
    are_same(heap, collected, was, now)
  claim heap.view(was) == collected.view(now)

  if was is :link(link) and word.is_link(link.bits) {
    moving.object_moves_whole(heap.snapshot(), collected.snapshot(), snapshot.target(link.bits))
  }
}
