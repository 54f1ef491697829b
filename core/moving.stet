// Why a heap is still valid once its survivors have moved.
import ./outcome {
  are_new_owners, is_collected, is_new_word, needed_before, new_position, survives,
}
import ./reach { followed_link_joins_needed_objects, is_followed, is_needed, root_is_needed }
import ./snapshot { Snapshot, object_is_whole }

// The positions before `end` whose words are kept.
spec fn kept_positions(heap: Snapshot, end: Int) -> List<Int> {
  decreases end
  claim result.size == new_position(heap, end)
  claim every at in 0..end {
    if survives(heap, at) { result.get(new_position(heap, at)) == at }
  }

  claim every to, at in result { survives(heap, at) and new_position(heap, at) == to }

  if end <= 0 { return [] }
  proof next_position(heap, end - 1)
  earlier = kept_positions(heap, end - 1)
  if survives(heap, end - 1) { earlier + [end - 1] } else { earlier }
}

pub spec fn new_owners(heap: Snapshot) -> List<Int> {
  opaque

  claim are_new_owners(heap, result)
  claim every owner in result { 0 <= owner <= heap.size() } by { positions_are_inside(heap) }

  kept_positions(heap, heap.size()).map(at => new_position(heap, heap.owner(at)))
}

proof fn next_position(heap: Snapshot, at: Int) {
  require at >= 0
  claim new_position(heap, at + 1) == new_position(heap, at) + Int(survives(heap, at))
}

proof fn positions_are_inside(heap: Snapshot) {
  claim every at in 0..heap.size() { new_position(heap, heap.owner(at)) <= heap.size() } by {
    position_is_inside(heap, heap.owner(at))
  }
}

proof fn position_is_inside(heap: Snapshot, at: Int) {
  decreases at
  claim new_position(heap, at) <= heap.size()

  if at > heap.size() { position_is_inside(heap, at - 1) }
}

// No two survivors end up in the same place.
pub proof fn positions_differ(heap: Snapshot, a: Int, b: Int) {
  require survives(heap, a), survives(heap, b)
  claim (new_position(heap, a) == new_position(heap, b)) == (a == b)
}

proof fn run_stays_together(heap: Snapshot, start: Int, end: Int) {
  require 0 <= start <= end, every at in start..end { survives(heap, at) }
  decreases end - start
  claim new_position(heap, end) == new_position(heap, start) + end - start

  if start < end { run_stays_together(heap, start, end - 1) }
}

pub proof fn object_moves_whole(before: Snapshot, after: Snapshot, object: Int) {
  require before.has_whole_objects(),
    is_collected(before, after),
    before.is_object(object),
    is_needed(before, object)

  spec to = new_position(before, object)
  claim after.is_object(to) and after.word(to) == before.word(object)
  claim after.start(to) - to == before.start(object) - object
    and after.end(to) - to == before.end(object) - object
  claim every at in object..before.end(object) { new_position(before, at) == to + at - object }
  claim after.is_whole(to)

  object_is_whole(before, object)
  prove every at in object..before.end(object) { survives(before, at) }
  prove every at in object..before.end(object) { new_position(before, at) == to + at - object } by {
    run_stays_together(before, object, at)
  }

  prove if before.layout(object).is_array {
    new_position(before, object + 1) == to + 1 and after.word(to + 1) == before.word(object + 1)
  }

  prove every at in to..to + before.end(object) - object {
    new_position(before, object + at - to) == at and after.owner(at) == to
  }
}

pub proof fn word_moves_with_its_object(before: Snapshot, after: Snapshot, at: Int) {
  require before.has_whole_objects(), is_collected(before, after), survives(before, at)

  spec to = new_position(before, at)
  claim 0 <= to < after.size() and is_new_word(before, at, after.word(to))
  claim after.is_object(after.owner(to))
    and after.owner(to) <= to < after.end(after.owner(to))
    and after.is_whole(after.owner(to))
  claim after.is_object(to) == before.is_object(at) and after.is_field(to) == before.is_field(at)
  claim after.field_id(to) == before.field_id(at)

  object_moves_whole(before, after, before.owner(at))
}

proof fn moved_field_is_valid(before: Snapshot, after: Snapshot, at: Int) {
  require before.is_valid(), is_collected(before, after), survives(before, at), before.is_field(at)
  claim after.is_value(after.word(new_position(before, at)))

  if is_followed(before, at) { followed_link_joins_needed_objects(before, at) }
}

proof fn counts_moved_objects(before: Snapshot, after: Snapshot, end: Int) {
  require before.has_whole_objects(), is_collected(before, after)
  decreases end
  claim after.objects_before(new_position(before, end)) == needed_before(before, end)

  if end > 0 {
    counts_moved_objects(before, after, end - 1)
    next_position(before, end - 1)
    if survives(before, end - 1) { word_moves_with_its_object(before, after, end - 1) }
  }
}

pub proof fn collected_heap_is_valid(before: Snapshot, after: Snapshot) {
  require before.is_valid(), is_collected(before, after)
  require after.object_count == needed_before(before, before.size())
  claim after.is_valid()

  kept = kept_positions(before, before.size())
  prove every to in 0..after.size() {
    after.is_object(after.owner(to))
      and after.owner(to) <= to < after.end(after.owner(to))
      and after.is_whole(after.owner(to))
  } by {
    word_moves_with_its_object(before, after, kept[to])
  }

  prove every to in 0..after.size() {
    if after.is_field(to) { after.is_value(after.word(to)) }
  } by {
    word_moves_with_its_object(before, after, kept[to])
    moved_field_is_valid(before, after, kept[to])
  }

  prove every root in before.roots {
    if root.is_followed() { is_needed(before, snapshot.target(root.bits)) }
  } by {
    root_is_needed(before, root)
  }

  counts_moved_objects(before, after, before.size())
}

pub proof fn survivors_were_reachable(before: Snapshot, after: Snapshot) {
  require before.is_valid(), is_collected(before, after)
  claim outcome.keeps_only_reachable(before, after)

  kept = kept_positions(before, before.size())
  prove every to in 0..after.size() {
    if after.is_object(to) {
      any object in 0..before.size() {
        new_position(before, object) == to
          and is_needed(before, object)
          and reach.is_reachable(before, object)
      }
    }
  } by {
    reach.needed_is_reachable(before, kept[to])
  }
}
