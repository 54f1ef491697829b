// Why a permitted path can be walked in step through a heap and its collected copy.
import ./automata { Paths }
import ./outcome { is_collected, is_cut, is_moved_link, new_position, survives }
import ./reach { is_followed, is_needed, may_step, reaches, reaches_next }
import ./roots { Slot }
import ./snapshot { Snapshot, target }
import ./word { max_states }

// A walk from the root has got to a value, and has these paths left.
pub spec fn is_on_path(heap: Snapshot, root: Slot, bits: u64, rest: Paths) -> Bool {
  opaque

  rest.automaton == root.paths.automaton and not rest.is_empty() and every state in 0..max_states {
    if word.is_link(bits) and rest.is_in(state) { reaches(heap, root, target(bits), state) }
  }
}

// A value from before a collection, and the same value after it.
pub spec fn are_counterparts(heap: Snapshot, was: u64, now: u64) -> Bool {
  heap.is_value(was)
    and if word.is_link(was) {
      is_needed(heap, target(was)) and is_moved_link(heap, was, now)
    } else {
      now == was
    }
}

pub proof fn walk_starts(heap: Snapshot, root: Slot) {
  require heap.roots.has(root), not root.paths.is_empty()
  claim is_on_path(heap, root, root.bits, root.paths)
  claim if word.is_link(root.bits) { is_needed(heap, target(root.bits)) }

  prove every state in 0..max_states {
    if word.is_link(root.bits) and root.paths.is_in(state) {
      reaches(heap, root, target(root.bits), state)
    }
  }
}

pub proof fn walk_goes_on(
  heap: Snapshot,
  root: Slot,
  link: u64,
  paths: Paths,
  at: Int,
  rest: Paths,
) {
  require heap.roots.has(root), word.is_link(link), is_on_path(heap, root, link, paths)
  require heap.is_field(at), heap.owner(at) == target(link)
  require rest.automaton == paths.automaton, not rest.is_empty()
  require every to in 0..max_states {
    if rest.is_in(to) { heap.automata.may_lead(paths, heap.field_id(at), to) }
  }

  claim is_on_path(heap, root, heap.word(at), rest)
  claim if heap.holds_link(at) { is_followed(heap, at) }

  prove every from: Int, to: Int {
    if heap.holds_link(at)
        and paths.is_in(from)
        and heap.automata.allows(paths.automaton, from, heap.field_id(at), to) {
      may_step(heap, root, from, at, to)
        and reaches(heap, root, target(heap.word(at)), to)
        and is_followed(heap, at)
    }
  } by {
    reaches_next(heap, root, from, at, to)
  }
}

pub proof fn kept_field_is_the_same(before: Snapshot, after: Snapshot, at: Int) {
  require before.is_valid(), is_collected(before, after)
  require before.is_field(at), survives(before, at), not is_cut(before, at)
  claim are_counterparts(before, before.word(at), after.word(new_position(before, at)))

  if before.holds_link(at) { reach.followed_link_joins_needed_objects(before, at) }
}
