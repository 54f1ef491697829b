// What a heap's roots may still read, and what plain tracing would reach. These are the definitions
// that a collection is proved against, so they use none of the collector's code.
import ./automata { Paths }
import ./roots { Slot }
import ./snapshot { Snapshot, target }
import ./word { has_state, max_states }

// One link of a path: its position in the heap, and the state that it's followed from.
spec data Hop { at: Int, from: Int }
spec data Route { hops: List<Hop> }

// The word at `at` is a link that takes a root's automaton from one state to another.
pub spec fn may_step(heap: Snapshot, root: Slot, from: Int, at: Int, to: Int) -> Bool {
  opaque

  claim if result {
    0 <= at < heap.size() and 0 <= from < max_states and 0 <= to < max_states
  }

  heap.holds_link(at) and heap.automata.allows(root.paths.automaton, from, heap.field_id(at), to)
}

pub spec fn starts_at(root: Slot, object: Int, state: Int) -> Bool {
  word.is_link(root.bits) and target(root.bits) == object and has_state(root.paths.states, state)
}

spec fn reaches_by(heap: Snapshot, root: Slot, hops: [Hop], object: Int, state: Int) -> Bool {
  hop = hops.last() else return starts_at(root, object, state)
  reaches_by(heap, root, hops[..hops.size - 1], heap.owner(hop.at), hop.from)
    and may_step(heap, root, hop.from, hop.at, state)
    and target(heap.word(hop.at)) == object
}

// Some path from the root gets to the object, with the root's automaton in this state.
pub spec fn reaches(heap: Snapshot, root: Slot, object: Int, state: Int) -> Bool {
  opaque

  any route: Route { reaches_by(heap, root, route.hops, object, state) }
}

// Some root's paths reach the object.
pub spec fn is_needed(heap: Snapshot, object: Int) -> Bool {
  opaque

  claim if result { 0 <= object < 1 << 61 }

  any root in heap.roots {
    any state in 0..max_states { reaches(heap, root, object, state) }
  }
}

// Some root's paths take the link that's at this position.
pub spec fn is_followed(heap: Snapshot, at: Int) -> Bool {
  opaque

  any root in heap.roots {
    any from in 0..max_states {
      reaches(heap, root, heap.owner(at), from)
        and any to in 0..max_states { may_step(heap, root, from, at, to) }
    }
  }
}

pub proof fn reaches_start(heap: Snapshot, root: Slot, object: Int, state: Int) {
  require starts_at(root, object, state)
  claim reaches(heap, root, object, state)
}

pub proof fn reaches_next(heap: Snapshot, root: Slot, from: Int, at: Int, to: Int) {
  require reaches(heap, root, heap.owner(at), from), may_step(heap, root, from, at, to)

  spec next = target(heap.word(at))
  claim reaches(heap, root, next, to)

  prove every route: Route {
    if reaches_by(heap, root, route.hops, heap.owner(at), from) { reaches(heap, root, next, to) }
  } by {
    by_route(heap, root, Route { hops: route.hops + [Hop { at, from }] }, next, to)
  }
}

proof fn by_route(heap: Snapshot, root: Slot, route: Route, object: Int, state: Int) {
  require reaches_by(heap, root, route.hops, object, state)
  claim reaches(heap, root, object, state)
}

// Induction on a path: a set that has a root's starts, and that no step leaves, has all it reaches.
pub proof fn reaches_only(heap: Snapshot, root: Slot, is_in: fn(Int, Int) -> Bool) {
  require is_closed(heap, root, is_in)
  claim every object: Int, state: Int {
    if reaches(heap, root, object, state) { is_in(object, state) }
  }

  prove every route: Route, object: Int, state: Int {
    if reaches_by(heap, root, route.hops, object, state) { is_in(object, state) }
  } by {
    route_stays_in(heap, root, route.hops, object, state, is_in)
  }
}

pub spec fn is_closed(heap: Snapshot, root: Slot, is_in: fn(Int, Int) -> Bool) -> Bool {
  (every state in 0..max_states {
    if starts_at(root, target(root.bits), state) { is_in(target(root.bits), state) }
  })
    and every at in 0..heap.size() {
      every from: Int, to: Int {
        if is_in(heap.owner(at), from) and may_step(heap, root, from, at, to) {
          is_in(target(heap.word(at)), to)
        }
      }
    }
}

proof fn route_stays_in(
  heap: Snapshot,
  root: Slot,
  hops: [Hop],
  object: Int,
  state: Int,
  is_in: fn(Int, Int) -> Bool,
) {
  require is_closed(heap, root, is_in), reaches_by(heap, root, hops, object, state)
  claim is_in(object, state)

  if hops.last() is some(hop) {
    route_stays_in(heap, root, hops[..hops.size - 1], heap.owner(hop.at), hop.from, is_in)
  }
}

// A root as a plain collector sees it.
pub spec fn unrestricted(root: Slot) -> Slot { Slot { ..root, paths: Paths.everything() } }

// Plain tracing would keep the object.
pub spec fn is_reachable(heap: Snapshot, object: Int) -> Bool {
  opaque

  any root in heap.roots { reaches(heap, unrestricted(root), object, 0) }
}

// That's so because `Paths.everything()` starts at any link, and follows every link.
pub proof fn plain_tracing_follows_everything(heap: Snapshot, root: Slot) {
  claim every object: Int, state: Int {
    starts_at(unrestricted(root), object, state)
      == (word.is_link(root.bits) and target(root.bits) == object and state == 0)
  }

  claim every from: Int, at: Int, to: Int {
    may_step(heap, unrestricted(root), from, at, to)
      == (heap.holds_link(at) and from == 0 and to == 0)
  }
}

pub proof fn root_is_reachable(heap: Snapshot, root: Slot) {
  require heap.roots.has(root), word.is_link(root.bits)
  claim is_reachable(heap, target(root.bits))
}

pub proof fn target_is_reachable(heap: Snapshot, at: Int) {
  require heap.holds_link(at), is_reachable(heap, heap.owner(at))
  claim is_reachable(heap, target(heap.word(at)))

  prove every root in heap.roots {
    if reaches(heap, unrestricted(root), heap.owner(at), 0) {
      reaches(heap, unrestricted(root), target(heap.word(at)), 0)
    }
  } by {
    reaches_next(heap, unrestricted(root), 0, at, 0)
  }
}

// A set that has the roots' objects, and that no link leaves, has all that plain tracing keeps.
pub proof fn reachable_only(heap: Snapshot, is_in: fn(Int) -> Bool) {
  require every root in heap.roots {
    if word.is_link(root.bits) { is_in(target(root.bits)) }
  }

  require every at in 0..heap.size() {
    if heap.holds_link(at) and is_in(heap.owner(at)) { is_in(target(heap.word(at))) }
  }

  claim every object: Int {
    if is_reachable(heap, object) { is_in(object) }
  }

  prove every root in heap.roots {
    every object: Int {
      if reaches(heap, unrestricted(root), object, 0) { is_in(object) }
    }
  } by {
    reaches_only(heap, unrestricted(root), (found, _) => is_in(found))
  }
}

pub proof fn root_is_needed(heap: Snapshot, root: Slot) {
  require heap.roots.has(root), word.is_link(root.bits), root.paths.states != 0
  claim is_needed(heap, target(root.bits))
}

pub proof fn followed_link_joins_needed_objects(heap: Snapshot, at: Int) {
  require is_followed(heap, at)
  claim heap.holds_link(at)
    and is_needed(heap, heap.owner(at))
    and is_needed(heap, target(heap.word(at)))

  prove every root: Slot, from: Int, to: Int {
    if reaches(heap, root, heap.owner(at), from) and may_step(heap, root, from, at, to) {
      reaches(heap, root, target(heap.word(at)), to)
    }
  } by {
    reaches_next(heap, root, from, at, to)
  }
}

// No automaton can keep an object that plain tracing would free.
pub proof fn needed_is_reachable(heap: Snapshot, object: Int) {
  require is_needed(heap, object)
  claim is_reachable(heap, object)

  prove every at in 0..heap.size() {
    if heap.holds_link(at) and is_reachable(heap, heap.owner(at)) {
      is_reachable(heap, target(heap.word(at)))
    }
  } by {
    target_is_reachable(heap, at)
  }

  prove every root in heap.roots {
    every state in 0..max_states {
      if reaches(heap, root, object, state) { is_reachable(heap, object) }
    }
  } by {
    if word.is_link(root.bits) { root_is_reachable(heap, root) }
    reaches_only(heap, root, (found, _) => is_reachable(heap, found))
  }
}
