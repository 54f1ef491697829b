// Why tracing the automata a batch at a time serves every root.
part of trace

// Roots can be added to the batch, as its trace hasn't begun.
spec fn Tracer.is_ready(self, words: [u64], shapes: Shapes) -> Bool {
  @is_sound(words, shapes, false)
    and @is_sound(words, shapes, true)
    and @lanes.size == @batch.states_used
    and (every bit, lane in @lanes { lane.shift <= bit })
    and every object, header in words {
      if @heap.is_object(object) { word.states(header) == 0 }
    }
}

// The root was served by an earlier batch, or is in this one.
spec fn Tracer.accounts_for(self, words: [u64], root: Slot) -> Bool {
  is_covered(@heap, root, @survivors, words)
    or any shift in 0..max_states { @has_started(words, root, shift) }
}

spec fn Tracer.has_started(self, words: [u64], root: Slot, shift: Int) -> Bool {
  opaque

  automaton = root.paths.automaton
  every state in 0..@heap.automata.state_count(automaton) {
    @lanes.get(shift + state) == Lane { automaton, shift }
      and (not has_state(root.paths.states, state)
        or @is_due(words, target(root.bits), shift + state))
  }
}

// Every object that the root's paths reach is a survivor, and every link that they take is marked.
spec fn is_covered(heap: Snapshot, root: Slot, survivors: Survivors, words: [u64]) -> Bool {
  opaque

  (every object: Int, state: Int {
    if reaches(heap, root, object, state) { survivors.is_start(object) }
  })
    and every at in 0..words.size {
      every from: Int, to: Int {
        if reaches(heap, root, heap.owner(at), from) and may_step(heap, root, from, at, to) {
          word.is_taken(words[at])
        }
      }
    }
}

spec fn with_lanes(lanes: [Lane], automaton: Int, count: Int) -> List<Lane> {
  lanes + range_list(0, count).map(_ => Lane { automaton, shift: lanes.size })
}

proof fn shift_loses_no_state(states: States, shift: Int) {
  require 0 <= shift < max_states
  require every state in 0..32 {
    if has_state(states, state) { state + shift < max_states }
  }

  claim (states <<% shift) >> shift == states
}

proof fn new_lanes_are_ready(before: Tracer, after: Tracer, words: [u64], automaton: Size) {
  spec heap = before.heap
  spec machine = heap.automata.machines[automaton]
  spec shift = before.lanes.size

  require before.is_ready(words, heap.shapes), automaton < heap.automata.machines.size
  require identical(after, Tracer { ..before, batch: after.batch, lanes: after.lanes })
  require after.lanes == with_lanes(before.lanes, automaton, machine.state_count)
  require after.batch.field_count() == before.batch.field_count()
  require every field in 0..after.batch.field_count() {
    every from: Int, to: Int {
      after.batch.leads(from, field, to)
        == (before.batch.leads(from, field, to)
          or leads(machine.edges, from - shift, field, to - shift))
    }
  }

  claim is_table_of(after.batch, after.lanes, heap.automata)
  claim after.wants_all_pending()
}

proof fn drained_batch_covers(
  before: Tracer,
  was: [u64],
  after: Tracer,
  now: [u64],
  root: Slot,
  is_last_batch: Bool,
) {
  spec heap = after.heap

  require identical(before.heap, heap), identical(before.lanes, after.lanes)
  require after.is_sound(now, heap.shapes, is_last_batch), after.carries_on(now, before, was)
  require every object: Int, bit: Int { not is_pending(after.pending, object, bit) }
  require heap.roots.has(root), before.accounts_for(was, root)

  claim is_covered(heap, root, after.survivors, now)

  prove every shift in 0..max_states {
    if before.has_started(was, root, shift) { is_covered(heap, root, after.survivors, now) }
  } by {
    started_root_is_covered(after, now, root, shift, is_last_batch)
  }
}

// With nothing pending, no step leaves the marked states, so they have all that the root reaches.
proof fn started_root_is_covered(
  tracer: Tracer,
  words: [u64],
  root: Slot,
  shift: Int,
  is_last_batch: Bool,
) {
  spec heap = tracer.heap

  require tracer.is_sound(words, heap.shapes, is_last_batch), 0 <= shift < max_states
  require every object: Int, bit: Int { not is_pending(tracer.pending, object, bit) }
  require heap.roots.has(root),
    not word.is_link(root.bits) or tracer.has_started(words, root, shift)

  claim is_covered(heap, root, tracer.survivors, words)

  prove every at: Int, from: Int, to: Int {
    if word.is_link(root.bits) and may_step(heap, root, from, at, to) {
      tracer.batch.leads(shift + from, heap.field_id(at), shift + to)
    }
  } by {
    word_has_owner(heap, at)
  }

  prove every at: Int, from: Int, to: Int {
    if word.is_link(root.bits)
        and is_marked(words, heap.owner(at), shift + from)
        and may_step(heap, root, from, at, to) {
      word.is_taken(words[at])
        and heap.is_object(target(heap.word(at)))
        and is_marked(words, target(heap.word(at)), shift + to)
    }
  }

  reaches_only(
    heap,
    root,
    (object, state) => word.is_link(root.bits)
      and heap.is_object(object)
      and is_marked(words, object, shift + state),
  )
}

proof fn groups_have_every_root(roots: [Slot]) {
  spec groups = roots.chunks_by(root => root.paths.automaton)

  decreases roots.size

  claim every root in roots {
    any group in groups { group.has(root) }
  }

  claim every group in groups {
    every root in group {
      roots.has(root) and root.paths.automaton == group[0].paths.automaton
    }
  }

  if groups.first() is some(first) { groups_have_every_root(roots[first.size..]) }
}

proof fn covered_roots_need_no_more(heap: Snapshot, survivors: Survivors, words: [u64]) {
  require every root in heap.roots {
    if root.is_followed() { is_covered(heap, root, survivors, words) }
  }

  claim every object: Int {
    if is_needed(heap, object) { survivors.is_start(object) }
  }

  claim every at in 0..words.size {
    if is_followed(heap, at) { word.is_taken(words[at]) }
  }

  prove every root in heap.roots {
    every object: Int, state: Int {
      if reaches(heap, root, object, state) { root.is_followed() }
    }
  } by {
    reaches_only(heap, root, (_, _) => root.is_followed())
  }
}

proof fn trace_leaves_garbage_alone(tracer: Tracer, words: [u64]) {
  spec heap = tracer.heap

  require tracer.is_sound(words, heap.shapes, true)

  claim is_garbage_untouched(words, heap)

  prove every at, bits in words {
    if heap.is_object(at) and not is_needed(heap, at) { bits == heap.word(at) }
  } by {
    object_is_whole(heap, at)
  }

  prove every at in 0..words.size {
    if is_followed(heap, at) { is_needed(heap, heap.owner(at)) }
  }
}
