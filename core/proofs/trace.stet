// Why a trace finds just what the roots' paths reach.
part of trace

// What one bit of the masks stands for: the state `bit - shift` of an automaton.
spec data Lane { automaton: Int, shift: Int }

spec fn is_marked(words: [u64], object: Int, bit: Int) -> Bool {
  0 <= object < words.size and has_state(word.states(words[object]), bit)
}

// The object has been visited in this bit's state, or will be.
spec fn Tracer.is_due(self, words: [u64], object: Int, bit: Int) -> Bool {
  is_marked(words, object, bit) or is_pending(@pending, object, bit)
}

// Some root's paths reach the object in this bit's state.
spec fn is_wanted(heap: Snapshot, lanes: [Lane], object: Int, bit: Int) -> Bool {
  opaque

  claim if result {
    heap.is_object(object) and 0 <= bit < lanes.size and is_needed(heap, object)
  }

  heap.is_object(object)
    and lanes.get(bit) is some(lane)
    and 0 <= bit - lane.shift < max_states
    and any root in heap.roots {
      root.paths.automaton == lane.automaton and reaches(heap, root, object, bit - lane.shift)
    }
}

spec fn leads_from(batch: Batch, states: States, field: Int, to: Int) -> Bool {
  opaque

  claim if result { 0 <= to < max_states }

  any from in 0..max_states { has_state(states, from) and batch.leads(from, field, to) }
}

// The table joins two bits just if they're states of one automaton, which allows that step.
spec fn is_table_of(batch: Batch, lanes: [Lane], automata: Automata) -> Bool {
  opaque

  every field in 0..batch.field_count() {
    every from: Int, to: Int {
      batch.leads(from, field, to) == lanes_lead(lanes, automata, from, field, to)
    }
  }
}

spec fn lanes_lead(lanes: [Lane], automata: Automata, from: Int, field: Int, to: Int) -> Bool {
  lanes.get(from) is some(lane)
    and lanes.get(to) == lane
    and automata.allows(lane.automaton, from - lane.shift, field, to - lane.shift)
}

// Each step from a marked state has been taken, and its target is due.
spec fn Tracer.has_no_loose_ends(self, words: [u64]) -> Bool {
  opaque

  every at in 0..words.size {
    every from: Int, to: Int {
      if @heap.holds_link(at)
          and is_marked(words, @heap.owner(at), from)
          and @batch.leads(from, @heap.field_id(at), to) {
        word.is_taken(words[at]) and @is_due(words, target(@heap.word(at)), to)
      }
    }
  }
}

// An object with a mark is a survivor, and is listed if there's another batch to clear it for.
spec fn Tracer.has_noted_marks(self, words: [u64], is_last_batch: Bool) -> Bool {
  (every object in @visited { @heap.is_object(object) }) and every object in 0..words.size {
    if @heap.is_object(object) and word.states(words[object]) != 0 {
      @survivors.is_start(object) and (is_last_batch or @visited.has(object))
    }
  }
}

spec fn Tracer.wants_all_pending(self) -> Bool {
  every object: Int, bit: Int {
    if is_pending(@pending, object, bit) { is_wanted(@heap, @lanes, object, bit) }
  }
}

// What's true before and after each visit.
spec fn Tracer.is_sound(self, words: [u64], shapes: Shapes, is_last_batch: Bool) -> Bool {
  opaque

  @heap.is_valid()
    and identical(shapes, @heap.shapes)
    and @batch.field_count() == shapes.field_names.size
    and is_table_of(@batch, @lanes, @heap.automata)
    and is_marked_copy(words, @heap)
    and keeps_only_needed(@survivors, @heap)
    and @wants_all_pending()
    and @has_noted_marks(words, is_last_batch)
    and @has_no_loose_ends(words)
}

// No survivor has been dropped since an earlier point, and no taken link has lost its mark.
spec fn keeps_findings(
  survivors: Survivors,
  words: [u64],
  earlier: Survivors,
  earlier_words: [u64],
  heap: Snapshot,
) -> Bool {
  words.size == earlier_words.size
    and (every object: Int {
      if earlier.is_start(object) { survivors.is_start(object) }
    })
    and every at in 0..words.size {
      if heap.holds_link(at) and word.is_taken(earlier_words[at]) { word.is_taken(words[at]) }
    }
}

spec fn Tracer.carries_on(self, words: [u64], earlier: Tracer, earlier_words: [u64]) -> Bool {
  keeps_findings(@survivors, words, earlier.survivors, earlier_words, @heap)
    and every object: Int, bit: Int {
      if earlier.is_due(earlier_words, object, bit) and @heap.is_object(object) {
        @is_due(words, object, bit)
      }
    }
}

// A step from a wanted state is one that some root's paths take.
proof fn step_is_wanted(heap: Snapshot, lanes: [Lane], from: Int, at: Int, to: Int) {
  require heap.has_valid_fields(), heap.holds_link(at), is_wanted(heap, lanes, heap.owner(at), from)
  require lanes_lead(lanes, heap.automata, from, heap.field_id(at), to)
  claim is_followed(heap, at) and is_wanted(heap, lanes, target(heap.word(at)), to)

  lane = lanes[from]
  prove every root in heap.roots {
    if root.paths.automaton == lane.automaton
        and reaches(heap, root, heap.owner(at), from - lane.shift) {
      may_step(heap, root, from - lane.shift, at, to - lane.shift)
        and reaches(heap, root, target(heap.word(at)), to - lane.shift)
    }
  } by {
    reaches_next(heap, root, from - lane.shift, at, to - lane.shift)
  }
}

// Following a link of this object in one of these states leads to the state `to`.
spec fn Tracer.steps(self, object: Int, states: States, at: Int, to: Int) -> Bool {
  @heap.owner(at) == object
    and @heap.holds_link(at)
    and leads_from(@batch, states, @heap.field_id(at), to)
}

// What a visit does, in an object's new states, counting from before it left the agenda.
spec fn is_visit(
  before: Tracer,
  was: [u64],
  object: Int,
  states: States,
  after: Tracer,
  now: [u64],
) -> Bool {
  identical(after.heap, before.heap)
    and identical(after.lanes, before.lanes)
    and identical(after.batch, before.batch)
    and now.size == was.size
    and 0 <= object < was.size
    and (every bit in 0..max_states {
      if has_state(states, bit) { is_pending(before.pending, object, bit) }
    })
    and word.shape(now[object]) == word.shape(was[object])
    and (every bit in 0..max_states {
      is_marked(now, object, bit) == (is_marked(was, object, bit) or has_state(states, bit))
    })
    and (every at in 0..was.size {
      at == object
        or now[at] == was[at]
        or (now[at] == word.taken(was[at])
          and any to in 0..max_states { before.steps(object, states, at, to) })
    })
    and (every at in 0..was.size {
      every to in 0..max_states {
        if before.steps(object, states, at, to) {
          word.is_taken(now[at]) and is_pending(after.pending, target(before.heap.word(at)), to)
        }
      }
    })
    and (every other: Int, bit: Int {
      if is_pending(before.pending, other, bit) {
        is_pending(after.pending, other, bit) or (other == object and is_marked(now, object, bit))
      }
    })
    and every other: Int, bit: Int {
      if is_pending(after.pending, other, bit) {
        is_pending(before.pending, other, bit) or any at in 0..was.size {
          before.steps(object, states, at, bit) and target(before.heap.word(at)) == other
        }
      }
    }
}

proof fn visit_is_sound(
  before: Tracer,
  was: [u64],
  object: Int,
  states: States,
  after: Tracer,
  now: [u64],
) {
  spec heap = before.heap

  require heap.has_valid_fields(), heap.is_object(object), is_marked_copy(was, heap)
  require is_table_of(before.batch, before.lanes, heap.automata), before.wants_all_pending()
  require is_visit(before, was, object, states, after, now)

  claim is_marked_copy(now, heap)
  claim after.wants_all_pending()

  prove every at: Int, from: Int, to: Int {
    if heap.owner(at) == object
        and heap.holds_link(at)
        and has_state(states, from)
        and before.batch.leads(from, heap.field_id(at), to) {
      is_followed(heap, at) and is_wanted(heap, before.lanes, target(heap.word(at)), to)
    }
  } by {
    step_is_wanted(heap, before.lanes, from, at, to)
  }
}

proof fn visit_is_complete(
  before: Tracer,
  was: [u64],
  object: Int,
  states: States,
  after: Tracer,
  now: [u64],
) {
  spec heap = before.heap

  require heap.is_valid(),
    heap.is_object(object),
    was.size == heap.size(),
    before.has_no_loose_ends(was)
  require is_visit(before, was, object, states, after, now)

  claim every other in 0..was.size {
    if heap.is_object(other) and other != object { now[other] == was[other] }
  }

  claim every at in 0..was.size {
    if heap.holds_link(at) and word.is_taken(was[at]) { word.is_taken(now[at]) }
  }

  claim every other: Int, bit: Int {
    if before.is_due(was, other, bit) and heap.is_object(other) { after.is_due(now, other, bit) }
  }

  claim after.has_no_loose_ends(now)

  prove every at in 0..was.size {
    if heap.holds_link(at) {
      heap.is_object(heap.owner(at)) and heap.is_object(target(heap.word(at)))
    }
  }
}

// What `follow_links` has done, once it has dealt with the fields before `end`.
spec fn has_followed(
  was: [u64],
  before: Agenda,
  batch: Batch,
  fields: Extent,
  states: States,
  end: Int,
  now: [u64],
  after: Agenda,
) -> Bool {
  now.size == was.size
    and (every at in 0..was.size {
      now[at] == was[at]
        or (fields.start <= at < end
          and word.is_link(was[at])
          and now[at] == word.taken(was[at])
          and any to in 0..max_states { leads_from(batch, states, fields.id_at(at), to) })
    })
    and (every at in fields.start..min(end, was.size) {
      every to in 0..max_states {
        if word.is_link(was[at]) and leads_from(batch, states, fields.id_at(at), to) {
          word.is_taken(now[at]) and is_pending(after, target(was[at]), to)
        }
      }
    })
    and (every object: Int, bit: Int {
      if is_pending(before, object, bit) { is_pending(after, object, bit) }
    })
    and every object: Int, bit: Int {
      if is_pending(after, object, bit) {
        is_pending(before, object, bit) or any at in fields.start..min(end, was.size) {
          word.is_link(was[at])
            and target(was[at]) == object
            and leads_from(batch, states, fields.id_at(at), bit)
        }
      }
    }
}
