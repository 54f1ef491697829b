// Finds the objects and the links that some root's paths can reach.
//
// The unit of work is an object and the states that a path reaches it in. An object's header has a
// mask of the states that it has been visited in, so each pair of object and state is traced once,
// and an object that's reached again in a new state is traced for that state too.
part proofs/trace, proofs/batches

import ./agenda { Agenda, Visit, is_pending }
import ./automata { Automata, Machine, leads }
import ./batch { Batch }
import ./marks { is_garbage_untouched, is_marked_copy, is_traced, keeps_only_needed }
import ./reach {
  is_followed, is_needed, may_step, reaches, reaches_next, reaches_only, reaches_start,
}
import ./roots { Slot }
import ./shapes { Extent, Shapes }
import ./snapshot { Snapshot, object_is_whole, target, word_has_owner }
import ./survivors { Survivors }
import ./word { Address, States, has_state, max_states }

type Tracer {
  batch: Batch,
  pending: Agenda,
  // The objects whose masks have to be cleared before the next batch gives the bits a new meaning.
  visited: List<Address>,
  survivors: Survivors,
  // The heap as it was before the trace.
  heap: ProofOnly<Snapshot>,
  lanes: ProofOnly<List<Lane>>,
}

// Returns the objects that are reached, and marks each link that's followed as taken. The
// survivors' headers may be left with states in them.
internal fn trace_paths(
  edit words: [u64],
  roots: [Slot],
  shapes: Shapes,
  automata: Automata,
  heap: ProofOnly<Snapshot>,
) -> Survivors {
  proved require heap.words == words and heap.roots == roots
  proved require identical(heap.shapes, shapes) and identical(heap.automata, automata)
  claim if heap.is_valid() {
    is_traced(words, result, heap) and is_garbage_untouched(words, heap)
  }

  var tracer = Tracer {
    batch: Batch(shapes.field_names.size),
    pending: Agenda(),
    visited: [],
    survivors: Survivors(words.size),
    heap,
    lanes: proof_only([]),
  }

  starts = followed_roots(roots)
  groups = starts.chunks_by(root => root.paths.automaton)
  proof groups_have_every_root(starts)
  for done, group in groups {
    invariant identical(tracer.heap, heap)
    invariant if heap.is_valid() { tracer.is_ready(words, shapes) }
    invariant every earlier in groups[..done] {
      every root in earlier {
        if heap.is_valid() { tracer.accounts_for(words, root) }
      }
    }

    machine = automata.machines[group[0].paths.automaton]
    if not tracer.batch.has_room_for(machine) {
      tracer.drain(edit words, shapes, is_last_batch: false)
      tracer.start_next_batch(edit words)
    }

    tracer.add_roots(machine, group, proof_only(words))
  }

  prove every root in starts {
    if heap.is_valid() { tracer.accounts_for(words, root) }
  }

  tracer.drain(edit words, shapes, is_last_batch: true)
  proof if heap.is_valid() {
    covered_roots_need_no_more(heap, tracer.survivors, words)
    trace_leaves_garbage_alone(tracer, words)
  }

  tracer.survivors.finish()
  tracer.survivors
}

// The roots that have anything to trace, with those that share an automaton together.
fn followed_roots(roots: [Slot]) -> List<Slot> {
  claim every root in result { roots.has(root) and root.is_followed() }
  claim every root in roots {
    if root.is_followed() { result.has(root) }
  }

  var starts = roots.filter(root => root.is_followed())
  starts.sort_by_int(root => root.paths.automaton)
  starts
}

// Adds a machine to the batch, along with a first visit for each of the roots that use it.
fn Tracer.add_roots(edit self, machine: Machine, group: [Slot], words: ProofOnly<List<u64>>) {
  require not group.is_empty()
  spec heap = old @heap
  spec automaton = group[0].paths.automaton
  spec was_ready = (old self).is_ready(words, heap.shapes)
    and heap.automata.machines.get(automaton) == machine
    and every root in group {
      heap.roots.has(root) and root.is_followed() and root.paths.automaton == automaton
    }

  claim if was_ready { @is_ready(words, heap.shapes) }
  claim every root: Slot {
    if was_ready and (group.has(root) or (old self).accounts_for(words, root)) {
      @accounts_for(words, root)
    }
  }

  shift = @batch.add(machine)
  @lanes = proof_only(with_lanes(@lanes, automaton, machine.state_count))
  proof if was_ready { new_lanes_are_ready(old self, self, words, automaton) }

  for done, root in group {
    invariant if was_ready { @wants_all_pending() }
    invariant every object: Int, bit: Int {
      if is_pending(old @pending, object, bit) { is_pending(@pending, object, bit) }
    }

    invariant every earlier in group[..done] {
      if was_ready { @has_started(words, earlier, shift) }
    }

    // The root's states are among its machine's, so the shift can't overflow.
    proof if was_ready { shift_loses_no_state(root.paths.states, shift) }

    states = root.paths.states << shift

    prove every bit in 0..max_states {
      if was_ready and has_state(states, bit) { is_wanted(heap, @lanes, target(root.bits), bit) }
    } by {
      reaches_start(heap, root, target(root.bits), bit - shift)
    }

    add_visit(edit @pending, root.bits, states)
  }
}

fn Tracer.drain(edit self, edit words: [u64], shapes: Shapes, is_last_batch: Bool) {
  spec was_sound = (old self).is_sound(old words, shapes, is_last_batch)
  claim if was_sound {
    @is_sound(words, shapes, is_last_batch) and @carries_on(words, old self, old words)
  }

  claim every root in @heap.roots {
    if was_sound and (old self).accounts_for(old words, root) {
      is_covered(@heap, root, @survivors, words)
    }
  } by {
    drained_batch_covers(old self, old words, self, words, root, is_last_batch)
  }

  claim every object: Int, bit: Int { not is_pending(@pending, object, bit) }

  while @visit_next(edit words, shapes, is_last_batch) {
    // Nothing needless has been marked, and every step from a marked state is marked or pending.
    invariant if was_sound {
      @is_sound(words, shapes, is_last_batch) and @carries_on(words, old self, old words)
    }
  }
}

// Returns false if there was nothing left to visit.
inline fn Tracer.visit_next(
  edit self,
  edit words: [u64],
  shapes: Shapes,
  is_last_batch: Bool,
) -> Bool {
  spec was_sound = (old self).is_sound(old words, shapes, is_last_batch)
  claim if was_sound { @is_sound(words, shapes, is_last_batch) }
  claim if was_sound { @carries_on(words, old self, old words) }
  claim result or every object: Int, bit: Int { not is_pending(@pending, object, bit) }

  visit = @pending.next(words) else return false
  header = words[visit.address]
  seen = word.states(header)
  new_states = visit.states & ~seen
  prove every bit in 0..max_states {
    has_state(new_states, bit) == (has_state(visit.states, bit) and not has_state(seen, bit))
  }

  if new_states == 0 { return true }

  fields = shapes.extent(words, visit.address)
  proof if was_sound {
    prove is_pending(old @pending, visit.address, new_states.trailing_zeros())
    object_is_whole(@heap, visit.address)
    prove @heap.is_extent(visit.address, fields)
  }

  words[visit.address] = word.with_states(header, seen | new_states)
  if seen == 0 {
    @survivors.keep(visit.address, fields.end)
    if not is_last_batch { @visited.push(visit.address) }
  }

  prove if was_sound {
    every at in fields.start..fields.end {
      @heap.owner(at) == visit.address
        and word.is_link(words[at]) == @heap.holds_link(at)
        and target(words[at]) == target(@heap.word(at))
        and fields.id_at(at) == @heap.field_id(at)
    }
  }

  follow_links(edit words, edit @pending, @batch, fields, new_states)
  proof if was_sound {
    prove is_visit(old self, old words, visit.address, new_states, self, words)
    visit_is_sound(old self, old words, visit.address, new_states, self, words)
    visit_is_complete(old self, old words, visit.address, new_states, self, words)
  }

  true
}

inline fn add_visit(edit pending: Agenda, link: u64, states: States) {
  claim every object: Int, bit: Int {
    is_pending(pending, object, bit)
      == (is_pending(old pending, object, bit)
        or (object == target(link) and has_state(states, bit)))
  }

  pending.add(Visit { address: word.address(link), states })
}

// Takes each of an object's links that one of these states has a transition on.
inline fn follow_links(
  edit words: [u64],
  edit pending: Agenda,
  batch: Batch,
  fields: Extent,
  states: States,
) {
  claim has_followed(old words, old pending, batch, fields, states, fields.end, words, pending)

  for at in fields.start..fields.end {
    bits = words[at]
    if not word.is_link(bits) { continue }
    next = batch.step(states, fields.field_id(at))
    prove every to in 0..max_states {
      has_state(next, to) == leads_from(batch, states, fields.id_at(at), to)
    }

    if next == 0 { continue }
    words[at] = word.taken(bits)
    add_visit(edit pending, bits, next)
  }
}

fn Tracer.start_next_batch(edit self, edit words: [u64]) {
  spec heap = old @heap
  spec was_drained = (old self).is_sound(old words, heap.shapes, false)
    and every object: Int, bit: Int { not is_pending(old @pending, object, bit) }
  claim if was_drained { @is_ready(words, heap.shapes) }
  claim every root: Slot {
    if was_drained and is_covered(heap, root, @survivors, old words) {
      is_covered(heap, root, @survivors, words)
    }
  }

  for done, address in @visited {
    invariant every at, was in old words {
      words[at] == if @visited[..done].has(at) { word.with_states(was, 0) } else { was }
    }

    words[address] = word.with_states(words[address], 0)
  }

  @visited.clear()
  @batch.clear()
  @lanes = proof_only([])
}
