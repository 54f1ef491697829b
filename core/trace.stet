// Finds the objects and the links that some root's paths can reach.
//
// The unit of work is an object and the states that a path reaches it in. An object's header has a
// mask of the states that it has been visited in, so each pair of object and state is traced once,
// and an object that's reached again in a new state is traced for that state too.
import ./automata { Automata }
import ./batch { Batch }
import ./roots { Slot }
import ./shapes { Shapes }
import ./survivors { Survivors }
import ./word { Address, States }
import ./worklist { Worklist }

data Visit { address: Address, states: States }

type Tracer {
  batch: Batch,
  pending: Worklist<Visit>,
  // The objects whose masks have to be cleared before the next batch gives the bits a new meaning.
  visited: List<Address>,
  survivors: Survivors,
}

// Returns the objects that are reached, and marks each link that's followed as taken. The
// survivors' headers may be left with states in them.
pub fn trace_paths(
  edit words: [u64],
  roots: [Slot],
  shapes: Shapes,
  automata: Automata,
) -> Survivors {
  var tracer = Tracer {
    batch: Batch(shapes.field_names.size),
    pending: Worklist<Visit>.of([], Visit { address: 0, states: 0 }),
    visited: [],
    survivors: Survivors(words.size),
  }

  var starts = roots.filter(root => root.is_followed())
  starts.sort_by_int(root => root.paths.automaton)
  for group in starts.chunks_by(root => root.paths.automaton) {
    machine = automata.machines[group[0].paths.automaton]
    if not tracer.batch.has_room_for(machine) {
      tracer.drain(edit words, shapes, is_last_batch: false)
      tracer.start_next_batch(edit words)
    }

    shift = tracer.batch.add(machine)
    for root in group {
      states = root.paths.states << shift
      tracer.pending.push(Visit { address: word.address(root.bits), states })
    }
  }

  tracer.drain(edit words, shapes, is_last_batch: true)
  tracer.survivors.finish()
  tracer.survivors
}

fn Tracer.drain(edit self, edit words: [u64], shapes: Shapes, is_last_batch: Bool) {
  while @pending.next(words, visit => visit.address) is some(visit) {
    @visit(edit words, shapes, visit, is_last_batch)
  }
}

inline fn Tracer.visit(
  edit self,
  edit words: [u64],
  shapes: Shapes,
  visit: Visit,
  is_last_batch: Bool,
) {
  header = words[visit.address]
  seen = word.states(header)
  new_states = visit.states & ~seen
  if new_states == 0 { return }

  fields = shapes.extent(words, visit.address)
  words[visit.address] = word.with_states(header, seen | new_states)
  if seen == 0 {
    @survivors.keep(visit.address, fields.end)
    if not is_last_batch { @visited.push(visit.address) }
  }

  for at in fields.start..fields.end {
    bits = words[at]
    if not word.is_link(bits) { continue }
    states = @batch.step(new_states, fields.field_id(at))
    if states == 0 { continue }
    words[at] = word.taken(bits)
    @pending.push(Visit { address: word.address(bits), states })
  }
}

fn Tracer.start_next_batch(edit self, edit words: [u64]) {
  for address in @visited { words[address] = word.with_states(words[address], 0) }
  @visited.clear()
  @batch.clear()
}
