// The visits that a trace still has to make, in an order that keeps them few.
//
// A visit adds another for each link that it follows, and an object can be visited once in each
// state. So in just any order, a link could have 32 visits waiting at once. The trace goes in
// rounds instead. An object's first visit is made as it comes up, and its later ones are put off
// until the next round, where they're made as one. A round then follows each link at most once, as
// plain tracing does, and automata that meet at an object go on from it together.
import ./word { Address, States, has_state, max_states }
import ./worklist { Worklist }

pub data Visit { address: Address, states: States }

pub type Agenda {
  this_round: Worklist<Visit>,
  // The objects to visit again, and by address, the states to visit them in. Many traces put
  // nothing off, so the table is empty until it's needed.
  revisits: Worklist<Address>,
  revisit_states: List<States>,
  // A round begins with all the revisits, and puts nothing off until they've been made.
  is_revisiting: Bool,
}
  claim every address, states in @revisit_states { states == 0 or @revisits.has(address) }

// Whether a visit to the object in this bit's state is still to come.
pub spec fn is_pending(agenda: Agenda, object: Int, bit: Int) -> Bool {
  opaque

  claim if result { 0 <= bit < max_states and 0 <= object <= 1 << 56 }

  agenda.is_listed(object, bit) or agenda.is_put_off(object, bit)
}

spec fn Agenda.is_listed(self, object: Int, bit: Int) -> Bool {
  opaque

  claim if result { 0 <= bit < max_states and 0 <= object <= 1 << 56 }

  any visit: Visit { @this_round.has(visit) and is_for(visit, object, bit) }
}

spec fn Agenda.is_put_off(self, object: Int, bit: Int) -> Bool {
  has_state(@revisit_states.get(object) else 0, bit)
}

pub spec fn is_for(visit: Visit?, object: Int, bit: Int) -> Bool {
  visit is some(Visit { address, states }) and address == object and has_state(states, bit)
}

pub fn Agenda.new() -> Agenda {
  claim every object: Int, bit: Int { not is_pending(result, object, bit) }

  Agenda {
    this_round: Worklist<Visit>.of([], Visit { address: 0, states: 0 }),
    revisits: Worklist<Address>.of([], 0),
    revisit_states: [],
    is_revisiting: false,
  }
}

pub inline fn Agenda.add(edit self, visit: Visit) {
  claim every object: Int, bit: Int {
    is_pending(self, object, bit)
      == (is_pending(old self, object, bit) or is_for(visit, object, bit))
  }

  @this_round.push(visit)
}

// Removes one visit, which may stand for several that were added. The headers among `words` say
// which states each object has been visited in.
pub inline fn Agenda.next(edit self, words: [u64]) -> Visit? {
  claim every object: Int, bit: Int {
    is_pending(old self, object, bit)
      == (is_pending(self, object, bit) or is_for(result, object, bit))
  }

  claim result is not none or every object: Int, bit: Int { not is_pending(self, object, bit) }

  if @is_revisiting and @next_revisit(words) is some(visit) { return visit }
  @is_revisiting = false

  while @next_listed(words) is some(visit) {
    invariant every object: Int, bit: Int {
      is_pending(self, object, bit) == is_pending(old self, object, bit)
    }

    seen = word.states(words[visit.address])
    if seen == 0 or (visit.states & ~seen) == 0 { return visit }
    @put_off(visit, words.size)
  }

  @is_revisiting = true
  @next_revisit(words)
}

inline fn Agenda.next_listed(edit self, words: [u64]) -> Visit? {
  claim every object: Int, bit: Int {
    (old self).is_listed(object, bit) == (@is_listed(object, bit) or is_for(result, object, bit))
  }

  claim result is not none or every object: Int, bit: Int { not @is_listed(object, bit) }

  @this_round.next(visit => prefetch(visit.address, words, @revisit_states))
}

inline fn Agenda.put_off(edit self, visit: Visit, heap_size: Size) {
  claim every object: Int, bit: Int {
    @is_put_off(object, bit) == ((old self).is_put_off(object, bit) or is_for(visit, object, bit))
  }

  if @revisit_states.is_empty() { @revisit_states = List<States>.filled(heap_size, 0) }
  if @revisit_states[visit.address] == 0 { @revisits.push(visit.address) }
  @revisit_states[visit.address] |= visit.states
}

inline fn Agenda.next_revisit(edit self, words: [u64]) -> Visit? {
  claim every object: Int, bit: Int {
    (old self).is_put_off(object, bit) == (@is_put_off(object, bit) or is_for(result, object, bit))
  }

  claim result is not none or every object: Int, bit: Int { not @is_put_off(object, bit) }

  address = try @revisits.next(object => prefetch(object, words, @revisit_states))
  Visit { address, states: replace(edit @revisit_states[address], 0) }
}

inline fn prefetch(object: Address, words: [u64], revisit_states: [States]) {
  words.prefetch(object)
  revisit_states.prefetch(object)
}
