// Small state machines that say which sequences of fields may still be followed.
//
// Every state accepts, since a program that follows a path has also followed each prefix of it. So
// a path is permitted if some run of the machine gets to its end. A state may have several
// transitions on one field.
import ./errors { Error }
import ./shapes { FieldId, Shape, Shapes }
import ./word { States, max_states }

// The fields that a transition follows.
pub type Label =
  // One field of a record. An array's items can't be told apart, so they need :every_field.
  | field(Shape, Int)
  | every_field(Shape)
  // Every field of every shape, including shapes that are added later.
  | anything

// In state `from`, a program may follow a field that `label` names, and is then in state `to`.
pub data Transition { from: Int, label: Label, to: Int }

pub fn Transition.new(from: Int, label: Label, to: Int) -> Transition {
  Transition { from, label, to }
}

// Use an Automaton and its Paths only with the heap that they came from.
pub type Automaton { id: Size, pub readonly state_count: StateCount }

pub type State = Int where 0 <= it < max_states
pub type StateCount = Int where 1 <= it <= max_states

// The paths that may be followed from a root: an automaton, and the states that it may be in.
pub type Paths { internal automaton: Size, internal states: States }

pub Paths is Equal

// The paths that begin in one state. One automaton can serve many roots, with a state for each.
pub fn Automaton.paths(self, start: State = 0) -> Paths {
  // A state that no transition mentions has no way out, and no bit in this automaton's masks.
  if start >= @state_count { return Paths.object_only() }
  Paths { automaton: @id, states: only(start) }
}

// A heap always has these two automata, with one state each. One follows every field, and one none.
const plain_automaton = 0
const empty_automaton = 1

// Keeps all that the root reaches, as a plain collector would.
pub fn Paths.everything() -> Paths { Paths { automaton: plain_automaton, states: only(0) } }

// Keeps the root's own object, with its shape and its numbers, and nothing beyond it.
pub fn Paths.object_only() -> Paths { Paths { automaton: empty_automaton, states: only(0) } }

// For a root that's never used again. Even its own link is poisoned.
pub fn Paths.nothing() -> Paths { Paths { automaton: plain_automaton, states: 0 } }

pub fn only(state: State) -> States { u32(1) << state }

// A transition on one field, or on any field if that's none.
pub data Edge { from: State, field: FieldId?, to: State }

pub data Machine { state_count: StateCount, edges: List<Edge> }

// `ids` finds a machine that has been added before. Roots that share a machine share its mask bits,
// so the collector traces what they have in common only once. The edges alone wouldn't do as a key,
// since a transition on a record without fields adds states but no edge.
pub type Automata { pub readonly machines: List<Machine>, ids: Map<Machine, Size> }

pub fn Automata.new() -> Automata {
  plain = Machine { state_count: 1, edges: [Edge { from: 0, field: none, to: 0 }] }
  empty = Machine { state_count: 1, edges: [] }
  ids = Map.of_pairs([(plain, Size(plain_automaton)), (empty, Size(empty_automaton))])
  Automata { machines: [plain, empty], ids }
}

pub fn Automata.add(edit self, transitions: [Transition], known: Shapes) -> Automaton fails Error {
  var edges = List<Edge>(), state_count: StateCount = 1
  for transition in transitions {
    from = State.of(transition.from) else fail :state_out_of_range(transition.from)
    to = State.of(transition.to) else fail :state_out_of_range(transition.to)
    state_count = max(state_count, max(from, to) + 1)
    for field in fields_of(transition.label, known) { edges.push(Edge { from, field, to }) }
  }

  machine = Machine { state_count, edges }
  id = @ids.get_or_insert(machine, @machines.size)
  if id == @machines.size { @machines.push(machine) }
  Automaton { id, state_count }
}

fn fields_of(label: Label, known: Shapes) -> List<FieldId?> fails Error {
  match label {
    :field(shape, index) => {
      layout = known.layout(shape)
      if layout.is_array { fail :array_item_in_label(known.name(shape)) }
      if not 0 <= index < layout.field_ids { fail :no_such_field(known.name(shape), index) }
      [layout.first_field + index]
    }
    :every_field(shape) => {
      layout = known.layout(shape)
      List<FieldId?>.filled_by(layout.field_ids, index => layout.first_field + index)
    }
    :anything => [none]
  }
}

// What's left of some paths once a field has been followed, or none if no path begins with it.
pub fn Automata.after(self, paths: Paths, field: FieldId) -> Paths? {
  var states: States = 0
  for edge in @machines[paths.automaton].edges {
    is_on_field = edge.field is none or edge.field == field
    if is_on_field and (paths.states & only(edge.from)) != 0 { states |= only(edge.to) }
  }

  if states == 0 { none } else { Paths { ..paths, states } }
}
