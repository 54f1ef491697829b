// Small state machines that say which sequences of fields may still be followed.
//
// Every state accepts, since a program that follows a path has also followed each prefix of it. So
// a path is permitted if some run of the machine gets to its end. A state may have several
// transitions on one field.
import ./errors { Error }
import ./shapes { FieldId, Shape, Shapes }
import ./word { States, has_state, max_states }

// The fields that a transition follows.
pub type Label =
  // One field of a record. An array's items can't be told apart, so they need :every_field.
  | field(Shape, Int)
  | every_field(Shape)
  // Every field of every shape, including shapes that are added later.
  | anything

internal spec fn Label.names(self, field: Int, known: Shapes) -> Bool {
  match self {
    :field(shape, index) => known.layouts.get(shape.id) is some(layout)
      and layout.has(field)
      and field == layout.first_field + index
    :every_field(shape) => known.layouts.get(shape.id) is some(layout) and layout.has(field)
    :anything => true
  }
}

// In state `from`, a program may follow a field that `label` names, and is then in state `to`.
pub data Transition { from: Int, label: Label, to: Int }

pub fn Transition.new(from: Int, label: Label, to: Int) -> Transition {
  Transition { from, label, to }
}

// Use an Automaton and its Paths only with the heap that they came from.
pub type Automaton { id: Size, pub readonly state_count: StateCount }

pub type State = Int where 0 <= it < max_states
pub type StateCount = Int where 1 <= it <= max_states

// The paths that may be followed from a root: an automaton, and the states that it may be in.
pub type Paths { internal automaton: Size, internal states: States }

pub Paths is Equal

pub spec fn Automaton.machine_id(self) -> Int { @id }

pub spec fn Paths.machine_id(self) -> Int { @automaton }

pub spec fn Paths.is_in(self, state: Int) -> Bool { has_state(@states, state) }

pub spec fn Paths.is_empty(self) -> Bool { @states == 0 }

// The paths that begin in one state. One automaton can serve many roots, with a state for each.
pub fn Automaton.paths(self, start: State = 0) -> Paths {
  claim if start < @state_count {
    result.automaton == @id
      and every state: Int { has_state(result.states, state) == (state == start) }
  } else {
    result == Paths.object_only()
  }

  // A state that no transition mentions has no way out, and no bit in this automaton's masks.
  if start >= @state_count { return Paths.object_only() }
  Paths { automaton: @id, states: only(start) }
}

// A heap always has these two automata, with one state each. One follows every field, and one none.
const plain_automaton = 0
const empty_automaton = 1

// Keeps all that the root reaches, as a plain collector would.
pub fn Paths.everything() -> Paths { Paths { automaton: plain_automaton, states: only(0) } }

// Keeps the root's own object, with its shape and its numbers, and nothing beyond it.
pub fn Paths.object_only() -> Paths { Paths { automaton: empty_automaton, states: only(0) } }

// For a root that's never used again. Even its own link is poisoned.
pub fn Paths.nothing() -> Paths { Paths { automaton: plain_automaton, states: 0 } }

pub proof fn ready_made_paths_do_as_they_say(all: Automata, field: FieldId, to: State) {
  claim all.may_lead(Paths.everything(), field, to) == Paths.everything().is_in(to)
  claim not all.may_lead(Paths.object_only(), field, to)
  claim not Paths.everything().is_empty() and not Paths.object_only().is_empty()
  claim Paths.nothing().is_empty()
}

pub fn only(state: State) -> States {
  claim every other: Int { has_state(result, other) == (other == state) }

  u32(1) << state
}

// A transition on one field, or on any field if that's none.
pub data Edge { from: State, field: FieldId?, to: State }

// Edges are sorted by this, with those on any field first.
fn Edge.field_key(self) -> Int { @field else any_field_key }

const any_field_key = -1

pub data Machine { state_count: StateCount, edges: List<Edge> }
  where (every edge in edges { edge.from < state_count and edge.to < state_count })
    and are_in_field_order(edges)

fn are_in_field_order(edges: [Edge]) -> Bool {
  every at in 1..edges.size { edges[at - 1].field_key() <= edges[at].field_key() }
}

// The same edges make the same machine, in any order and however often each is given.
pub fn Machine.new(state_count: StateCount, take edges: List<Edge>) -> Machine {
  claim result.state_count == state_count
  claim every edge in result.edges { (old edges).has(edge) }
  claim every edge in old edges { result.edges.has(edge) }

  edges.sort_by(edge => (edge.field_key(), edge.from, edge.to))
  edges.dedup()
  Machine { state_count, edges }
}

// An automaton may name every field of a large program, so this doesn't read all of its edges.
fn Machine.edges_on(self, field_key: Int) -> [Edge] {
  claim every edge in result { @edges.has(edge) and edge.field_key() == field_key }
  claim every edge in @edges {
    if edge.field_key() == field_key { result.has(edge) }
  }

  start = @edges.partition_point(edge => edge.field_key() < field_key)
  end = @edges.partition_point(edge => edge.field_key() <= field_key)
  @edges[start..end]
}

// Whether following a field can take a machine with these edges from one state to another.
pub spec fn leads(edges: [Edge], from: Int, field: Int, to: Int) -> Bool {
  any edge in edges {
    edge.from == from and edge.to == to and (edge.field else field) == field
  }
}

// The same, for the transitions that a user writes.
pub spec fn permits(
  transitions: [Transition],
  known: Shapes,
  from: Int,
  field: Int,
  to: Int,
) -> Bool {
  any each in transitions {
    each.from == from and each.to == to and each.label.names(field, known)
  }
}

// `ids` finds a machine that has been added before. Roots that share a machine share its mask bits,
// so the collector traces what they have in common only once. The edges alone wouldn't do as a key,
// since a transition on a record without fields adds states but no edge.
pub type Automata { pub readonly machines: List<Machine>, ids: Map<Machine, Size> }
  claim every machine, id in @ids { @machines.get(id) == machine }
  claim every id, machine in @machines { @ids.get(machine) == id }
  claim @machines.size >= 2
  claim @machines[plain_automaton].edges == [Edge { from: 0, field: none, to: 0 }]
  claim @machines[empty_automaton].edges.is_empty()

pub spec fn Automata.allows(self, automaton: Int, from: Int, field: Int, to: Int) -> Bool {
  opaque

  claim if result {
    0 <= from < @state_count(automaton) and 0 <= to < @state_count(automaton)
  }

  @machines.get(automaton) is some(machine) and leads(machine.edges, from, field, to)
}

// Whether following a field can take these paths' automaton to the state `to`.
pub spec fn Automata.may_lead(self, paths: Paths, field: Int, to: Int) -> Bool {
  any from in 0..max_states {
    paths.is_in(from) and @allows(paths.automaton, from, field, to)
  }
}

pub spec fn Automata.state_count(self, automaton: Int) -> Int {
  claim 0 <= result <= max_states

  @machines.get(automaton)?.state_count else 0
}

pub spec fn Automata.has_automaton(self, automaton: Automaton) -> Bool {
  @state_count(automaton.id) == automaton.state_count
}

// The paths name one of these machines, and only states that it has.
pub spec fn Automata.has_paths(self, paths: Paths) -> Bool {
  paths.automaton < @machines.size and every state in 0..max_states {
    if has_state(paths.states, state) { state < @state_count(paths.automaton) }
  }
}

pub fn Automata.new() -> Automata {
  plain = Machine { state_count: 1, edges: [Edge { from: 0, field: none, to: 0 }] }
  empty = Machine { state_count: 1, edges: [] }
  ids = Map.of_pairs([(plain, Size(plain_automaton)), (empty, Size(empty_automaton))])
  Automata { machines: [plain, empty], ids }
}

pub fn Automata.add(edit self, transitions: [Transition], known: Shapes) -> Automaton fails Error {
  claim if fails { identical(self, old self) }
  claim (old @machines).is_prefix_of(@machines)
  claim if succeeds { @has_automaton(result) }
  claim if succeeds {
    every from: Int, field: Int, to: Int {
      @allows(result.id, from, field, to) == permits(transitions, known, from, field, to)
    }
  }

  var edges = List<Edge>(), state_count: StateCount = 1
  for done, transition in transitions {
    invariant every from: Int, field: Int, to: Int {
      leads(edges, from, field, to) == permits(transitions[..done], known, from, field, to)
    }

    from = State.of(transition.from) else fail :state_out_of_range(transition.from)
    to = State.of(transition.to) else fail :state_out_of_range(transition.to)
    state_count = max(state_count, max(from, to) + 1)
    add_edges(edit edges, from, fields_of(transition.label, known), to)
  }

  Automaton { id: @intern(Machine(state_count, edges)), state_count }
}

// Returns the paths from a machine's state 0, or nothing if there's no machine.
pub fn Automata.add_machine(edit self, machine: Machine?) -> Paths {
  claim (old @machines).is_prefix_of(@machines) and @has_paths(result)
  claim if machine is some(added) {
    @machines.get(result.automaton) == added and result.states == only(0)
  } else {
    result == Paths.nothing()
  }

  claim if machine is some(added) and (old @machines).has(added) { @machines == old @machines }

  added = machine else return Paths.nothing()
  Paths { automaton: @intern(added), states: only(0) }
}

fn Automata.intern(edit self, take machine: Machine) -> Size {
  id = @ids.get_or_insert(machine, @machines.size)
  if id == @machines.size { @machines.push(machine) }
  id
}

fn add_edges(edit edges: List<Edge>, from: State, fields: [FieldId?], to: State) {
  claim every edge in edges {
    (old edges).has(edge) or (edge.from == from and edge.to == to)
  }

  claim every start: Int, field: Int, end: Int {
    leads(edges, start, field, end)
      == (leads(old edges, start, field, end)
        or (start == from and end == to and covers(fields, field)))
  }

  for each in fields { edges.push(Edge { from, field: each, to }) }
}

pub spec fn covers(fields: [FieldId?], field: Int) -> Bool {
  any each in fields { (each else field) == field }
}

pub fn fields_of(label: Label, known: Shapes) -> List<FieldId?> fails Error {
  claim if succeeds {
    every field: Int { label.names(field, known) == covers(result, field) }
  }

  match label {
    :field(shape, index) => {
      layout = known.layout(shape)
      if layout.is_array { fail :array_item_in_label(known.name(shape)) }
      if not 0 <= index < layout.field_ids { fail :no_such_field(known.name(shape), index) }
      [layout.first_field + index]
    }
    :every_field(shape) => {
      layout = known.layout(shape)
      fields = List<FieldId?>.filled_by(layout.field_ids, index => layout.first_field + index)
      prove every field: Int {
        if layout.has(field) { fields[field - layout.first_field] == field }
      }

      fields
    }
    :anything => [none]
  }
}

// What's left of some paths once a field has been followed, or none if no path begins with it.
pub fn Automata.after(self, paths: Paths, field: FieldId) -> Paths? {
  claim if result is some(rest) {
    rest.automaton == paths.automaton and rest.states != 0 and @has_paths(rest)
  }

  claim every to in 0..max_states {
    (result is some(rest) and has_state(rest.states, to)) == @may_lead(paths, field, to)
  }

  machine = @machines[paths.automaton]
  states = targets(machine.edges_on(any_field_key), paths.states)
    | targets(machine.edges_on(field), paths.states)
  if states == 0 { none } else { Paths { ..paths, states } }
}

// What's left of some paths once any one of a label's fields has been followed.
pub fn Automata.after_label(self, paths: Paths, label: Label, known: Shapes) -> Paths fails Error {
  claim if succeeds {
    result.automaton == paths.automaton and every to in 0..max_states {
      result.is_in(to)
        == any field: Int { label.names(field, known) and @may_lead(paths, field, to) }
    }
  }

  fields = fields_of(label, known)
  var states: States = 0
  for done, each in fields {
    invariant every to in 0..max_states {
      has_state(states, to) == any field: Int {
        covers(fields[..done], field) and @may_lead(paths, field, to)
      }
    }

    states |= @states_after(paths, each)
  }

  Paths { ..paths, states }
}

// A field that's none stands for any.
fn Automata.states_after(self, paths: Paths, taken: FieldId?) -> States {
  claim every to in 0..max_states {
    has_state(result, to)
      == any field: Int { (taken else field) == field and @may_lead(paths, field, to) }
  }

  if taken is some(field) { return @after(paths, field)?.states else 0 }
  edges = @machines[paths.automaton].edges
  prove every edge in edges {
    @allows(paths.automaton, edge.from, edge.field else 0, edge.to)
  }

  targets(edges, paths.states)
}

// The states that these edges lead to, from any of `states`.
fn targets(edges: [Edge], states: States) -> States {
  claim every to in 0..max_states {
    has_state(result, to) == any edge in edges { has_state(states, edge.from) and edge.to == to }
  }

  var reached: States = 0
  for edge in edges {
    if (states & only(edge.from)) != 0 { reached |= only(edge.to) }
  }

  reached
}
