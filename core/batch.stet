// Several automata, side by side in one mask, so that a single trace serves them all.
import ./automata { Machine, State, leads, only }
import ./shapes { FieldId }
import ./word { States, has_state, max_states }

// For one field, the states that each state leads to.
type Row = [States; max_states]

pub type Batch {
  // The first row is for the fields that no automaton here singles out.
  rows: List<Row>,
  row_of_field: List<Size>,
  fields_with_rows: List<FieldId>,
  pub readonly states_used: Size,
}
  claim @rows.size > 0 and @states_used <= max_states
  claim every field, row in @row_of_field {
    row < @rows.size and (row == 0 or @fields_with_rows.has(field))
  }
  // Only the first row is shared.
  claim every field, row in @row_of_field {
    every other, other_row in @row_of_field { row == 0 or row != other_row or field == other }
  }

pub spec fn Batch.field_count(self) -> Int { @row_of_field.size }

// Whether the table takes one bit of a mask to another, along a field.
pub spec fn Batch.leads(self, from: Int, field: Int, to: Int) -> Bool {
  opaque

  claim if result {
    0 <= from < max_states and 0 <= to < max_states and 0 <= field < @field_count()
  }

  0 <= from < max_states
    and 0 <= field < @row_of_field.size
    and @row_of_field[field] < @rows.size
    and has_state(@rows[@row_of_field[field]][from], to)
}

pub fn Batch.new(field_ids: Size) -> Batch {
  claim result.states_used == 0 and result.field_count() == field_ids
  claim every from: Int, field: Int, to: Int { not result.leads(from, field, to) }

  Batch {
    rows: [[0; max_states]],
    row_of_field: List<Size>.filled(field_ids, 0),
    fields_with_rows: [],
    states_used: 0,
  }
}

pub fn Batch.has_room_for(self, machine: Machine) -> Bool {
  @states_used + machine.state_count <= max_states
}

// Returns how far the machine's states are shifted in this batch's masks.
pub fn Batch.add(edit self, machine: Machine) -> State {
  require @has_room_for(machine)
  claim result == old @states_used and @states_used == result + machine.state_count
  claim @field_count() == (old self).field_count()

  // The table gains the machine's edges, among the machine's own bits, and nothing else.
  claim every field in 0..@field_count() {
    every from: Int, to: Int {
      @leads(from, field, to)
        == ((old self).leads(from, field, to)
          or leads(machine.edges, from - result, field, to - result))
    }
  }

  shift = @states_used
  @states_used += machine.state_count
  for edge in machine.edges { @add_edge(shift + edge.from, edge.field, shift + edge.to) }

  shift
}

fn Batch.add_edge(edit self, start: State, label: FieldId?, end: State) {
  claim @field_count() == (old self).field_count()
  claim every field in 0..@field_count() {
    every from: Int, to: Int {
      @leads(from, field, to)
        == ((old self).leads(from, field, to)
          or (from == start and to == end and (label else field) == field))
    }
  }

  if label is some(field) {
    row = @own_row(field)
    @rows[row][start] |= only(end)
  } else {
    for edit row in @rows { row[start] |= only(end) }
  }
}

fn Batch.own_row(edit self, field: FieldId) -> Size {
  claim result != 0
    and @row_of_field.get(field) == result
    and @field_count() == (old self).field_count()
  claim every from: Int, other: Int, to: Int {
    @leads(from, other, to) == (old self).leads(from, other, to)
  }

  if @row_of_field[field] == 0 {
    @row_of_field[field] = @rows.size
    @rows.push(@rows[0])
    @fields_with_rows.push(field)
  }

  @row_of_field[field]
}

pub fn Batch.clear(edit self) {
  claim @states_used == 0 and @field_count() == (old self).field_count()
  claim every from: Int, field: Int, to: Int { not @leads(from, field, to) }

  for field in @fields_with_rows { @row_of_field[field] = 0 }

  @fields_with_rows.clear()
  @rows.truncate(1)
  @rows[0] = [0; max_states]
  @states_used = 0
}

// The states that following a field leads to, from any of these.
pub inline fn Batch.step(self, states: States, field: FieldId) -> States {
  claim every to in 0..max_states {
    has_state(result, to)
      == any from in 0..max_states { has_state(states, from) and @leads(from, field, to) }
  }

  step_by(@rows[@row_of_field[field]], states)
}

inline fn step_by(row: Row, states: States) -> States {
  claim every to in 0..max_states {
    has_state(result, to)
      == any from in 0..max_states { has_state(states, from) and has_state(row[from], to) }
  }

  var rest = states, reached: States = 0
  while rest != 0 {
    invariant (rest & ~states) == 0
    invariant every to in 0..max_states {
      has_state(reached, to) == any from in 0..max_states {
        has_state(states & ~rest, from) and has_state(row[from], to)
      }
    }

    reached |= row[rest.trailing_zeros()]
    rest &= rest - 1
  }

  reached
}
