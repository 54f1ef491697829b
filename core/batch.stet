// Several automata, side by side in one mask, so that a single trace serves them all.
import ./automata { Machine, State, only }
import ./shapes { FieldId }
import ./word { States, max_states }

// For one field, the states that each state leads to.
type Row = [States; max_states]

pub type Batch {
  // The first row is for the fields that no automaton here singles out.
  rows: List<Row>,
  row_of_field: List<Size>,
  fields_with_rows: List<FieldId>,
  states_used: Size,
}

pub fn Batch.new(field_ids: Size) -> Batch {
  Batch {
    rows: [[0; max_states]],
    row_of_field: List<Size>.filled(field_ids, 0),
    fields_with_rows: [],
    states_used: 0,
  }
}

pub fn Batch.has_room_for(self, machine: Machine) -> Bool {
  @states_used + machine.state_count <= max_states
}

// Returns how far the machine's states are shifted in this batch's masks.
pub fn Batch.add(edit self, machine: Machine) -> State {
  require @has_room_for(machine)

  shift = @states_used
  @states_used += machine.state_count
  for edge in machine.edges {
    (from, to) = (shift + edge.from, only(shift + edge.to))
    if edge.field is some(field) {
      row = @own_row(field)
      @rows[row][from] |= to
    } else {
      for edit row in @rows { row[from] |= to }
    }
  }

  shift
}

fn Batch.own_row(edit self, field: FieldId) -> Size {
  if @row_of_field[field] == 0 {
    @row_of_field[field] = @rows.size
    @rows.push(@rows[0])
    @fields_with_rows.push(field)
  }

  @row_of_field[field]
}

pub fn Batch.clear(edit self) {
  for field in @fields_with_rows { @row_of_field[field] = 0 }
  @fields_with_rows.clear()
  @rows.truncate(1)
  @rows[0] = [0; max_states]
  @states_used = 0
}

// The states that following a field leads to, from any of these.
pub inline fn Batch.step(self, states: States, field: FieldId) -> States {
  step_by(@rows[@row_of_field[field]], states)
}

inline fn step_by(row: Row, states: States) -> States {
  claim every to in 0..max_states {
    has(result, to) == any from in 0..max_states { has(states, from) and has(row[from], to) }
  }

  var rest = states, reached: States = 0
  while rest != 0 {
    invariant (rest & ~states) == 0
    invariant every to in 0..max_states {
      has(reached, to)
        == any from in 0..max_states { has(states & ~rest, from) and has(row[from], to) }
    }

    reached |= row[rest.trailing_zeros()]
    rest &= rest - 1
  }

  reached
}

spec fn has(states: States, state: State) -> Bool { ((states >> state) & 1) == 1 }
