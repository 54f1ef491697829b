import ./automata { Edge }

const field_ids = 3

type SmallState = Int where 0 <= it < 8
type SmallField = Int where 0 <= it < field_ids
type Edges = List<(SmallState, SmallField?, SmallState)>

fn machine_of(edges: Edges) -> Machine {
  Machine(8, edges.map(((from, field, to)) => Edge { from, field, to }))
}

test "automata that share a mask step as each would alone" (
  earlier: Edges,
  machines: [Edges; 4],
  states: States,
  field: SmallField,
) {
  var batch = Batch(field_ids), expected: States = 0
  _ = batch.add(machine_of(earlier))
  batch.clear()

  for index, edges in machines {
    shift = 8 * index
    expect batch.add(machine_of(edges)) == shift
    for (from, label, to) in edges {
      if (label is none or label == field) and ((states >> (shift + from)) & 1) == 1 {
        expected |= u32(1) << (shift + to)
      }
    }
  }

  expect batch.step(states, field) == expected
  expect not batch.has_room_for(Machine { state_count: 1, edges: [] })
}
