// The one form of some paths: their smallest deterministic automaton, which starts in state 0.
//
// It depends on nothing but what they permit. States are numbered as a breadth-first search meets
// them, trying unnamed fields first and the rest by id. A field has its own edge only if it leads
// somewhere else than an unnamed one does, so declaring more shapes changes nothing.
//
// A Machine takes its edge on any field as well as a field's own. That permits no more, since
// there's no way to say "any field but this": whatever may follow an unnamed field may follow all.
import ./automata { Edge, Machine, State, StateCount }
import ./errors { Error }
import ./node_set { NodeSet }
import ./path_graph { Graph }
import ./subsets { Moves, Subsets, unnamed }

// There can be millions of these, so they're kept small.
data Move { class: u32, to: u32 }

// The moves from a combination or a state, in the order of their classes.
type Row = List<Move>

// Returns none if the graph permits nothing.
pub fn smallest_machine(graph: Graph) -> Machine? fails Error {
  if graph.starts.is_empty() { return none }
  var subsets = Subsets(graph), edges = List<Edge>()
  subsets.arrive(NodeSet.of(graph.starts))
  rows = merge_alike(explore(edit subsets))
  for from, row in rows {
    for move in row {
      edge = Edge { from: State(from), field: none, to: State(move.to) }
      if move.class == unnamed { edges.push(edge) }
      for field in subsets.classes[move.class] { edges.push(Edge { ..edge, field }) }
    }
  }

  Machine(StateCount(rows.size), edges)
}

// Returns a row for each combination that can be reached, breadth first.
fn explore(edit subsets: Subsets) -> List<Row> fails Error {
  var rows = List<Row>(), moves = Moves()
  while rows.size < subsets.count() {
    subsets.find_moves(subsets.nodes_of(rows.size), edit moves)
    rows.push(subsets.classes_in(moves).map(class => {
      target = subsets.target(moves, class) else panic("a class that's named leads somewhere")
      Move { class: u32(class), to: u32(subsets.arrive(target)) }
    }))
  }

  rows
}

// Moore's algorithm: start with all the combinations in one state, and split those whose moves lead
// to different states. Each round but the last adds a state, so there are at most 32.
fn merge_alike(rows: [Row]) -> List<Row> fails Error {
  var states = List<State>.filled(rows.size, 0), count = 1
  loop {
    var merged = Map<Row, ()>()
    states = rows.map(row => {
      State.of(merged.position_or_insert(in_states(row, states), ())) else fail Error.too_large
    })

    if merged.size == count { return merged.keys() }
    count = merged.size
  }
}

// The row with states in place of combinations, less the moves that the unnamed one then implies.
fn in_states(row: Row, states: [State]) -> Row {
  var moves = Row(), implied: State? = none
  for move in row {
    to = states[move.to]
    if implied != to { moves.push(Move { ..move, to: u32(to) }) }
    if move.class == unnamed { implied = to }
  }

  moves
}
