// Finds the nodes of a small graph that add nothing to a combination.
//
// A Machine takes its edge on any field as well as a field's own, so even a smallest one can be in
// billions of combinations of states. But each has one state that simulates the rest: whatever
// step they take, it can take too, to a state that simulates theirs. Once a combination is filled
// out with all that it simulates, there's just one for each state.

// A bit for each node.
pub type Mask = u64

pub const max_nodes = 64

// Returns the nodes that each node simulates. `targets` has a row for each class of fields, which
// says where it leads from each node.
pub fn find_simulated(targets: [List<Mask>], node_count: Size) -> List<Mask> {
  require 1 <= node_count <= max_nodes

  var simulated = List<Mask>.filled(node_count, u64.max_value() >> (max_nodes - node_count))
  loop {
    before = copy simulated
    for row in targets {
      for node in 0..node_count {
        matched = filled_out(row[node], simulated)
        for other, reached in row {
          if (reached & ~matched) != 0 { simulated[node] &= ~(u64(1) << other) }
        }
      }
    }

    if simulated == before { return simulated }
  }
}

pub fn filled_out(nodes: Mask, simulated: [Mask]) -> Mask {
  var rest = nodes, filled: Mask = 0
  while rest != 0 {
    filled |= simulated[rest.trailing_zeros()]
    rest &= rest - 1
  }

  filled
}
