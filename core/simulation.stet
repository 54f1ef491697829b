// Finds the nodes of a small graph that add nothing to a combination.
//
// A Machine takes its edge on any field as well as a field's own, so even a smallest one can be in
// billions of combinations of states. But each has one state that simulates the rest: whatever
// step they take, it can take too, to a state that simulates theirs. Once a combination is filled
// out with all that it simulates, there's just one for each state.
import bitset { BitSet }
import ./node_set { Node }

// A bit for each node.
pub type Mask = u64

pub const max_nodes = 64

// Returns the nodes that each node simulates. `steps[from][to]` has the classes of fields that lead
// from one node to another.
//
// Each node is taken to simulate every other, until it can't match one of the other's steps. That
// can rule out thousands of pairs one after another, so each only reopens the steps that it bears
// on, and those are compared 64 classes at a time.
pub fn find_simulated(steps: [List<BitSet>]) -> List<Mask> {
  require 1 <= steps.size <= max_nodes

  count = steps.size
  targets = List.filled_by(count, from => mask_where(count, to => not steps[from][to].is_empty()))
  sources = List.filled_by(count, to => mask_where(count, from => has(targets[from], to)))
  var simulated = List.filled(count, mask_where(count, _ => true))

  // For each node, the nodes that have yet to show that they can match the steps to it.
  var in_doubt = copy simulated, matched = BitSet()
  while in_doubt.any(nodes => nodes != 0) {
    for to in 0..count {
      for node in nodes_in(replace(edit in_doubt[to], 0)) {
        others = simulated[node] & sources[to]
        if others == 0 { continue }
        matched.clear()
        for next in nodes_in(targets[node]) {
          if has(simulated[next], to) { matched.add_all(steps[node][next]) }
        }

        for other in nodes_in(others) {
          if matched.has_all(steps[other][to]) { continue }
          simulated[node] &= ~(u64(1) << other)
          in_doubt[other] |= sources[node]
        }
      }
    }
  }

  simulated
}

pub fn filled_out(nodes: Mask, simulated: [Mask]) -> Mask {
  var filled: Mask = 0
  for node in nodes_in(nodes) { filled |= simulated[node] }
  filled
}

fn has(nodes: Mask, node: Node) -> Bool { ((nodes >> node) & 1) == 1 }

fn mask_where(count: Size, is_in: fn(Node) -> Bool) -> Mask {
  var nodes: Mask = 0
  for node in 0..count { nodes |= u64(is_in(node)) << node }
  nodes
}

fn nodes_in(mask: Mask) -> Nodes { Nodes { rest: mask } }

type Nodes { rest: Mask }

Nodes is Iterator {
  fn next(edit self) -> Node? {
    if @rest == 0 { return none }
    lowest = @rest.trailing_zeros()
    @rest &= @rest - 1
    lowest
  }
}
