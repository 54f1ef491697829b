import random

data Step { from: Node, class: Size, to: Node }

// Straight from the definition: drops each pair with a step that isn't matched, until none is left.
fn plain_simulated(steps: [Step], node_count: Size) -> List<List<Bool>> {
  by_node = List.filled_by(node_count, node => steps.filter(step => step.from == node))
  var simulates = List.filled(node_count, List.filled(node_count, true))
  loop {
    next = by_node.map(offered => by_node.map(needed => needed.all(step => {
      offered.any(answer => answer.class == step.class and simulates[answer.to][step.to])
    })))

    if next == simulates { return simulates }
    simulates = next
  }
}

test "a node simulates just the nodes whose every step it can match" (seed: Int) {
  var rng = random.new(seed)
  count = if rng.chance(0.1) { max_nodes } else { 1 + rng.below(12) }
  classes = List.filled_by(1 + rng.below(3), _ => rng.below(200))
  steps = List.filled_by(rng.below(4 * count), _ => {
    Step { from: rng.below(count), class: classes[rng.below(classes.size)], to: rng.below(count) }
  })

  var table = List.filled(count, List.filled(count, BitSet()))
  for step in steps { table[step.from][step.to].add(step.class) }
  found =
    find_simulated(table).map(mask => List.filled_by(count, node => ((mask >> node) & 1) == 1))
  expect found == plain_simulated(steps, count)
}
