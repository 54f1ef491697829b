test "a set has the nodes that were added, whatever their order" (nodes: List<u16>) {
  var set = NodeSet(), plain = Set<Node>()
  for node in nodes + nodes { expect set.add(node) == plain.add(node) }
  expect set.nodes() == plain.keys().sorted()
  expect set == NodeSet.of(plain.keys().reversed())
}

test "adding a set adds each of its nodes" (a: List<u16>, b: List<u16>) {
  (first, second) = (a.map(node => Node(node)), b.map(node => Node(node)))
  var set = NodeSet.of(first)
  set.add_all(NodeSet.of(second))
  expect set == NodeSet.of(first + second)
}
