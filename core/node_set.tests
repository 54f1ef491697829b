test "a set has the nodes that were added, whatever their order" (nodes: List<u16>) {
  var builder = Builder(1 << 16), plain = Set<Node>()
  for node in nodes + nodes { expect builder.add(node) == plain.add(node) }
  set = builder.finish()
  expect set.nodes().sorted() == plain.keys().sorted()
  expect set.word_count() == Set.of(nodes.map(node => node / 64)).size
  expect set == NodeSet.of(plain.keys().reversed())
}

test "adding a set adds each of its nodes" (a: List<u16>, b: List<u16>) {
  (first, second) = (a.map(node => Node(node)), b.map(node => Node(node)))
  var builder = Builder(1 << 16)
  builder.add_all(NodeSet.of(first))
  builder.add_all(NodeSet.of(second))
  expect builder.finish() == NodeSet.of(first + second)

  // Nothing is left over for the next set.
  builder.add_all(NodeSet.of(second))
  expect builder.finish() == NodeSet.of(second)
}

test "a compacted pile has the same nodes, and each block once" (drawn: List<u16>) {
  nodes = (drawn + drawn).map(node => Node(node))
  var pile = Pile(), builder = Builder(1 << 16)
  pile.add(0)
  pile.clear()
  for node in nodes { pile.add(node) }
  builder.compact(edit pile)
  expect pile.earlier.size + Int(not pile.is_empty()) == NodeSet.of(nodes).word_count()
  expect builder.finish().word_count() == 0
  builder.add_pile(pile)
  expect builder.finish() == NodeSet.of(nodes)
}
