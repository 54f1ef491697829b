test "a node has just the items that it was given, in their order" (drawn: List<(u8, Int)>) {
  entries = drawn.map(((node, item)) => (Node(node % 8), item))
  by_node = ByNode<Int>.new(8, entries)
  for node in 0..8 {
    expect by_node.at(node) == entries.filter(entry => entry.0 == node).map(entry => entry.1)
  }
}
