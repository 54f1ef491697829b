// Some items for each node of a graph, all in one list. A text's rules can send a search anywhere
// among millions of nodes, and with a list for each node it would mostly wait for memory.
import ./node_set { Node }

// A node's items are those from its start to the next node's.
pub type ByNode<Item: Plain> { starts: List<u32>, items: List<Item> }

pub fn ByNode.new(node_count: Size, take entries: List<(Node, Item)>) -> ByNode<Item> {
  var starts = List<u32>.filled(node_count + 1, 0)
  for (node, _) in entries { starts[node + 1] += 1 }
  for node in 0..node_count { starts[node + 1] += starts[node] }
  entries.sort_by_int(((node, _)) => node)
  ByNode { starts, items: entries.map(((_, item)) => item) }
}

pub fn ByNode.at(self, node: Node) -> [Item] { @items[@starts[node]..@starts[node + 1]] }
