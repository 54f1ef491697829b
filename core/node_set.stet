// A set of a graph's nodes. Thousands are kept at once, some with one node of a million and some
// with most of them, so it's a bitmap that leaves out its empty words.

pub type Node = Size

const block_size = 64

data Block { index: Size, bits: u64 }

// The blocks are in order and none is empty, so sets with the same nodes are equal.
pub type NodeSet { blocks: List<Block> }

pub fn NodeSet.new() -> NodeSet { NodeSet { blocks: [] } }

pub fn NodeSet.of(nodes: [Node]) -> NodeSet {
  var set = NodeSet()
  for node in nodes { set.add(node) }
  set
}

pub fn NodeSet.of_mask(bits: u64) -> NodeSet {
  require bits != 0

  NodeSet { blocks: [Block { index: 0, bits }] }
}

// Only for a set of some of the first 64 nodes.
pub fn NodeSet.mask(self) -> u64 {
  [Block { index: 0, bits }] = @blocks else panic("the set doesn't fit in a mask")
  bits
}

// Returns whether the node is new.
pub fn NodeSet.add(edit self, node: Node) -> ignorable Bool {
  @add_block(Block { index: node / block_size, bits: u64(1) << (node % block_size) })
}

pub fn NodeSet.add_all(edit self, other: NodeSet) {
  if @blocks.is_empty() {
    @blocks = other.blocks
  } else {
    for block in other.blocks { _ = @add_block(block) }
  }
}

pub fn NodeSet.word_count(self) -> Size { @blocks.size }

// Returns whether any of its nodes is new.
fn NodeSet.add_block(edit self, added: Block) -> Bool {
  at = @blocks.partition_point(block => block.index < added.index)
  if @blocks.get(at)?.index != added.index { @blocks.insert(at, Block { ..added, bits: 0 }) }
  is_new = (added.bits & ~@blocks[at].bits) != 0
  @blocks[at].bits |= added.bits
  is_new
}

pub fn NodeSet.nodes(self) -> List<Node> {
  var nodes = List<Node>()
  for block in @blocks {
    var rest = block.bits
    while rest != 0 {
      nodes.push(block.index * block_size + rest.trailing_zeros())
      rest &= rest - 1
    }
  }

  nodes
}
