// A set of a graph's nodes. Thousands are kept at once, some with one node of a million and some
// with most of them, so it's a bitmap that leaves out its empty words.

pub type Node = Size

const block_size = 64

data Block { index: Size, bits: u64 }

fn Block.of(node: Node) -> Block {
  Block { index: node / block_size, bits: u64(1) << (node % block_size) }
}

// A node that's alone in its block takes a quarter of the room in `loners`. The first block is
// always kept whole, for `mask`.
fn Block.is_loner(self) -> Bool { @index > 0 and @bits.is_power_of_two() }

// Both lists are in order and no block is empty, so sets with the same nodes are equal. A set can't
// be added to, since making room for a node would take time for every block after it.
pub type NodeSet { blocks: List<Block> = [], loners: List<u32> = [] }

pub fn NodeSet.of(nodes: [Node]) -> NodeSet {
  var builder = Builder((nodes.max() else 0) + 1)
  for node in nodes { builder.add(node) }
  builder.finish()
}

pub fn NodeSet.of_mask(bits: u64) -> NodeSet {
  require bits != 0

  NodeSet { blocks: [Block { index: 0, bits }] }
}

// Only for a set of some of the first 64 nodes.
pub fn NodeSet.mask(self) -> u64 {
  [Block { index: 0, bits }] = @blocks else panic("the set doesn't fit in a mask")
  bits
}

pub fn NodeSet.word_count(self) -> Size { @blocks.size + @loners.size }

pub fn NodeSet.nodes(self) -> List<Node> {
  var nodes = @loners.map(node => Node(node))
  for block in @blocks {
    var rest = block.bits
    while rest != 0 {
      nodes.push(block.index * block_size + rest.trailing_zeros())
      rest &= rest - 1
    }
  }

  nodes
}

// Nodes on their way to a set, in blocks that may repeat or be out of order. There can be too many
// piles at once for each to be a Builder. One that stays in a single block allocates nothing.
pub type Pile { earlier: List<Block>, latest: Block }

pub fn Pile.new() -> Pile { Pile { earlier: [], latest: Block { index: 0, bits: 0 } } }

pub fn Pile.is_empty(self) -> Bool { @latest.bits == 0 }

pub fn Pile.add(edit self, node: Node) { @add_block(Block.of(node)) }

fn Pile.add_block(edit self, block: Block) {
  if block.index == @latest.index {
    @latest.bits |= block.bits
  } else {
    if not @is_empty() { @earlier.push(@latest) }
    @latest = block
  }
}

pub fn Pile.clear(edit self) {
  @earlier.clear()
  @latest.bits = 0
}

// Makes one set after another. It has a word for every block of the graph, so adding a node takes
// the same time in any order, and `used` lists those that aren't empty.
pub type Builder { words: List<u64>, used: List<Size> }

pub fn Builder.new(node_count: Size) -> Builder {
  Builder { words: List<u64>.filled(node_count.ceil_div(block_size), 0), used: [] }
}

// Returns whether the node is new.
pub fn Builder.add(edit self, node: Node) -> ignorable Bool { @add_block(Block.of(node)) }

pub fn Builder.add_all(edit self, set: NodeSet) {
  for block in set.blocks { _ = @add_block(block) }
  for node in set.loners { @add(node) }
}

pub fn Builder.add_pile(edit self, pile: Pile) {
  for block in pile.earlier { _ = @add_block(block) }
  if not pile.is_empty() { _ = @add_block(pile.latest) }
}

// Joins the pile's repeated blocks. The builder has to be empty, and is left so.
pub fn Builder.compact(edit self, edit pile: Pile) {
  if pile.earlier.is_empty() { return }
  @add_pile(pile)
  pile.clear()
  for index in @used {
    pile.add_block(Block { index, bits: replace(edit @words[index], 0) })
  }

  @used.clear()
}

// Returns whether any of its nodes is new.
fn Builder.add_block(edit self, block: Block) -> Bool {
  before = @words[block.index]
  if before == 0 { @used.push(block.index) }
  @words[block.index] = before | block.bits
  (block.bits & ~before) != 0
}

// Returns the nodes that were added, and starts again with none.
pub fn Builder.finish(edit self) -> NodeSet {
  var set = NodeSet {}
  @used.sort_by_int(index => index)
  for index in @used {
    block = Block { index, bits: replace(edit @words[index], 0) }
    if block.is_loner() {
      set.loners.push(u32(index * block_size + block.bits.trailing_zeros()))
    } else {
      set.blocks.push(block)
    }
  }

  @used.clear()
  set
}
