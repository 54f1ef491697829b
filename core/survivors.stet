// The words that a collection keeps, with a bit for each word of the heap.
//
// Survivors slide down in order, so a word's new position is the number of bits before its own.
// That needs no forwarding pointers and no second heap, and garbage is skipped without being read.

const block_size = 64

// `kept_before` counts the bits of all the earlier blocks, once `finish` has been called.
data Block { bits: u64, kept_before: Size }

pub type Survivors { blocks: List<Block> }

pub fn Survivors.new(heap_size: Size) -> Survivors {
  Survivors { blocks: List.filled(heap_size / block_size + 1, Block { bits: 0, kept_before: 0 }) }
}

// Keeps the words in start..end.
pub inline fn Survivors.keep(edit self, start: Size, end: Size) {
  var index = start / block_size, from_start = ~bits_below(start)
  while index < end / block_size {
    @blocks[index].bits |= from_start
    from_start = u64.max_value()
    index += 1
  }

  @blocks[index].bits |= from_start & bits_below(end)
}

pub fn Survivors.has(self, at: Size) -> Bool {
  ((@blocks[at / block_size].bits >> (at % block_size)) & 1) == 1
}

// Returns the first word that's kept at or after `at`.
pub inline fn Survivors.next_from(self, at: Size) -> Size? {
  var index = at / block_size
  var bits = @blocks[index].bits & ~bits_below(at)
  while bits == 0 {
    index += 1
    bits = (try @blocks.get(index)).bits
  }

  index * block_size + bits.trailing_zeros()
}

// Call this after the last `keep`, and before `new_position`.
pub fn Survivors.finish(edit self) {
  var total = 0
  for edit block in @blocks {
    block.kept_before = total
    total += block.bits.count_ones()
  }
}

// Where `slide` will put the word that's now at `at`.
pub inline fn Survivors.new_position(self, at: Size) -> Size {
  block = @blocks[at / block_size]
  block.kept_before + (block.bits & bits_below(at)).count_ones()
}

// Removes the words that aren't kept.
pub fn Survivors.slide(self, edit words: List<u64>) {
  var to = 0
  for index, block in @blocks {
    from = index * block_size
    if block.bits == u64.max_value() {
      if from != to { words.copy_items(from, to, block_size) }
      to += block_size
      continue
    }

    var rest = block.bits
    while rest != 0 {
      words[to] = words[from + rest.trailing_zeros()]
      to += 1
      rest &= rest - 1
    }
  }

  words.truncate(to)
}

// The bits of a word's block that stand for earlier words.
fn bits_below(at: Size) -> u64 { (u64(1) << (at % block_size)) - 1 }
