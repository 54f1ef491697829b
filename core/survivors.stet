// The words that a collection keeps, with a bit for each word of the heap.
//
// Survivors slide down in order, so a word's new position is the number of bits before its own.
// That needs no forwarding pointers and no second heap, and garbage is skipped without being read.

const block_size = 64

// `bits` has every word of a survivor, and `starts` has just its first. `kept_before` counts the
// bits of all the earlier blocks, once `finish` has been called.
data Block { bits: u64 = 0, starts: u64 = 0, kept_before: Size = 0 }

pub type Survivors { blocks: List<Block> }

pub fn Survivors.new(heap_size: Size) -> Survivors {
  Survivors { blocks: List.filled(heap_size / block_size + 1, Block {}) }
}

// Keeps the object whose words are start..end.
pub inline fn Survivors.keep(edit self, start: Size, end: Size) {
  var index = start / block_size, from_start = ~bits_below(start)
  @blocks[index].starts |= u64(1) << (start % block_size)
  while index < end / block_size {
    @blocks[index].bits |= from_start
    from_start = u64.max_value()
    index += 1
  }

  @blocks[index].bits |= from_start & bits_below(end)
}

pub fn Survivors.has(self, at: Size) -> Bool {
  ((@blocks[at / block_size].bits >> (at % block_size)) & 1) == 1
}

// Visits each survivor's address, in order. Taking the addresses from a bitmap is faster than
// adding up the objects' sizes, as no visit has to wait for the one before.
pub inline fn Survivors.each(self, visit: fn(Size)) {
  for index, block in @blocks {
    var rest = block.starts
    while rest != 0 {
      visit(index * block_size + rest.trailing_zeros())
      rest &= rest - 1
    }
  }
}

pub fn Survivors.count(self) -> Size { @blocks.sum(block => block.starts.count_ones()) }

// Call this after the last `keep`, and before `new_position`.
pub fn Survivors.finish(edit self) {
  var total = 0
  for edit block in @blocks {
    block.kept_before = total
    total += block.bits.count_ones()
  }
}

// Where `slide` will put the word that's now at `at`.
pub inline fn Survivors.new_position(self, at: Size) -> Size {
  block = @blocks[at / block_size]
  block.kept_before + (block.bits & bits_below(at)).count_ones()
}

// Removes the words that aren't kept.
pub fn Survivors.slide(self, edit words: List<u64>) {
  var to = 0
  for index, block in @blocks {
    from = index * block_size
    if block.bits == u64.max_value() {
      if from != to { words.copy_items(from, to, block_size) }
      to += block_size
      continue
    }

    var rest = block.bits
    while rest != 0 {
      words[to] = words[from + rest.trailing_zeros()]
      to += 1
      rest &= rest - 1
    }
  }

  words.truncate(to)
}

// The bits of a word's block that stand for earlier words.
fn bits_below(at: Size) -> u64 { (u64(1) << (at % block_size)) - 1 }
