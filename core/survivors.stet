// The words that a collection keeps, with a bit for each word of the heap.
//
// Survivors slide down in order, so a word's new position is the number of bits before its own.
// That needs no forwarding pointers and no second heap, and garbage is skipped without being read.
import ./bits { counts_all_ones, counts_masked_ones, lowest_bit, ones_below }

const block_size = 64

// `bits` has every word of a survivor, and `starts` has just its first. `kept_before` counts the
// bits of all the earlier blocks, once `finish` has been called.
data Block { bits: u64 = 0, starts: u64 = 0, kept_before: Size = 0 }

pub type Survivors { blocks: List<Block> }

pub spec fn Survivors.is_kept(self, at: Int) -> Bool {
  opaque

  claim if result { 0 <= at < @capacity() }

  0 <= at < @blocks.size * block_size and has_bit(@blocks[at / block_size].bits, at % block_size)
}

pub spec fn Survivors.is_start(self, at: Int) -> Bool {
  opaque

  claim if result { 0 <= at < @capacity() }

  0 <= at < @blocks.size * block_size and has_bit(@blocks[at / block_size].starts, at % block_size)
}

// The number of words that are kept before this one.
pub spec fn Survivors.rank(self, at: Int) -> Int {
  decreases at
  claim 0 <= result <= max(at, 0)

  if at <= 0 { 0 } else { @rank(at - 1) + Int(@is_kept(at - 1)) }
}

pub spec fn Survivors.starts_before(self, at: Int) -> Int {
  decreases at

  if at <= 0 { 0 } else { @starts_before(at - 1) + Int(@is_start(at - 1)) }
}

// The number of words that there are bits for.
pub spec fn Survivors.capacity(self) -> Int { @blocks.size * block_size }

pub spec fn Survivors.is_finished(self) -> Bool {
  every index, block in @blocks { block.kept_before == @rank(index * block_size) }
}

pub fn Survivors.new(heap_size: Size) -> Survivors {
  claim result.capacity() > heap_size
  claim every at: Int { not result.is_kept(at) and not result.is_start(at) }

  Survivors { blocks: List.filled(heap_size / block_size + 1, Block {}) }
}

// Keeps the object whose words are start..end.
pub inline fn Survivors.keep(edit self, start: Size, end: Size) {
  claim @capacity() == (old self).capacity()
  claim every at: Int { @is_start(at) == ((old self).is_start(at) or at == start) }
  claim if start <= end {
    every at: Int {
      @is_kept(at) == ((old self).is_kept(at) or start <= at < end)
    }
  }

  var index = start / block_size, from_start = ~bits_below(start)
  @blocks[index].starts |= u64(1) << (start % block_size)
  while index < end / block_size {
    invariant every at: Int {
      @is_kept(at) == ((old self).is_kept(at) or start <= at < index * block_size)
    }

    invariant every bit in 0..64 {
      has_bit(from_start, bit) == (index * block_size + bit >= start)
    }

    @blocks[index].bits |= from_start
    from_start = u64.max_value()
    index += 1
  }

  @blocks[index].bits |= from_start & bits_below(end)
}

pub fn Survivors.has(self, at: Size) -> Bool {
  claim result == @is_kept(at)

  ((@blocks[at / block_size].bits >> (at % block_size)) & 1) == 1
}

// A position in the list of survivors. `rest` has the starts in its block that are still to come.
pub type Cursor { index: Size, rest: u64 }

pub spec fn Survivors.is_at(self, cursor: Cursor, at: Int) -> Bool {
  first = cursor.index * block_size
  cursor.index < @blocks.size and first <= at <= first + block_size and every bit in 0..64 {
    has_bit(cursor.rest, bit) == (has_bit(@blocks[cursor.index].starts, bit) and first + bit >= at)
  }
}

pub fn Survivors.first(self) -> Cursor {
  claim @is_at(result, 0)

  Cursor { index: 0, rest: @blocks[0].starts }
}

// Returns the next survivor's address. Taking the addresses from a bitmap is faster than adding up
// the objects' sizes, as no visit has to wait for the one before.
internal inline fn Survivors.next(self, edit cursor: Cursor, from: ProofOnly<Int>) -> Size? {
  proved require @is_at(cursor, from)
  claim if result is some(start) {
    start >= from and @is_start(start) and @is_at(cursor, start + 1)
  }

  claim every at in from..(result else @capacity()) { not @is_start(at) }

  while cursor.rest == 0 {
    invariant @is_at(cursor, max(from, cursor.index * block_size))
    invariant every at in from..cursor.index * block_size { not @is_start(at) }

    cursor.index += 1
    cursor.rest = (try @blocks.get(cursor.index)).starts
  }

  proof lowest_bit(cursor.rest)
  start = cursor.index * block_size + cursor.rest.trailing_zeros()
  cursor.rest &= cursor.rest - 1
  start
}

pub fn Survivors.count(self) -> Size {
  claim result == @starts_before(@capacity())

  var total = 0
  for index, block in @blocks {
    proof counts_block(self, index)
    total += block.starts.count_ones()
  }

  total
}

// Call this after the last `keep`, and before `new_position`.
pub fn Survivors.finish(edit self) {
  claim @is_finished() and @capacity() == (old self).capacity()
  claim every at: Int {
    @is_kept(at) == (old self).is_kept(at) and @is_start(at) == (old self).is_start(at)
  }

  var total = 0
  for index, edit block in @blocks {
    invariant total == (old self).rank(index * block_size)
    invariant every i in 0..index { @blocks[i].kept_before == (old self).rank(i * block_size) }

    proof counts_block(old self, index)
    block.kept_before = total
    total += block.bits.count_ones()
  }

  prove every at in 0..=@capacity() { @rank(at) == (old self).rank(at) }
}

// Where `slide` will put the word that's now at `at`.
pub inline fn Survivors.new_position(self, at: Size) -> Size {
  claim if @is_finished() { result == @rank(at) }

  block = @blocks[at / block_size]
  proof {
    counts_masked_ones(block.bits, at % block_size)
    counts_part_of_block(self, at / block_size, at % block_size)
  }

  block.kept_before + (block.bits & bits_below(at)).count_ones()
}

// Removes the words that aren't kept.
pub fn Survivors.slide(self, edit words: List<u64>) {
  claim words.size <= old words.size
  claim if every at: Int { not @is_kept(at) or at < old words.size } {
    words.size == @rank(@capacity()) and @has_slid(words, old words, @capacity())
  }

  spec fits = every at: Int { not @is_kept(at) or at < old words.size }
  var to = 0
  for index, block in @blocks {
    invariant to == @rank(index * block_size) and words.size == old words.size
    invariant if fits { @has_slid(words, old words, index * block_size) }

    from = index * block_size
    if block.bits == u64.max_value() {
      prove every at in from..=from + block_size { @rank(at) == to + at - from }
      if from != to { words.copy_items(from, to, block_size) }
      to += block_size
      continue
    }

    var rest = block.bits
    spec var done = from
    while rest != 0 {
      invariant from <= done <= from + block_size
        and to == @rank(done)
        and words.size == old words.size
      invariant every bit in 0..64 {
        has_bit(rest, bit) == (has_bit(block.bits, bit) and from + bit >= done)
      }

      invariant if fits { @has_slid(words, old words, done) }

      at = from + rest.trailing_zeros()
      proof skips_garbage(self, done, at)

      prove @is_kept(at)
      words[to] = words[at]
      to += 1
      rest &= rest - 1
      spec done = at + 1
    }

    proof skips_garbage(self, done, from + block_size)
  }

  words.truncate(to)
}

// The kept words before `end` have moved, and the words from there on haven't been overwritten.
pub spec fn Survivors.has_slid(self, words: [u64], before: [u64], end: Int) -> Bool {
  (every at in 0..min(end, before.size) {
    if @is_kept(at) {
      @rank(at) < min(@rank(end), words.size) and words[@rank(at)] == before[at]
    }
  }) and every at in max(end, 0)..min(words.size, before.size) { words[at] == before[at] }
}

// The bits of a word's block that stand for earlier words.
fn bits_below(at: Size) -> u64 {
  claim every bit in 0..64 { has_bit(result, bit) == (bit < at % block_size) }

  (u64(1) << (at % block_size)) - 1
}

proof fn skips_garbage(survivors: Survivors, start: Int, end: Int) {
  require 0 <= start <= end, every at in start..end { not survivors.is_kept(at) }
  decreases end - start
  claim survivors.rank(end) == survivors.rank(start)

  if start < end { skips_garbage(survivors, start, end - 1) }
}

proof fn counts_part_of_block(survivors: Survivors, index: Int, end: Int) {
  require 0 <= index < survivors.blocks.size, 0 <= end <= block_size

  spec first = index * block_size
  spec block = survivors.blocks[index]

  decreases end

  claim survivors.rank(first + end) == survivors.rank(first) + ones_below(block.bits, end)
  claim survivors.starts_before(first + end)
    == survivors.starts_before(first) + ones_below(block.starts, end)

  if end > 0 { counts_part_of_block(survivors, index, end - 1) }
}

proof fn counts_block(survivors: Survivors, index: Int) {
  require 0 <= index < survivors.blocks.size

  spec first = index * block_size
  spec block = survivors.blocks[index]
  claim survivors.rank(first + block_size) == survivors.rank(first) + block.bits.count_ones()
  claim survivors.starts_before(first + block_size)
    == survivors.starts_before(first) + block.starts.count_ones()

  counts_part_of_block(survivors, index, block_size)

  // `count_ones` agrees with counting a bit at a time, in both bitmaps.
  counts_all_ones(block.bits)
  counts_all_ones(block.starts)
}
