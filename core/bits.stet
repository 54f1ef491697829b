// Lemmas about the bits of one word.

// The number of bits that are set below bit `end`.
pub spec fn ones_below(word: u64, end: Int) -> Int {
  decreases end

  if end <= 0 { 0 } else { ones_below(word, end - 1) + Int(has_bit(word, end - 1)) }
}

proof fn counts_one_more(word: u64, bit: Int) {
  require 0 <= bit < 63
  claim (word & ((u64(1) <<% (bit + 1)) -% 1)).count_ones()
    == (word & ((u64(1) <<% bit) -% 1)).count_ones() + Int(has_bit(word, bit))
}

pub proof fn counts_masked_ones(word: u64, end: Int) {
  require 0 <= end < 64
  claim (word & ((u64(1) <<% end) -% 1)).count_ones() == ones_below(word, end)

  if end > 0 {
    counts_masked_ones(word, end - 1)
    counts_one_more(word, end - 1)
  }
}

pub proof fn counts_all_ones(word: u64) { claim word.count_ones() == ones_below(word, 64) }

// One pass of a loop that visits a word's bits from the lowest.
pub proof fn lowest_bit(word: u64) {
  require word != 0

  spec lowest = word.trailing_zeros()
  claim has_bit(word, lowest)
  claim every bit in 0..64 {
    if bit < lowest { not has_bit(word, bit) }
  }

  claim every bit in 0..64 {
    has_bit(word & (word - 1), bit) == (has_bit(word, bit) and bit != lowest)
  }
}
