// Shows what setting and clearing do to each of a word's bits.
part of frame_set

spec fn has_bit(word: u64, bit: u64) -> Bool { bit < 64 and ((word >> bit) & 1) == 1 }

proof fn one_bit(word: u64, changed: u64) {
  require changed < 64
  claim every bit: u64 {
    has_bit(word | (u64(1) << changed), bit) == (bit == changed or has_bit(word, bit))
      and has_bit(word & ~(u64(1) << changed), bit) == (bit != changed and has_bit(word, bit))
  }
}

proof fn lowest_bit(word: u64) {
  claim every bit: u64 {
    if has_bit(word, bit) { bit >= word.trailing_zeros() }
  }

  claim if word != 0 {
    has_bit(word, u64(word.trailing_zeros())) and every bit: u64 {
      has_bit(word & (word - 1), bit) == (bit > word.trailing_zeros() and has_bit(word, bit))
    }
  }
}
