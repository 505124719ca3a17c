// Fast, seeded hashes. They only point at likely matches, and no page's contents depend on them.

// Multiplies two words, and folds the product's halves together.
pub fn mix(a: u64, b: u64) -> u64 { (a *% b) ^ a.mul_high(b) }

// Hashes a number that a guest may have chosen. Only the high bits are well mixed.
pub fn of_number(number: u64, seed: u64) -> u64 {
  mix(number ^ seed, 0x9e37_79b9_7f4a_7c15) *% 0xbf58_476d_1ce4_e5b9
}

// Makes each bit of the result depend on every bit of a word, as SplitMix64 does. So words that are
// in a pattern have results that aren't.
pub fn scramble(word: u64) -> u64 {
  first = (word ^ (word >> 30)) *% 0xbf58_476d_1ce4_e5b9
  second = (first ^ (first >> 27)) *% 0x94d0_49bb_1331_11eb
  second ^ (second >> 31)
}

// Makes several unrelated words from one seed, however that was picked.
pub fn secret(seed: u64, number: u64) -> u64 {
  // Whatever the seed, no small number cancels either half, which would wipe out a product.
  claim every half in [result >> 32, result & 0xffff_ffff] { 1 << 30 <= half < 1 << 31 }

  word = scramble(scramble(seed) +% (number +% 1) *% 0x9e37_79b9_7f4a_7c15)
  (word & 0x3fff_ffff_3fff_ffff) | 0x4000_0000_4000_0000
}
