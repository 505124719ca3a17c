// Fast, seeded hashes. They only point at likely matches, and no page's contents depend on them.

// Multiplies two words, and folds the product's halves together.
pub fn mix(a: u64, b: u64) -> u64 { (a *% b) ^ a.mul_high(b) }

// Hashes a number that a guest may have chosen. Only the high bits are well mixed.
pub fn of_number(number: u64, seed: u64) -> u64 {
  mix(number ^ seed, 0x9e37_79b9_7f4a_7c15) *% 0xbf58_476d_1ce4_e5b9
}

// Makes several unrelated words from one seed.
pub fn secret(seed: u64, number: u64) -> u64 {
  mix(seed +% (number +% 1) *% 0x9e37_79b9_7f4a_7c15, 0xbf58_476d_1ce4_e5b9)
}
