// Pages for tests.
import random { Rng }
import ./pages { Canvas, empty_canvas, page_end, page_size, page_start }

// A page that doesn't compress.
pub fn noise(seed: Int) -> List<u8> {
  var rng = random.new(seed)
  rng.bytes(page_size)
}

// A page of words from a small vocabulary, which compresses to under half its size.
pub fn prose(seed: Int) -> List<u8> {
  var rng = random.new(seed), page = List<u8>()
  words = List.filled_by(24, _ => rng.bytes(rng.between(4, 24)))
  while page.size < page_size { page.extend(words[rng.below(words.size)]) }
  page.truncate(page_size)
  page
}

pub fn zeros() -> List<u8> { List.filled(page_size, u8(0)) }

// A page that compresses well, and has something at each of its samples.
pub fn ramp() -> List<u8> { List.filled_by(page_size, offset => u8(offset % 251)) }

// A page that has the bytes 1 to `count` from `start` on, and zeros elsewhere.
pub fn counting(start: Int, count: Int) -> List<u8> {
  var page = zeros()
  for number in 0..count { page[start + number] = u8(number + 1) }
  page
}

// A page that doesn't compress, and has no byte that's zero or would be if it were inverted.
pub fn dense() -> List<u8> {
  var rng = random.new(1)
  List.filled_by(page_size, _ => u8(1 + rng.below(254)))
}

// A copy of a page in which the bytes at these offsets differ.
pub fn changed(page: [u8], offsets: [Int]) -> List<u8> {
  var twin = copy page
  for offset in offsets { twin[offset] = ~page[offset] }
  twin
}

// A copy of a page in which `count` bytes differ, from `start` on.
pub fn inverted(page: [u8], start: Int, count: Int) -> List<u8> {
  changed(page, List.filled_by(count, offset => start + offset))
}

// A twin that differs in one of the page's stretches of 100 bytes.
pub fn blot(page: [u8], number: Int) -> List<u8> { inverted(page, 100 * number, 100) }

// A twin that differs in one bit.
pub fn flipped(page: [u8], offset: Int) -> List<u8> {
  var twin = copy page
  twin[offset] ^= 1
  twin
}

// Twins that each differ from a page in a bit of their own.
pub fn twins(page: [u8], count: Int) -> List<List<u8>> {
  List.filled_by(count, offset => flipped(page, offset))
}

// A twin that differs in the first byte of each sample, so that the samples miss it.
pub fn shadow(page: [u8], mask: u8 = 1) -> List<u8> {
  var hidden = copy page
  for offset in [256, 1280, 2304, 3328] { hidden[offset] ^= mask }
  hidden
}

// A twin whose patch takes 300 to 1,100 bytes. Some have all of the page's samples.
pub fn distant_twin(page: [u8], edit rng: Rng) -> List<u8> {
  var distant = copy page
  if rng.chance(0.5) {
    size = rng.between(300, 1000)
    distant[rng.below(page_size - size)..][..size].copy_from(rng.bytes(size))
  } else {
    // One pointer in each of an array's records has moved.
    for start in 0..page_size by [32, 48, 64][rng.below(3)] {
      distant[start + 2..start + 6].copy_from(rng.bytes(4))
    }
  }

  distant
}

// A copy of a page with a few random edits, which are mostly short.
pub fn mutated(page: [u8], edit rng: Rng) -> List<u8> {
  var twin = copy page
  for _ in 0..rng.between(1, 4) {
    size = rng.between(1, [1, 8, 40, 1500][rng.below(4)])
    start = (rng.below(page_size + 64) - 32).clamp(0, page_size - size)
    edited = if rng.chance(0.3) { List.filled(size, u8(0)) } else { rng.bytes(size) }
    twin[start..start + size].copy_from(edited)
  }

  twin
}

// A page like a heap's, with zeros, small numbers and nearby pointers.
pub fn pointers(seed: Int) -> List<u8> {
  var rng = random.new(seed), page = List<u8>()
  base = rng.next() >> 17
  while page.size < page_size {
    page.put_le64([0, 0, rng.next() >> 58, base + 16 * (rng.next() >> 54)][rng.below(4)])
  }

  page
}

// Real code and prose. It's a fixed sample, taken from an earlier version of this package, and
// isn't meant to be kept up to date.
const real_text: [u8] = embed "real_text.txt"

pub fn real_pages() -> List<List<u8>> {
  List.filled_by(real_text.size / 1000 - 4, number => copy real_text[1000 * number..][..page_size])
}

pub fn canvas_of(page: [u8]) -> Canvas {
  var canvas = empty_canvas()
  canvas[page_start..page_end].copy_from(page)
  canvas
}

// One of a few pages that have nothing in common.
pub fn original(edit rng: Rng) -> List<u8> {
  match rng.below(4) {
    0 => noise(rng.below(2))
    1 => prose(rng.below(2))
    2 => pointers(rng.below(2))
    else => zeros()
  }
}

// Well-known constants: the golden ratio, the multipliers of common hashes and generators, the
// digits of pi and e, and the usual patterns.
const well_known: List<u64> = [
  0x9e37_79b9_7f4a_7c15, 0x9e37_79b9, 0xbf58_476d_1ce4_e5b9, 0x94d0_49bb_1331_11eb,
  0xff51_afd7_ed55_8ccd, 0xc4ce_b9fe_1a85_ec53, 0xcbf2_9ce4_8422_2325, 0x5851_f42d_4c95_7f2d,
  0x243f_6a88_85a3_08d3, 0xb7e1_5162_8aed_2a6a, 0x0123_4567_89ab_cdef, 0xdead_beef,
  0x5555_5555_5555_5555, 0x0101_0101_0101_0101, 0x1_0000_0000, 1,
]

// Seeds that a person might pick by hand, which include 0, all ones and the small numbers.
pub fn hand_picked_seeds() -> List<u64> {
  well_known.flat_map(constant => List.filled_by(301, i => constant *% u64.wrap(i - 150)))
}
