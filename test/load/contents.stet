// Makes up pages like a real process's. The odds were set so that an LZ4-like compressor finds
// about as many repeats, and saves about as much, as it does in real heaps, machine code and source
// text.
import random { Rng }
import twinstore { page_size }

// The words and instructions that all pages draw on, and any real pages to use up first.
pub type Contents {
  words: List<List<u8>>,
  instructions: List<List<u8>>,
  real: List<u8>,
  used: Size,
}

pub fn Contents.new(take real: List<u8>, edit rng: Rng) -> Contents {
  letters = "eeetttaaooiinnsshrrdlcumwfgypbvk"
  words = List.filled_by(4096, _ => {
    List.filled_by(rng.between(2, 10), _ => letters[rng.below(letters.size)])
  })

  instructions = List.filled_by(4096, _ => rng.bytes(rng.between(2, 7)))
  Contents { words, instructions, real, used: 0 }
}

// Fills a page with contents that no other has. One in ten is incompressible.
pub fn Contents.fill(edit self, edit page: [u8], edit rng: Rng) {
  kind = rng.below(10)
  if kind > 0 and @used + page_size <= @real.size {
    page.copy_from(@real[@used..@used + page_size])
    @used += page_size
    return
  }

  made = match kind {
    0 => rng.bytes(page_size)
    1..=4 => heap(edit rng)
    5..=7 => @code(edit rng)
    else => @text(edit rng)
  }

  page.copy_from(made[..page_size])
}

// Picks a number below 2^bits, and small ones far more often.
fn skewed(bits: Int, edit rng: Rng) -> Int { rng.below(2 << rng.below(bits)) }

// Objects of a few shapes, whose fields are zeros, counts, pointers and hashes.
fn heap(edit rng: Rng) -> List<u8> {
  var page = List<u8>()
  base = 0x5500_0000_0000 + ((rng.next() >> 40) << 16)
  shapes = List.filled_by(rng.between(1, 4), _ => {
    List.filled_by(rng.between(3, 12), _ => rng.below(20))
  })

  while page.size < page_size {
    for field in shapes[rng.below(shapes.size)] {
      page.put_le64(match field {
        0..=6 => 0
        7..=9 => u64(skewed(9, edit rng))
        10..=12 => base + 0x20_0000 + 208 * u64(field)
        13..=18 => base + 16 * u64(rng.below(1 << (field - 3)))
        else => rng.next()
      })
    }
  }

  page
}

// Common instructions, some with an address after them, and idioms that come again.
fn Contents.code(self, edit rng: Rng) -> List<u8> {
  var page = List<u8>()
  while page.size < page_size {
    page.extend(@instructions[skewed(12, edit rng)])
    if rng.chance(0.3) { page.put_le32(u32(rng.below(1 << 22))) }
    if rng.chance(0.1) { repeat_a_stretch(edit page, rng.between(5, 16), edit rng) }
  }

  page
}

// Indented lines of common words, and phrases that come again.
fn Contents.text(self, edit rng: Rng) -> List<u8> {
  var page = List<u8>()
  while page.size < page_size {
    page.extend(@words[skewed(12, edit rng)])
    page.extend(if rng.chance(0.15) { "\n    " } else { " " })
    if rng.chance(0.15) { repeat_a_stretch(edit page, rng.between(6, 30), edit rng) }
  }

  page
}

fn repeat_a_stretch(edit page: List<u8>, size: Int, edit rng: Rng) {
  start = rng.below(page.size)
  for at in start..start + size { page.push(page[at]) }
}
