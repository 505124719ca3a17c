// Short hashes of a page's contents. A match is only a hint, and the bytes are always compared.
import masks
import ./hashing { mix }
import ./index { IndexKey }
import ./pages { page_size }

// Those of pages are odd, so none of them is `no_sample`.
pub data Fingerprint { bits: u32 }

pub Fingerprint is IndexKey {
  // It's already a seeded hash.
  fn hash(self, _seed: u64) -> u64 { u64(@bits) << 32 }
}

// A product alone would space a counter's values evenly, and some seeds would crowd those into a
// few stretches of an index.
fn Fingerprint.of(hash: u64) -> Fingerprint {
  Fingerprint { bits: u32.wrap(hashing.scramble(hash)) | 1 }
}

// What a page has in place of a sample that it leaves to another. It's looked up if that page goes.
// An index keeps the two side by side, so that's nearly free.
pub fn Fingerprint.fallback(self) -> Fingerprint { Fingerprint { bits: @bits ^ 2 } }

// The bytes of one slot of an index from fingerprints to records. The tests compare this with the
// heap.
pub const slot_bytes = 8

// Each region of a page is sampled by two bytes from each of a few lines. The fewer bytes, the
// likelier a twin is to have them all, and the further apart, the less likely another page is to.
pub const sample_count = 4
const region_size = page_size / sample_count
const line_size = 64
const lines_per_sample = 4

// Where a region is sampled first. It's away from the edges, where headers and counters gather.
const first_sample_offset = 4 * line_size

// Lines this far apart have the same fields in the same places, if records' sizes divide it.
const record_distance = 6 * line_size

// A bit for the first byte of each word in a line, which is where pointers and counts differ most.
const first_bytes: u64 = 0x0101_0101_0101_0101

// One fingerprint for each region of a page. A region with nothing to sample has `no_sample`.
pub type Samples = [Fingerprint; sample_count]

pub const no_sample = Fingerprint { bits: 0 }

const region_words = region_size / 8
const line_words = line_size / 8

// Both sides of each product are masked by a secret, so a guest can't choose a word that makes the
// product zero and wipes out the other side.
pub type Hasher { secrets: [u64; region_words] }

pub fn Hasher.new(seed: u64) -> Hasher {
  var secrets = [u64(0); region_words]
  for number, edit secret in secrets { secret = hashing.secret(seed, u64(number)) }
  Hasher { secrets }
}

// Hashes a whole page. Each region gets UMAC's NH hash, whose products suit vectors.
pub simd fn Hasher.digest(self, page: [u8]) -> Fingerprint {
  require page.size == page_size

  var hash = @secrets[0]
  for start in 0..page_size by region_size {
    region = page[start..start + region_size]
    var sum: u64 = 0
    for word in 0..region_words {
      masked = region.load_le64(8 * word) +% @secrets[word]
      sum +%= (masked & 0xffff_ffff) * (masked >> 32)
    }

    hash = mix(hash ^ sum, @secrets[1] | 1)
  }

  Fingerprint.of(hash)
}

// Hashes a few bytes in each region. Pages that differ in few bytes likely agree on one of those.
pub simd fn Hasher.samples(self, page: [u8]) -> Samples {
  require page.size == page_size

  var samples = [no_sample; sample_count]
  for region, edit sample in samples { sample = @sample(page, region * region_size) }
  samples
}

// Passes over zeros, which unrelated pages all have.
inline fn Hasher.sample(self, page: [u8], region_start: Int) -> Fingerprint {
  var values: u64 = 0, places: u64 = 0, taken = 0, step = 0
  while taken < lines_per_sample and step < region_size {
    line = region_start + ((first_sample_offset + step) & (region_size - line_size))
    step += line_size
    bytes = page[line..line + line_size]
    var choices = ~masks.bitmask_x64(k => bytes[k] == 0)
    if choices == 0 { continue }

    // A field that's the same in each of an array's records may be so in its other pages too, or
    // may be all that tells them apart. So half of the lines pass over such fields.
    if taken >= lines_per_sample / 2 {
      other = page[region_start + (line + record_distance) % region_size..][..line_size]
      choices = narrowed(choices, ~masks.bitmask_x64(k => bytes[k] == other[k]))
    }

    at = line + (narrowed(choices, first_bytes).trailing_zeros() & ~1)
    values = (values <<% 16) | page.load_le16(at)
    places = (places <<% 16) | u64(at)
    taken += 1
  }

  if taken == 0 { return no_sample }

  // A patch can't move bytes, so the same bytes at another place shouldn't match.
  Fingerprint.of(mix(values ^ @secrets[2], places ^ @secrets[3]))
}

// Samples a page where it differs from a reference. The page's near twins likely have some of the
// same contrasts, and the reference's other twins don't, even if they have all of its samples.
//
// Each is the least hash of a word that differs, among a quarter of the lines. It leaves out what
// the reference has there, so it outlasts small changes to the reference.
pub simd fn Hasher.contrasts(self, page: [u8], reference: [u8]) -> Samples {
  require page.size == page_size, reference.size == page_size

  var least = [[u32.max_value(); line_words]; sample_count]
  for line in 0..page_size / line_size {
    (ours, theirs) = (page.chunk(line, line_size), reference.chunk(line, line_size))
    secrets = @secrets.chunk(line % (region_size / line_size), line_words)

    // Changes in one stretch, or in each of an array's records, fall in several of the quarters.
    edit row = least[(line + line / 4 + line / 16) % sample_count]
    for k in 0..line_words {
      word = ours.load_le64(8 * k)
      masked = word +% secrets[k]
      hash = u32.wrap(((masked & 0xffff_ffff) * (masked >> 32)) >> 16) ^ u32.wrap(@secrets[line])
      row[k] = min(row[k], if word == theirs.load_le64(8 * k) { u32.max_value() } else { hash })
    }
  }

  // Unrelated pages often have one word in common, such as a pointer, so a sample is mixed in.
  var contrasts = @samples(page)
  for number, edit contrast in contrasts {
    hash = least[number].min() else panic("a line has words")
    bits = mix(u64(hash) ^ @secrets[4], u64(contrast.bits) ^ @secrets[5])
    contrast = if hash == u32.max_value() { no_sample } else { Fingerprint.of(bits) }
  }

  contrasts
}

// Keeps only the preferred bits, unless that would leave none.
inline fn narrowed(bits: u64, preferred: u64) -> u64 {
  if (bits & preferred) != 0 { bits & preferred } else { bits }
}
