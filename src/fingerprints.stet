// Short hashes of a page's contents. A match is only a hint, and the bytes are always compared.
import ./hashing { mix }
import ./index { IndexKey }
import ./pages { page_size }

pub data Fingerprint { bits: u32 }

pub Fingerprint is IndexKey {
  // It's already a seeded hash.
  fn hash(self, _seed: u64) -> u64 { u64(@bits) << 32 }
}

pub const sample_count = 4
const sample_size = 32
const region_size = page_size / sample_count

// Where a region is sampled first. It's away from the edges, where headers and counters gather.
const first_sample_offset = 13 * sample_size

// One fingerprint for each region of a page. A region with nothing to sample has `no_sample`.
pub type Samples = [Fingerprint; sample_count]

pub const no_sample = Fingerprint { bits: 0 }

// Both sides of each product are masked by a secret, so a guest can't choose a word that makes the
// product zero and wipes out what came before it.
pub type Hasher { secrets: [u64; 8] }

pub fn Hasher.new(seed: u64) -> Hasher {
  var secrets = [u64(0); 8]
  for number, edit secret in secrets { secret = hashing.secret(seed, u64(number)) }
  Hasher { secrets }
}

// Hashes a whole page, in four lanes so that the multiplications overlap.
pub fn Hasher.digest(self, page: [u8]) -> Fingerprint {
  require page.size == page_size

  var lanes = [@secrets[4], @secrets[5], @secrets[6], @secrets[7]]
  for line in 0..page_size by 64 {
    for lane in 0..4 {
      at = line + 16 * lane
      lanes[lane] = mix(page.load_le64(at) ^ @secrets[lane], page.load_le64(at + 8) ^ lanes[lane])
    }
  }

  Fingerprint { bits: u32.wrap(mix(lanes[0], lanes[1]) ^ mix(lanes[2], lanes[3])) }
}

// Hashes a short stretch in each region. Pages that differ in few bytes likely agree on one of
// them.
pub fn Hasher.samples(self, page: [u8]) -> Samples {
  require page.size == page_size

  var samples = [no_sample; sample_count]
  for region, edit sample in samples { sample = @sample(page, region) }
  samples
}

// Passes over stretches that are one word repeated, such as zeros, which unrelated pages all have.
fn Hasher.sample(self, page: [u8], region: Int) -> Fingerprint {
  for step in 0..region_size by sample_size {
    at = region * region_size + (first_sample_offset + step) % region_size
    (a, b) = (page.load_le64(at), page.load_le64(at + 8))
    (c, d) = (page.load_le64(at + 16), page.load_le64(at + 24))
    if a == b and b == c and c == d { continue }

    // A patch can't move bytes, so the same bytes at another offset shouldn't match.
    hash =
      mix(mix(a ^ @secrets[0], b ^ @secrets[1]) ^ u64(at), mix(c ^ @secrets[2], d ^ @secrets[3]))
    return Fingerprint { bits: u32.wrap(hash) | 1 }
  }

  no_sample
}
