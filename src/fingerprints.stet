// Short hashes of a page's contents. A match is only a hint, and the bytes are always compared.
import ./hashing { mix }
import ./index { IndexKey }
import ./pages { page_size }

pub data Fingerprint { bits: u32 }

pub Fingerprint is IndexKey {
  // It's already a seeded hash.
  fn hash(self, _seed: u64) -> u64 { u64(@bits) << 32 }
}

// Both sides of each product are masked by a secret, so a guest can't choose a word that makes the
// product zero and wipes out what came before it.
pub type Hasher { secrets: [u64; 8] }

pub fn Hasher.new(seed: u64) -> Hasher {
  var secrets = [u64(0); 8]
  for number, edit secret in secrets { secret = hashing.secret(seed, u64(number)) }
  Hasher { secrets }
}

// Hashes a whole page, in four lanes so that the multiplications overlap.
pub fn Hasher.digest(self, page: [u8]) -> Fingerprint {
  require page.size == page_size

  var lanes = [@secrets[4], @secrets[5], @secrets[6], @secrets[7]]
  for line in 0..page_size by 64 {
    for lane in 0..4 {
      at = line + 16 * lane
      lanes[lane] = mix(page.load_le64(at) ^ @secrets[lane], page.load_le64(at + 8) ^ lanes[lane])
    }
  }

  Fingerprint { bits: u32.wrap(mix(lanes[0], lanes[1]) ^ mix(lanes[2], lanes[3])) }
}
