// The names that callers give to pages.
import ./hashing
import ./index { IndexKey }

// A page's place: which virtual machine it belongs to, and its page frame number there.
pub data Address { machine: u32, frame: u64 }

// An Address without its padding, so that it fits in 16 bytes with a record's number.
pub type PackedAddress { machine: u32, frame_low: u32, frame_high: u32 }

pub fn packed(address: Address) -> PackedAddress {
  PackedAddress {
    machine: address.machine,
    frame_low: u32.wrap(address.frame),
    frame_high: u32(address.frame >> 32),
  }
}

PackedAddress is Equal

pub PackedAddress is IndexKey {
  fn hash(self, seed: u64) -> u64 {
    frame = (u64(@frame_high) << 32) | @frame_low
    hashing.mix(hashing.mix(frame ^ seed, 0x9e37_79b9_7f4a_7c15) ^ @machine, 0xbf58_476d_1ce4_e5b9)
  }
}
