import random
import ./fingerprints { Fingerprint }
import ./heap
import ./records { Records }

test "it agrees with a Map, within groups and across them, and counts its memory" (seed: u32) {
  var rng = random.new(seed), addresses = Addresses.new(seed), model = Map<Address, u32>()
  var records = Records.new()
  first =
    records.add(proof_only([]), [1], Fingerprint { bits: 1 }, :whole([Fingerprint { bits: 0 }; 4]))
  ids = [first, records.add(proof_only([]), [1], Fingerprint { bits: 3 }, :patched(first))]
  for step in 0..200 {
    frame = u64(rng.below(3 * frames_per_group))
    address = Address {
      machine: u32(rng.below(2)),
      frame: if rng.chance(0.3) { ~frame } else { frame },
    }

    if rng.chance(if step < 100 { 0.7 } else { 0.1 }) {
      id = ids[rng.below(2)]
      addresses.put(address, records.handle(id))
      model[address] = id
    } else {
      expect addresses.remove(address)?.id == model.swap_remove(address)
    }

    expect addresses.size == model.size and addresses.get(address)?.id == model.get(address)
  }

  expect addresses.table_bytes() == heap.bytes_held(addresses)
  for address, id in model { expect addresses.remove(address)?.id == id }
  expect addresses.table_bytes() == 0
}

// Lets a test reach the store's limit, which would otherwise take 8 TiB of pages.
pub fn pretend_size(edit addresses: Addresses, size: Size) { addresses.size = size }

pub fn expect_spread(addresses: Addresses) { index.expect_spread(addresses.groups) }
