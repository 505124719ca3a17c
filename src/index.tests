import random

// Its hash is so poor that probes are long, and run past the end of the table.
data Crowded { number: u32 }

Crowded is IndexKey {
  fn hash(self, seed: u64) -> u64 { seed +% (u64(@number % 3) << 62) }
}

const blank = Crowded { number: 99 }

test "it agrees with a list of pairs, however keys collide" (seed: u32) {
  var rng = random.new(seed), model = List<(Crowded, u32)>()
  var index = Index<Crowded, u32>.new(rng.next(), blank, 0)
  for step in 0..200 {
    if model.is_empty() or rng.chance(if step < 80 { 0.8 } else { 0.25 }) {
      key = Crowded { number: u32(rng.below(20)) }
      index.add(key, u32(step))
      model.push((key, u32(step)))
    } else {
      (key, value) = model.swap_remove(rng.below(model.size))
      index.remove(key, found => found == value)
      expect index.find(key, found => found == value) is none
    }

    expect index.size == model.size and index.capacity() <= 8 * model.size
    expect model.all(((key, value)) => index.find(key, found => found == value) == value)
    counted = Crowded { number: u32(rng.below(20)) }
    expect index.count(counted) == model.count(((key, _)) => key == counted)
    expect index.keys().map(key => key.number).sorted()
      == model.map(((key, _)) => key.number).sorted()
  }
}

test "put replaces a key's value, and remove leaves a key that has another value" {
  key = Crowded { number: 5 }
  var index = Index<Crowded, u32>.new(0, blank, 0)
  expect index.get(key) is none
  index.put(key, 1)
  index.put(key, 2)
  index.remove(key, found => found == 1)
  expect index.get(key) == 2 and index.size == 1
}

// Expects a lookup to be quick. In a full table, a random hash leaves the average entry 1.5 slots
// past its home. A small table is allowed some bad luck.
pub fn expect_spread<K: IndexKey + Plain + Equal, V: Plain>(index: Index<K, V>) {
  var steps = 0
  for at, slot in index.slots {
    if slot.key == index.blank.key { continue }
    steps += distance(home_of(slot.key, index.seed, index.capacity()), at, index.capacity())
  }

  expect steps <= 3 * index.size + 2000
}
