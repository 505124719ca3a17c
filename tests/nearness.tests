// A named page is only tried if it's near.
import random
import twinstore { Store, page_size }
import /src/examples { changed, counting, dense, flipped, inverted, mutated, noise, shadow, zeros }
import ./helpers { at, compressed, patched, plain, read_back }
import ./model { check_write_near }

test "a named page is near if half of the new page's bytes differ, and no more" (seed: u64) {
  var store = Store.new(seed)
  (count, placement) = each((2046, patched(2056)), (2047, plain))
  page = changed(inverted(dense(), 0, count), [2304, 3328])
  store.write(at(1), dense())
  expect store.write_near(at(2), page, at(1)) == placement and read_back(store, at(2)) == page
}

test "a blank page that's named is near if 32 bytes differ, and no more" (seed: u64) {
  var store = Store.new(seed)
  (count, placement) = each((32, patched(36)), (33, compressed(45)))
  store.write(at(1), zeros())
  expect store.write_near(at(2), counting(1000, count), at(1)) == placement
  expect read_back(store, at(2)) == counting(1000, count)
}

test "a named page is tried just when it's near, however full the two pages are" (seed: u32) {
  var rng = random.new(seed), store = Store.new(seed), page = zeros()
  filled = [rng.below(100), rng.below(page_size), page_size][rng.below(3)]
  page[rng.between(0, page_size - filled)..][..filled].copy_from(dense()[..filled])

  // The samples are spoiled first, and then one stretch, up to either side of one of the limits.
  distance = max(4, [32, filled / 2][rng.below(2)] + rng.between(-1, 1))
  var named = shadow(page), offset = rng.below(page_size), differing = 4
  is_cleared = rng.chance(0.5)
  while differing < distance {
    differing += Int(named[offset] == page[offset])
    named[offset] = if is_cleared and page[offset] != 0 { 0 } else { ~page[offset] }
    offset = (offset + 1) % page_size
  }

  // The name may also lead there through a patch, which is often near when its reference isn't.
  store.write(at(1), named)
  store.write_near(at(2), mutated(page, edit rng), at(1))
  if rng.chance(0.5) { _ = store.remove(at(2)) }
  check_write_near(edit store, at(each(2, 3)), page, at(each(1, 2)))
}

test "the samples can still find a named page that isn't near" (seed: u64) {
  var store = Store.new(seed)
  page = inverted(dense(), 0, 3072)
  store.write(at(1), dense())
  expect store.write_near(at(2), page, at(1)) == patched(3076)
}

test "clones that fill a blank page alike find each other, though they name it" (seed: u64) {
  var store = Store.new(seed), page = counting(0, 250)
  store.write(at(1), zeros())
  for machine in 2..=8 {
    page[3] = u8(machine + 10)
    expect store.write_near(at(machine), page, at(1))
      == if machine == 2 { compressed(256) } else { patched(3) }
  }

  expect store.memory().stored == 280
}

test "a page isn't patched on a named one that only has its header" (seed: u64) {
  var store = Store.new(seed)
  page = concat([noise(1)[..8], noise(2)[8..]])
  store.write(at(1), noise(1))
  expect store.write_near(at(2), page, at(1)) == plain
  expect store.write(at(3), flipped(page, 100)) == patched(3) and store.memory().stored == 8195
}
