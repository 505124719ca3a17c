// Near twins that have large patches on a distant reference are given a nearer one.
import random
import twinstore { Counts, Store, audit, keys_of, page_size }
import /src/examples { distant_twin, flipped, inverted, noise, prose, twins }
import ./helpers { at, has_all, lookalike, patched, read_back, size_alone, stray, write_all }

test "near twins of a page that's patched on a distant one take a few bytes each" (seed: u64) {
  var store = Store.new(seed)
  last = write_all(edit store, [noise(1), stray()] + twins(stray(), 40))
  expect last.form == :patched and last.size <= 16 and store.memory().stored <= 10_000
}

test "two near twins aren't regrouped, since that would take more room" (seed: u64) {
  var store = Store.new(seed)
  write_all(edit store, [noise(1), stray(), flipped(stray(), 0)])
  expect store.memory().stored <= 6107
}

test "rewritten pages are regrouped as new ones are" (seed: u64) {
  var store = Store.new(seed)
  write_all(edit store, List.filled(41, noise(1)))
  expect write_all(edit store, twins(stray(), 40), 1).size <= 16
  expect store.memory().stored <= 10_000 and read_back(store, at(0)) == noise(1)
}

test "a distant reference keeps its own twins, and later ones find it" (seed: u64) {
  var store = Store.new(seed)
  earlier = [noise(1)] + twins(noise(1), 100) + [stray()] + twins(stray(), 40)
  expect write_all(edit store, earlier + [flipped(noise(1), 100)]) == patched(3)
  expect store.memory().stored <= 10_500
}

test "two families that arrive in turn on one reference are both regrouped" (seed: u64) {
  var store = Store.new(seed)
  var pages: List<List<u8>> = [noise(1), stray(), inverted(noise(1), 200, 1000)]
  for offset in 0..40 {
    pages += [flipped(pages[1], offset), flipped(pages[2], offset)]
  }

  write_all(edit store, pages)
  expect store.memory().stored <= 16_000
}

test "a page that's shared stays so when it's regrouped" (seed: u64) {
  var store = Store.new(seed)
  write_all(edit store, [noise(1)] + List.filled(5, stray()) + twins(stray(), 40))
  expect store.memory().stored <= 10_000
  expect store.counts() == Counts { plain: 2, patched: 40, shared: 4 }
}

test "a regrouped family outlives both of its references, and leaves nothing behind" (seed: u64) {
  var store = Store.new(seed)
  family = twins(stray(), 40)
  write_all(edit store, [noise(1), stray()] + family)
  expect store.remove(at(0)) and store.remove(at(1))
  expect has_all(store, family, 2) and store.memory().stored <= 5000
  for number in 2..42 { expect store.remove(at(number)) }
  expect store.memory() == Store.new(seed).memory() and store.counts() == Counts {}
}

test "a reference and a family that has its samples are both found, whichever page goes" {
  var store = Store.new(1)
  expect keys_of(store, lookalike()).samples == keys_of(store, noise(1)).samples
  write_all(edit store, [noise(1), lookalike()] + twins(lookalike(), 20))
  expect store.counts() == Counts { plain: 2, patched: 20 }

  gone = each(none, at(0), at(1))
  if gone is some(address) { expect store.remove(address) }
  expect store.write(at(100), flipped(lookalike(), 100)).size <= 6
  if gone != at(0) {
    expect store.write(at(101), flipped(noise(1), 100)).size == 3
  }

  // With few twins left, the family's reference gives way to one of them.
  for number in 1..20 { _ = store.remove(at(number)) }
  expect store.counts().hidden == 0
  expect store.write(at(102), flipped(lookalike(), 200)).size <= 6
  if gone != at(0) {
    expect store.write(at(103), flipped(noise(1), 200)).size == 3
  }
}

test "near twins are regrouped even if they were patched on different references" {
  var store = Store.new(1)
  first = concat([noise(1)[..1024], noise(2)[1024..]])
  second = concat([noise(3)[..2900], noise(1)[2900..]])
  expect write_all(edit store, [first, noise(1)]).size > 3000
  expect write_all(edit store, [second, flipped(noise(1), 1500)], 2).size == 3
  expect store.counts() == Counts { plain: 3, patched: 1 } and has_all(store, [first, noise(1)])
}

test "each family of near twins takes about one whole page, however they arrive" (seed: u32) {
  set_time_limit(120s)
  var rng = random.new(seed), store = Store.new(seed), pages = List<List<u8>>()
  first = [noise(seed), prose(seed)][rng.below(2)]
  centers = [first] + List.filled_by(rng.between(1, 5), _ => distant_twin(first, edit rng))
  for center in centers {
    if rng.chance(0.5) { pages.push(center) }
    for _ in 0..30 { pages.push(flipped(center, rng.below(page_size))) }
  }

  if rng.chance(0.7) { rng.shuffle(edit pages) }
  store.write(at(0), first)
  if rng.chance(0.5) { write_all(edit store, List.filled(pages.size, first), 1) }
  write_all(edit store, pages, 1)
  _ = audit(store)

  wholes = centers.sum(center => size_alone(center))
  expect store.memory().stored <= wholes + 16 * pages.size
}
