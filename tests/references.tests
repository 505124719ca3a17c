// A reference that loses its last address stays hidden, or gives way to an heir.
import twinstore { Counts, Store, page_size }
import /src/examples { blot, changed, flipped, noise, prose, zeros }
import ./helpers { at, patched, read_back, shared, sibling, store_with_family }

test "a reference stays hidden when it's removed or rewritten, and goes with its last dependent" {
  var store = store_with_family(6)
  rewritten_size = if each(true, false) {
    store.write(at(0), zeros()).size
  } else {
    expect store.remove(at(0)) and read_back(store, at(0)) is none
    0
  }

  expect store.memory().stored == rewritten_size + page_size + 6 * 104
  for number in 1..=6 {
    expect read_back(store, at(number)) == sibling(number) and store.remove(at(number))
  }

  expect store.memory().stored == rewritten_size
}

test "a hidden reference can be shared again, and take new dependents" {
  var store = store_with_family(6)
  expect store.remove(at(0))
  expect store.write(at(7), sibling(7)) == patched(104)
  expect store.write(at(8), noise(1)) == shared
  for number in 1..=7 { expect store.remove(at(number)) }
  expect read_back(store, at(8)) == noise(1)
}

test "a lone dependent is promoted, and later twins find it" {
  var store = store_with_family(1)
  expect store.counts() == Counts { plain: 1, patched: 1 }
  expect store.remove(at(0))
  expect store.counts() == Counts { plain: 1 } and store.memory().stored == page_size
  expect read_back(store, at(1)) == sibling(1)
  expect store.write(at(2), changed(sibling(1), [5])) == patched(3)
}

test "a hidden reference gives way once too few dependents are left to pay for it" {
  var store = store_with_family(12)
  expect store.remove(at(0))
  for number in 3..=12 {
    expect store.counts().hidden == 1
    expect store.remove(at(number))
  }

  expect store.counts() == Counts { plain: 1, patched: 1 }
  expect read_back(store, at(1)) == sibling(1) and read_back(store, at(2)) == sibling(2)
}

test "a large family moves to an heir that's nearer to it than the reference was" {
  var store = store_with_family(0)
  for number in 1..=100 {
    store.write(at(number), changed(sibling(1), [1000 + number]))
  }

  store.write(at(101), sibling(1))
  store.write(at(102), sibling(1))
  store.write(at(0), zeros())
  expect store.counts() == Counts { plain: 1, compressed: 1, patched: 100, shared: 1 }
  expect store.memory().stored == page_size + 6 + 100 * 3
  for number in 1..=100 {
    expect read_back(store, at(number)) == changed(sibling(1), [1000 + number])
  }

  expect read_back(store, at(101)) == sibling(1) and read_back(store, at(102)) == sibling(1)
}

test "in a promotion, a dependent that's far from the heir is stored by itself" {
  // Each dependent is the reference with a different half of its bytes cleared.
  var store = Store.new(1), first = noise(1), second = noise(1)
  for offset in 0..page_size {
    if offset % 1024 < 512 { first[offset] = 0 } else { second[offset] = 0 }
  }

  store.write(at(0), noise(1))
  expect store.write(at(1), first).form == :compressed
  expect store.write(at(2), second).form == :patched
  expect store.remove(at(0))
  expect store.counts() == Counts { compressed: 2 }
  expect read_back(store, at(1)) == first and read_back(store, at(2)) == second
}

test "a range that takes a reference and its heir leaves the last twin whole" (seed: u64) {
  var store = Store.new(seed)
  last = blot(noise(1), 6)
  for frame, page in [noise(1), flipped(noise(1), 0), last] { store.write(at(1, frame), page) }
  expect store.memory().stored == 4203

  expect store.remove_frames(1, 0, 1) == 2 and store.memory().stored == 4096
  expect store.counts() == Counts { plain: 1 } and read_back(store, at(1, 2)) == last
  expect store.write(at(2), flipped(last, 0)) == patched(3)
}

test "a page that's edited again and again leaves nothing hidden behind" {
  var store = Store.new(1), page = prose(1)
  for offset in 0..50 {
    page = changed(page, [80 * offset])
    store.write(at(offset % 2), page)
    expect read_back(store, at(offset % 2)) == page and store.counts().hidden == 0
  }
}
