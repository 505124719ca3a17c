// The stored bytes are charged to the machines that need them.
import twinstore { Counts, Store }
import /src/examples { blot, flipped, noise, zeros }
import ./helpers { at, read_back, rows }

test "a page is split among the machines that need it, and the lowest get the rest" (seed: u64) {
  var store = Store.new(seed)
  store.write(at(1, 0), noise(1))
  store.write(at(1, 1), noise(1))
  store.write(at(2, 0), flipped(noise(1), 0))
  store.write(at(3, 0), flipped(noise(1), 1))
  store.write(at(3, 1), noise(2))
  expect store.memory().stored == 8198
  expect rows(store) == [(1, 2, 0, 1366), (2, 1, 3, 1368), (3, 2, 4099, 5464)]

  store.clone_machine(3, 0)
  expect rows(store) == [(0, 2, 0, 3074), (1, 2, 0, 1024), (2, 1, 3, 1027), (3, 2, 0, 3073)]
}

test "a page with fewer bytes than machines is charged to the lowest of them" {
  var store = Store.new(1)
  for machine in reverse 0..10 { store.write(at(machine), zeros()) }
  expect store.charges().map(row => row.share) == [1, 1, 1, 1, 1, 1, 0, 0, 0, 0]
}

test "a hidden reference is charged to the machines that have patches on it" (seed: u64) {
  var store = Store.new(seed)
  store.write(at(1, 0), noise(1))
  for number in 0..=8 { store.write(at(2, number), blot(noise(1), number)) }
  store.write(at(3, 0), blot(noise(1), 9))
  store.remove_machine(1)
  expect store.counts().hidden == 1 and store.memory().stored == 5136
  expect rows(store) == [(2, 9, 936, 2984), (3, 1, 104, 2152)]

  store.remove_machine(3)
  expect store.counts().hidden == 1 and rows(store) == [(2, 9, 5032, 5032)]
}

test "a clone is charged for a hidden reference too, until that gives way" (seed: u64) {
  var store = Store.new(seed)
  store.write(at(1), noise(1))
  for number in 0..=8 { store.write(at(2, number), blot(noise(1), number)) }
  store.remove_machine(1)
  expect store.clone_machine(2, 3) == 9 and store.memory().stored == 5032
  expect store.counts() == Counts { shared: 9, patched: 9, hidden: 1 }
  expect rows(store) == [(2, 9, 0, 2516), (3, 9, 0, 2516)]

  store.remove_machine(2)
  expect rows(store) == [(3, 9, 5032, 5032)]

  expect store.remove_frames(3, 0, 7) == 8
  expect store.memory().stored == 4096 and store.counts().hidden == 0
  expect read_back(store, at(3, 8)) == blot(noise(1), 8)
}
