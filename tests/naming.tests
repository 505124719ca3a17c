// A write can name an address whose page is likely its twin.
import twinstore { Counts, Store }
import /src/examples {
  changed, counting, dense, flipped, inverted, noise, ramp, shadow, twins, zeros,
}
import ./helpers {
  at, compressed, has_all, lookalike, patched, plain, read_back, rows, shared, size_alone, stray,
  write_all,
}

test "a twin that the samples miss is found by its name, which isn't remembered" (seed: u64) {
  var store = Store.new(seed)
  store.write(at(1, 0), noise(1))
  var unnamed = copy store
  expect unnamed.write(at(2, 7), shadow(noise(1))) == plain and unnamed.memory().stored == 8192

  expect store.write_near(at(2, 7), shadow(noise(1)), at(1, 0)) == patched(12)
  expect store.memory().stored == 4108
  expect read_back(store, at(1, 0)) == noise(1) and read_back(store, at(2, 7)) == shadow(noise(1))
  expect store.write(at(2, 7), shadow(noise(1), 2)) == plain
}

test "naming an unrelated page, or an address that has none, is an ordinary write" (seed: u64) {
  var store = Store.new(seed)
  store.write(at(1, 0), noise(1))
  store.write(at(1, 1), noise(2))
  expect store.write_near(at(2, 0), flipped(noise(1), 0), at(1, 1)) == patched(3)
  expect store.write_near(at(2, 1), shadow(noise(1)), at(9, 9)) == plain
  expect store.memory().stored == 12_291 and store.machines() == [1, 2]
}

test "a nearer twin or an identical page wins over the named one" (seed: u64) {
  var store = Store.new(seed)
  store.write(at(1, 0), noise(1))
  store.write(at(1, 1), shadow(noise(1)))
  expect store.write_near(at(2, 0), flipped(shadow(noise(1)), 0), at(1, 0)) == patched(3)
  expect store.write_near(at(2, 1), shadow(noise(1)), at(1, 0)) == shared
  expect store.memory().stored == 8195
}

test "a named twin loses a tie with one that a sample finds" (seed: u64) {
  var store = Store.new(seed)
  sampled = changed(noise(1), [10, 20, 30, 40])
  write_all(edit store, [shadow(noise(1)), sampled])
  expect store.write_near(at(2), noise(1), at(0)) == patched(12)

  // The rows show that it's patched on machine 1's page.
  expect rows(store) == [(0, 1, 4096, 4096), (1, 1, 0, 2048), (2, 1, 12, 2060)]
}

test "a named twin can be compressed, and loses to compressing if that's smaller" (seed: u64) {
  var store = Store.new(seed)
  expect store.write(at(1, 0), ramp()).form == :compressed
  expect store.write_near(at(2, 0), shadow(ramp()), at(1, 0)) == patched(12)
  expect store.write_near(at(2, 1), zeros(), at(1, 0)) == compressed(size_alone(zeros()))

  // This one is near, and the patch on it would take 24 bytes.
  store.write(at(1, 1), counting(1000, 21))
  expect store.write_near(at(2, 2), counting(1000, 1), at(1, 1))
    == compressed(size_alone(counting(1000, 1)))
}

test "a named page that's a patch has its reference tried in its place" (seed: u64) {
  var store = Store.new(seed)
  write_all(edit store, [noise(1), flipped(noise(1), 0), stray()])
  expect store.write_near(at(3), shadow(flipped(noise(1), 0)), at(1)) == patched(15)

  // One of the shadow's four bytes is in the stretch that the named page's patch has.
  expect store.write_near(at(4), shadow(stray()), at(2)) == patched(1004 + 9)
  expect has_all(store, [shadow(flipped(noise(1), 0)), shadow(stray())], 3)
  expect store.counts() == Counts { plain: 1, patched: 4 }
}

test "a clone's address can be named once its source has gone, and the source's can't" (seed: u64) {
  var store = Store.new(seed)
  store.write(at(1), noise(1))
  store.clone_machine(1, 2)
  store.remove_machine(1)
  expect store.write_near(at(3, 0), shadow(noise(1), 1), at(2)) == patched(12)
  expect store.write_near(at(3, 1), shadow(noise(1), 2), at(1)) == plain
  expect store.memory().stored == 8204
}

test "twins of a distant page that only its name finds are regrouped" (seed: u64) {
  var store = Store.new(seed)
  store.write(at(0), noise(1))
  family = twins(shadow(stray()), 40)
  sizes = List.filled_by(40, number => store.write_near(at(1 + number), family[number], at(0)).size)
  expect sizes[0] == 1016 and sizes[39] == 6 and has_all(store, family, 1)
  expect store.counts() == Counts { plain: 2, patched: 39 }
}

// What naming a twin can cost, as README.md warns.

test "a small patch on a named twin isn't moved to a regrouped family, as a large one is" {
  var store = Store.new(1)
  write_all(edit store, [noise(1), lookalike()] + twins(lookalike(), 20))
  expect store.write(at(100), shadow(lookalike())) == plain
  var unnamed = copy store
  expect unnamed.write(at(101), flipped(lookalike(), 100)) == patched(3)
  expect store.write_near(at(101), flipped(lookalike(), 100), at(100)) == patched(15)
}

test "twins that name the same near page each repeat a small patch on it" (seed: u64) {
  var named = Store.new(seed), template = zeros()
  template[..500].copy_from(dense()[..500])
  page = inverted(template, 250, 250)
  named.write(at(1), template)
  var unnamed = copy named
  for machine in 2..30 {
    expect named.write_near(at(machine), flipped(page, 260 + machine), at(1)) == patched(254)
    expect unnamed.write(at(machine), flipped(page, 260 + machine)).size <= 6 or machine == 2
  }
}

test "clones that name a template's page each repeat its own small patch" (seed: u64) {
  var store = Store.new(seed)
  template = inverted(noise(1), 1500, 240)
  expect write_all(edit store, [noise(1), template]) == patched(244)
  for machine in 2..=101 {
    expect store.write_near(at(machine), flipped(template, 2000 + machine), at(1)) == patched(247)
  }

  expect store.memory().stored == 29_040
}

test "a twin of a page that's patched on a named one is stored whole, if it names none" (
  seed: u64,
) {
  var store = Store.new(seed)
  half = changed(inverted(dense(), 0, 2046), [2304, 3328])
  store.write(at(1), dense())
  expect store.write_near(at(2), half, at(1)) == patched(2056)
  expect store.write(at(3), flipped(half, 100)) == plain
}
