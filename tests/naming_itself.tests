// A rewrite that names its own address tries whatever is left in place of the old page.
import random
import twinstore { Counts, Store, page_size }
import /src/examples { blot, changed, dense, inverted, noise, prose, ramp, shadow }
import ./helpers {
  at, has_all, patched, plain, read_back, rows, sibling, store_with_family, write_all,
}
import ./model { check_write_near }

test "a write can name its own address, whose old page another machine has" (seed: u64) {
  var store = Store.new(seed)
  store.write(at(1, 0), noise(1))
  store.clone_machine(1, 2)
  expect store.write_near(at(2, 0), shadow(noise(1)), at(2, 0)) == patched(12)
  expect rows(store) == [(1, 1, 0, 2048), (2, 1, 12, 2060)]

  store.remove_machine(1)
  expect read_back(store, at(2, 0)) == shadow(noise(1))
  expect store.memory().stored == 4096 and store.counts().hidden == 0
}

test "an old page isn't kept just because its own rewrite names it" (seed: u64) {
  var store = Store.new(seed)
  store.write(at(1, 0), noise(1))
  expect store.write_near(at(1, 0), shadow(noise(1)), at(1, 0)) == plain
  expect store.memory().stored == 4096 and store.counts().hidden == 0

  before = store.memory()
  expect store.write_near(at(2, 0), noise(1)[..4095], at(1, 0)) fails :wrong_size(4095)
  expect store.memory() == before and store.machines() == [1]
  expect read_back(store, at(1, 0)) == shadow(noise(1))
}

test "a clone that keeps naming its own address stays patched on the template" (seed: u64) {
  var store = Store.new(seed)
  store.write(at(1), noise(1))
  store.clone_machine(1, 2)
  for mask in 1..5 {
    expect store.write_near(at(2), shadow(noise(1), u8(mask)), at(2)) == patched(12)
    expect read_back(store, at(2)) == shadow(noise(1), u8(mask)) and store.memory().stored == 4108
  }
}

test "a named old page is tried if it stays hidden for its dependents" {
  var store = store_with_family(6)
  expect store.write_near(at(0), shadow(noise(1)), at(0)) == patched(12)
  expect store.counts() == Counts { patched: 7, hidden: 1 }
    and read_back(store, at(0)) == shadow(noise(1))
}

test "a rewrite that promotes a dependent can name that, or the page whose place it takes" {
  var store = store_with_family(1)
  expect store.write_near(at(0), shadow(sibling(1)), at(each(0, 1))) == patched(12)
  expect has_all(store, [shadow(sibling(1)), sibling(1)]) and store.counts().hidden == 0
}

test "it's the heir that has to be near, and not the page whose place it takes" (seed: u64) {
  var store = Store.new(seed)
  (count, placement) = each((2046, patched(2056)), (2047, plain))
  write_all(edit store, [dense(), inverted(dense(), 0, count)])
  page = changed(dense(), [2304, 3328])
  expect store.write_near(at(0), page, at(0)) == placement
  expect read_back(store, at(0)) == page and store.counts().hidden == 0
}

test "either clone that names its own frame stays patched once the template has gone" (seed: u64) {
  var store = Store.new(seed)
  store.write(at(1), noise(1))
  for machine in 2..=3 {
    store.write_near(at(machine), shadow(noise(1), u8(machine)), at(1))
  }

  store.remove_machine(1)

  (own, other) = each((3, 2), (2, 3))
  expect store.write_near(at(own), shadow(noise(1), 4), at(own)) == patched(12)
  expect store.memory().stored == 4108 and read_back(store, at(own)) == shadow(noise(1), 4)
  expect read_back(store, at(other)) == shadow(noise(1), u8(other))
}

test "a patch that names its own frame is patched on the heir of its reference" (seed: u64) {
  var store = Store.new(seed)
  store.write(at(1), noise(1))
  for number in [4, 6, 8] { store.write(at(2, number), blot(noise(1), number)) }
  expect store.remove(at(1)) and store.counts().hidden == 1 and store.memory().stored == 4408

  page = shadow(blot(noise(1), 4))
  expect store.write_near(at(2, 4), page, at(2, 4)) == patched(220)
  expect store.memory().stored == 4524 and store.counts().hidden == 0
  expect read_back(store, at(2, 4)) == page
  for number in [6, 8] {
    expect read_back(store, at(2, number)) == blot(noise(1), number)
  }
}

test "a rewrite can name its own address when giving up the old page empties the store" {
  // Scattered bytes cost less as a patch than they do compressed, so the reference stays hidden.
  var store = Store.new(1), rng = random.new(1)
  speckled = changed(ramp(), List.filled_by(100, _ => rng.below(page_size)))
  write_all(edit store, [ramp(), speckled])
  expect store.remove(at(0)) and store.counts() == Counts { patched: 1, hidden: 1 }
  expect store.write_near(at(1), shadow(ramp()), at(1)).form == :compressed
  expect read_back(store, at(1)) == shadow(ramp()) and store.counts() == Counts { compressed: 1 }
}

test "clones that name their own frames stay one family, whichever pages go" (seed: u32) {
  set_time_limit(120s)
  var rng = random.new(seed), store = Store.new(seed)
  (template, count) = ([noise(seed), prose(seed)][rng.below(2)], rng.between(2, 6))
  store.write(at(0), template)
  for machine in 1..=count { store.clone_machine(0, u32(machine)) }
  for step in 1..=30 {
    if rng.chance(0.15) and store.size() > 2 { _ = store.remove(at(rng.below(count + 1))) }
    address = at(try rng.choice(store.machines()))

    // The samples miss a shadow, so it's the name that has to find a twin.
    page = shadow(if rng.chance(0.5) { blot(template, rng.below(40)) } else { template }, u8(step))
    check_write_near(edit store, address, page, address)
    counts = store.counts()
    expect counts.plain + counts.compressed + counts.hidden == 1
  }
}
