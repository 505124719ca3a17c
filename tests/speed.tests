// The average call does little work. A review or a promotion allocates for each dependent, so the
// bytes allocated stand for the work. For a lookup, the slots that it passes do.
import random
import sim
import twinstore { Store, expect_spread, page_size }
import /src/examples {
  changed, distant_twin, flipped, hand_picked_seeds, noise, original, prose, zeros,
}
import ./helpers { at, read_back }

test "snapshots of a growing log are cheap to remove, oldest first" {
  var store = Store.new(1), page = noise(1)
  for number in 0..500 {
    page = changed(page, [number])
    store.write(at(number), page)
  }

  allocated = sim.bytes_allocated(() => {
    for number in 0..499 { expect store.remove(at(number)) }
  })

  expect allocated < 500 * page_size and read_back(store, at(499)) == page
}

type Order = oldest_first | newest_first | shuffled

test "the average call does little work, however a family grows and leaves" (seed: u32) {
  set_time_limit(120s)
  var rng = random.new(seed), store = Store.new(seed), pages = List<List<u8>>()
  pages.push(if rng.chance(0.5) { noise(seed) } else { original(edit rng) })

  // A family is a chain, or a narrow or a wide tree. With few places, changes are often undone.
  (reach, places) = (each(1, 3, 400), [12, 400, 400][rng.below(3)])
  while pages.size < 400 {
    parent = pages[pages.size - 1 - rng.below(min(reach, pages.size))]
    pages.push(changed(parent, [rng.below(places)]))
  }

  var leaving = List.filled_by(pages.size, number => at(number))
  match each(Order.all) {
    :oldest_first => {}
    :newest_first => leaving.reverse()
    :shuffled => rng.shuffle(edit leaving)
  }

  blank = zeros()
  allocated = sim.bytes_allocated(() => {
    for number, page in pages { store.write(at(number), page) }
    for address in leaving {
      if rng.chance(0.5) { expect store.remove(address) } else { store.write(address, blank) }
    }
  })

  expect allocated < pages.size * page_size
}

// How the pages of one family keep changing.
type Habit = staying | drifting | alternating | jumping | parting

test "the average write does little work, however a family's pages keep changing" (seed: u32) {
  set_time_limit(120s)
  var rng = random.new(seed), store = Store.new(seed)
  first = [noise(seed), prose(seed)][rng.below(2)]
  (habit, count) = (each(Habit.all), [2, 3, 5, 8, 13, 20, 50][rng.below(7)])
  var center = distant_twin(first, edit rng), other = distant_twin(first, edit rng)
  pages = List.filled_by(200, number => {
    match habit {
      :staying => {}
      :drifting => center = changed(center, List.filled_by(20, _ => rng.below(page_size)))
      :alternating => if number % count == 0 { swap(edit center, edit other) }
      :jumping => if number % count == 0 { center = distant_twin(first, edit rng) }
      :parting => center[..200].copy_from(rng.bytes(200))
    }

    flipped(center, rng.below(page_size))
  })

  store.write(at(count), first)
  allocated = sim.bytes_allocated(() => {
    for number, page in pages { store.write(at(number % count), page) }
  })

  // A family that's tiny or drifts is often promoted, with or without regrouping.
  pages_per_call = if count < 5 or habit == :drifting { 3 } else { 1 }
  expect allocated < pages.size * page_size * pages_per_call
}

// Writes pages that differ in a counter. It checks as it goes, so that a slow store fails soon.
fn expect_quick_counters(seed: u64, offset: Int, count: Int, step: u64 = 1, base: [u8] = zeros()) {
  var store = Store.new(seed), page = copy base
  for number in 1..=count {
    page.store_le64(offset, step * u64(number))
    store.write(at(1, number), page)
    if number % 1000 == 0 { expect_spread(store) }
  }
}

test "60,000 counters are as quick to look up with a well-known seed as with the seed 1" {
  set_time_limit(120s)
  (seed, offset) = each((u64(1), 0), (0x61c8_8646_80b5_83eb, 0), (0x4ab3_25a7_0441_1782, 40))
  expect_quick_counters(seed, offset, 60_000)
}

test "60,000 counters are as quick to look up with a small seed, by their samples too" {
  set_time_limit(120s)
  expect_quick_counters(each(6066, 18_910), 0, 60_000)
}

test "with any hand-picked seed, pages that differ in a counter are quick to look up" (draw: u32) {
  set_time_limit(120s)
  var rng = random.new(draw)
  seed = try rng.choice(hand_picked_seeds())
  base = [zeros(), zeros(), List.filled(page_size, u8(255)), prose(draw)][rng.below(4)]
  step = [u64(1), 1, 48, 4096, u64(1) << 32][rng.below(5)]
  expect_quick_counters(seed, 4 * rng.below(page_size / 4 - 1), 2000, step, base)
}
