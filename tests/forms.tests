// A page is shared, compressed, patched or kept plain, whichever is smallest.
import random
import twinstore { Store, keys_of, page_size, whole_pages }
import /src/examples {
  changed, flipped, inverted, mutated, noise, original, prose, real_pages, zeros,
}
import /src/hashing
import ./helpers {
  at, compressed, patched, plain, read_back, shared, size_alone, store_with_family,
}

test "identical pages are stored once, and part ways when one is rewritten" {
  var store = Store.new(1)
  expect store.write(at(0), noise(1)) == plain
  expect store.write(at(1), noise(1)) == shared
  expect store.write(at(2), noise(1)) == shared
  expect store.memory().stored == page_size

  store.write(at(0), noise(2))
  expect store.remove(at(1))
  expect read_back(store, at(0)) == noise(2) and read_back(store, at(2)) == noise(1)
}

test "writing a page over itself changes nothing" {
  var store = Store.new(1)
  store.write(at(0), noise(1))
  before = store.memory()
  expect store.write(at(0), noise(1)) == shared
  expect read_back(store, at(0)) == noise(1) and store.memory() == before
  expect store.remove(at(0)) and store.memory().stored == 0
}

test "different pages with the same digest aren't mixed up" {
  // With a known seed, half of a word can be chosen that makes the hash ignore the other half.
  var store = Store.new(1), first = noise(1)
  first.store_le32(0, 0 -% u32.wrap(hashing.secret(1, 0)))
  second = changed(first, [4])
  expect keys_of(store, first).digest == keys_of(store, second).digest

  expect store.write(at(0), first).form != :shared and store.write(at(1), second).form != :shared
  expect store.write(at(2), first) == shared and store.write(at(3), second) == shared
  expect read_back(store, at(2)) == first and read_back(store, at(3)) == second
}

test "a page is compressed if that makes it smaller" {
  var store = Store.new(1)
  expect store.write(at(0), zeros()) == compressed(6)
  placement = store.write(at(1), prose(1))
  expect placement.form == :compressed and store.memory().stored == 6 + placement.size
  expect store.write(at(2), prose(1)) == shared
  expect read_back(store, at(0)) == zeros() and read_back(store, at(2)) == prose(1)
}

test "pages on either side of the point where compression pays read back" {
  var store = Store.new(1), sizes = Set<Int>()
  for run in 0..20 {
    var page = noise(run)
    page[..run].fill(0)
    placement = store.write(at(run), page)
    expect (placement.form == :plain) == (placement.size == page_size)
    expect read_back(store, at(run)) == page
    sizes.add(placement.size)
  }

  expect sizes.has(page_size) and sizes.has(page_size - 1)
}

test "a table of two pointers takes a few bytes once it's cleared" {
  var rng = random.new(1), store = Store.new(1), page = List<u8>()
  while page.size < page_size {
    page.put_le64(if rng.chance(0.5) { 0x55d0_1234_5678 } else { 0x7f3a_9bcd_ef10 })
  }

  store.write(at(0), page)
  expect store.write(at(0), zeros()) == compressed(6)
}

test "a rewritten page is as small as it is in an empty store" (seed: u64) {
  var store = Store.new(seed)
  alphabet = List.filled_by(page_size, offset => u8(97 + offset % 26))
  var spoiled = copy alphabet
  for number in 0..100 { spoiled[7 * number] = u8(255 - number) }
  store.write(at(1), spoiled)
  expect store.write(at(1), alphabet) == compressed(58) and store.memory().stored == 58
}

test "a whole page has its size in an empty store, be it new, rewritten or promoted" (seed: u32) {
  set_time_limit(120s)
  var rng = random.new(seed), store = Store.new(seed)
  first = if rng.chance(0.3) { try rng.choice(real_pages()) } else { original(edit rng) }
  var page = copy first
  for _ in 0..30 {
    // The edits break repeats, mend them, or change them all over the page without breaking them.
    (from, to) = (page[rng.below(page_size)], u8.wrap(rng.next()))
    match rng.below(6) {
      0 => page = page.map(byte => if byte == from { to } else { byte })
      1 => page = changed(page, List.filled_by(rng.below(100), _ => rng.below(page_size)))
      2 => page.store_le64(8 * rng.below(page_size / 8), [0, rng.next()][rng.below(2)])
      3 => page = mutated(page, edit rng)
      4 => page = copy first
      else => _ = store.remove(at(rng.below(3)))
    }

    store.write(at(rng.below(3)), page)
    for (whole, size) in whole_pages(store) { expect size == size_alone(whole) }
  }
}

test "a page table doesn't compress, but its twin is patched" (seed: u64) {
  var store = Store.new(seed), page = List<u8>()
  for entry in 0..512 { page.put_le64(0x8000_0001_2340_0067 + 4096 * u64(entry)) }
  expect store.write(at(1), page) == plain
  expect store.write(at(2), flipped(page, 0)) == patched(3) and store.memory().stored == 4099
}

test "a near twin is stored as a patch, on a plain or a compressed reference" {
  var store = Store.new(1)
  page = if each(true, false) { noise(1) } else { prose(1) }
  reference = store.write(at(0), page)
  twin = changed(page, [0, 2000, page_size - 1])
  expect store.write(at(1), twin) == patched(9)
  expect store.write(at(2), twin) == shared
  expect store.memory().stored == reference.size + 9
  expect read_back(store, at(0)) == page
    and read_back(store, at(1)) == twin
    and read_back(store, at(2)) == twin
}

test "a twin of a patched page is patched on the same reference, and not on the patch" {
  var store = Store.new(1)
  store.write(at(0), noise(1))
  store.write(at(1), changed(noise(1), [10]))
  expect store.write(at(2), changed(noise(1), [10, 20])) == patched(6)
}

test "any one quarter of a page is enough to find its twin" {
  var store = Store.new(1), twin = noise(2)
  start = 1024 * each(0..4)
  twin[start..start + 1024].copy_from(noise(1)[start..start + 1024])
  store.write(at(0), noise(1))
  expect store.write(at(1), twin).form == :patched and read_back(store, at(1)) == twin
}

test "twins are found among pages of records that all start with the same pointer" {
  var store = Store.new(1), pages = List.filled_by(20, noise)
  record_size = each(16, 32, 64)
  for frame, edit page in pages {
    for start in 0..page_size by record_size { page.store_le64(start, 0x55d0_1234_5678) }
    store.write(at(0, frame), page)
  }

  for frame, page in pages {
    expect store.write(at(1, frame), changed(page, [100])) == patched(3)
  }
}

test "of two twins, the nearer one becomes the reference" {
  var store = Store.new(1)
  store.write(at(0), noise(1))
  store.write(at(1), noise(2))
  split = each(1024, 3072)
  page = concat([noise(1)[..split], noise(2)[split..]])
  expect store.write(at(2), page).size <= 1024 + 4 and read_back(store, at(2)) == page
}

test "a twin whose changes are very many short runs can be plain, where a farther one is patched" {
  // The changes start after the first sample, which finds the twin.
  (start, count) = (683, 3413)
  offsets = List.filled_by(count, number => number).filter(number => number % 5 is 0 | 1 | 3)
  var nearer = store_with_family(0), farther = store_with_family(0)
  expect nearer.write(at(1), changed(noise(1), offsets.map(offset => start + offset))) == plain
  expect farther.write(at(1), inverted(noise(1), start, count)) == patched(3417)
}
