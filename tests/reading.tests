// A page reads back as last written, and a call that's refused changes nothing.
import twinstore { Address, CloneError, Store, WriteError, max_pages, page_size, pretend_size }
import /src/examples { flipped, noise, shadow, zeros }
import ./helpers { at, has_all, patched, read_back, rows, sibling, store_with_family, write_all }

test "a page reads back as last written, until it's removed" {
  var store = Store.new(1)
  expect read_back(store, at(0)) is none and not store.remove(at(0))
  store.write(at(0), noise(1))
  store.write(at(0), noise(2))
  expect read_back(store, at(0)) == noise(2) and store.has(at(0)) and store.size() == 1
  expect store.remove(at(0))
  expect read_back(store, at(0)) is none and not store.has(at(0)) and store.size() == 0
}

test "every bit of an address counts" {
  var store = Store.new(1)
  var all = [at(0), Address { machine: 0xffff_ffff, frame: u64.max_value() }].list()
  for bit in 0..32 { all.push(at(1 << bit)) }
  for bit in 0..64 { all.push(Address { machine: 0, frame: u64(1) << bit }) }
  for number, address in all { store.write(address, noise(number)) }
  for number, address in all { expect read_back(store, address) == noise(number) }
}

test "reading an address that has no page leaves the buffer alone" {
  var out = noise(1)
  expect not Store.new(1).read(at(0), edit out)
  expect out == noise(1)
}

test "a copy of a store keeps its pages, whatever happens to the original" (seed: u64) {
  var store = Store.new(seed)
  write_all(edit store, [noise(1), flipped(noise(1), 0)], 1)
  copied = copy store
  store.remove_machine(1)
  store.write(at(2), zeros())
  expect store.memory().stored == 6
  expect copied.memory().stored == 4099 and has_all(copied, [noise(1), flipped(noise(1), 0)], 1)
}

test "a page of the wrong size is refused, and the old one stays" {
  var store = Store.new(1)
  store.write(at(0), noise(1))
  size = each(0, page_size - 1, page_size + 1)
  expect store.write(at(0), List.filled(size, u8(1))) fails :wrong_size(_)
  expect read_back(store, at(0)) == noise(1)
}

test "a write that names a twin is refused as full only at a new address" {
  var store = Store.new(1)
  write_all(edit store, [noise(1), noise(2)])
  pretend_size(edit store, max_pages)
  expect store.write_near(at(2), shadow(noise(1)), at(0)) fails :full
  expect store.write_near(at(1), shadow(noise(1)), at(0)) == patched(12) and not store.has(at(2))
}

test "a refusal says why" (seed: u64) {
  var store = Store.new(seed), shown = List<Text>()
  _ = store.write(at(1), noise(1)[..4095]) catch error { shown.push("{error}") }
  _ = store.clone_machine(1, 2) catch error { shown.push("{error}") }
  expect shown == ["a page has 4096 bytes, and not 4095", "the machine to be cloned has no pages"]
  expect "{WriteError.full}" == "the store already has 2147483647 pages"
  expect "{CloneError.full}" == "the clone would leave the store with more than 2147483647 pages"
}

test "several threads can read at once" {
  var store = store_with_family(8), pages = List.filled(8 * page_size, u8(0))
  expect store.remove(at(0))
  pages.parallel_chunks(page_size, (start, edit out) => {
    _ = store.read(at(start / page_size + 1), edit out)
  })

  for number in 0..8 { expect pages.chunk(number, page_size) == sibling(number + 1) }
}

test "the lists and the report can be made beside reads on other threads" {
  var store = store_with_family(8), are_right = List.filled(12, false)
  store.clone_machine(3, 20)
  store.remove_machine(0)
  (machines, rows) = (store.machines(), store.charges())
  are_right.parallel_chunks(1, (number, edit out) => {
    out[0] = match number % 3 {
      0 => read_back(store, at(20)) == sibling(3)
      1 => store.machines() == machines and store.frames(20) == [0]
      else => store.charges() == rows
    }
  })

  expect are_right.all(is_right => is_right)
}
