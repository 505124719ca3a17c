// Machines are listed, removed and cloned.
import random
import twinstore { Address, Counts, Store, audit, max_pages, pretend_size }
import /src/examples { flipped, noise }
import ./helpers { at, read_back, top }
import ./model { Model, any_address, expect_same, next_page, remove_from }

test "machines and frames are listed in rising order, for as long as they have pages" (seed: u64) {
  var store = Store.new(seed)
  store.write(Address { machine: 7, frame: top }, noise(1))
  for address in [at(7, 0), at(7, 6), at(7, 5), at(4294967295, 3), at(0, 9)] {
    store.write(address, noise(1))
  }

  expect store.machines() == [0, 7, 4294967295]
  expect store.frames(7) == [0, 5, 6, top] and store.frames(8) == []
  expect store.remove(at(0, 9)) and store.machines() == [7, 4294967295]
}

test "a range of frames or a whole machine is removed, and leaves nothing behind" (seed: u64) {
  var store = Store.new(seed)
  for frame in 0..20 { store.write(at(1, frame), noise(1)) }
  store.write(Address { machine: 1, frame: top }, noise(1))
  store.write(at(2, 5), noise(1))

  expect store.remove_frames(1, 4, 13) == 10 and store.remove_frames(1, 4, 13) == 0
  expect store.remove_frames(1, 3, 2) == 0 and store.remove_frames(1, 19, top) == 2
  expect store.frames(1) == [0, 1, 2, 3, 14, 15, 16, 17, 18]
  expect store.remove_machine(1) == 9 and read_back(store, at(2, 5)) == noise(1)
  expect store.remove_machine(1) == 0 and store.remove_machine(2) == 1
  expect store.machines() == [] and store.charges() == []
  expect store.memory() == Store.new(seed).memory() and store.counts() == Counts {}
}

test "removing a range leaves the store as removing its pages in turn does" (seed: u32) {
  set_time_limit(120s)
  var rng = random.new(seed), store = Store.new(seed), model: Model = Map()
  for _ in 0..6 {
    for _ in 0..15 {
      (address, page) = (any_address(edit rng), next_page(model, edit rng))
      store.write(address, page)
      model[address] = page
    }

    (Address { machine, frame: first }, last) = (any_address(edit rng), any_address(edit rng).frame)
    gone = remove_from(edit model, machine, first, last)
    var in_turn = copy store
    for address in gone { expect in_turn.remove(address) }

    room = audit(store)
    expect store.remove_frames(machine, first, last) == gone.size and audit(store) <= room
    expect store.memory() == in_turn.memory() and store.counts() == in_turn.counts()
    expect_same(store, model)
  }
}

fn three_pages() -> List<List<u8>> { [noise(1), flipped(noise(1), 0), noise(2)] }

fn store_with_three_pages(seed: u64) -> Store {
  var store = Store.new(seed)
  for frame, page in three_pages() { store.write(at(1, frame), page) }
  store
}

fn has_three_pages(store: Store, machine: u32) -> Bool {
  store.frames(machine) == [0, 1, 2]
    and List.filled_by(3, frame => read_back(store, at(machine, frame)) else []) == three_pages()
}

test "a clone shares its source's pages, and outlives them" (seed: u64) {
  var store = store_with_three_pages(seed)
  expect store.memory().stored == 8195 and store.clone_machine(1, 2) == 3
  expect store.memory().stored == 8195 and store.size() == 6
  expect store.counts() == Counts { shared: 3, patched: 1, plain: 2 }

  store.write(at(1, 0), noise(3))
  store.remove_machine(1)
  expect has_three_pages(store, 2) and store.memory().stored == 8195
}

test "cloning back restores a snapshot, and a source with no pages is refused" (seed: u64) {
  var store = store_with_three_pages(seed)
  store.clone_machine(1, 9)
  store.write(at(1, 0), noise(3))
  store.write(at(1, 7), flipped(noise(3), 0))
  expect store.remove(at(1, 2)) and store.memory().stored == 12_294

  expect store.clone_machine(9, 1) == 3 and has_three_pages(store, 1)
  expect store.memory().stored == 8195 and store.counts().hidden == 0

  before = (store.memory(), store.counts())
  expect store.clone_machine(1, 1) == 3
  expect store.clone_machine(5, 1) fails :empty_source
  expect store.clone_machine(5, 5) fails :empty_source
  expect (store.memory(), store.counts()) == before and store.machines() == [1, 9]
  expect has_three_pages(store, 1) and has_three_pages(store, 9)
}

test "a clone is refused as full only if it would leave too many pages" {
  var store = store_with_three_pages(1)
  store.write(at(2, 7), noise(3))
  pretend_size(edit store, max_pages - 1)
  before = store.memory()
  expect store.clone_machine(1, 2) fails :full
  expect store.memory() == before
    and store.frames(2) == [7]
    and read_back(store, at(2, 7)) == noise(3)

  store.write(at(2, 8), noise(3))
  expect store.clone_machine(1, 1) == 3 and store.size() == max_pages
  expect store.clone_machine(1, 2) fails :full
  expect store.clone_machine(5, 2) fails :empty_source

  expect store.remove(at(2, 8)) and store.remove(at(1, 2))
  store.write(at(3), noise(3))
  expect store.clone_machine(1, 2) == 2 and store.size() == max_pages
  expect store.clone_machine(2, 1) == 2 and store.size() == max_pages
}
