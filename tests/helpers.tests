// Short ways to write, read and compare, for the tests in this folder. src/examples.tests makes
// most of their pages.
import twinstore { Address, Placement, Store, page_size }
import /src/examples { inverted, noise }

pub fn at(machine: Int, frame: Int = 0) -> Address {
  Address { machine: u32(machine), frame: u64(frame) }
}

// The highest frame.
pub const top = u64.max_value()

pub const plain = Placement { form: :plain, size: page_size }

pub const shared = Placement { form: :shared, size: 0 }

pub fn patched(size: Int) -> Placement { Placement { form: :patched, size } }

pub fn compressed(size: Int) -> Placement { Placement { form: :compressed, size } }

// What an address reads as.
pub fn read_back(store: Store, address: Address) -> List<u8>? {
  var out = List.filled(page_size, u8(0xAA))
  if store.read(address, edit out) { out } else { none }
}

// Writes each page to a machine of its own, and returns the last one's placement.
pub fn write_all(edit store: Store, pages: [List<u8>], first: Int = 0) -> ignorable Placement {
  var last = shared
  for number, page in pages { last = store.write(at(first + number), page) }
  expect has_all(store, pages, first)
  last
}

pub fn has_all(store: Store, pages: [List<u8>], first: Int = 0) -> Bool {
  List
    .filled_by(pages.size, number => read_back(store, at(first + number)) == pages[number])
    .all(is_right => is_right)
}

// The size that a page takes in an empty store.
pub fn size_alone(page: [u8]) -> Int {
  var store = Store.new(1)
  store.write(at(0), page).size
}

// A twin of `noise(1)` that differs in 100 bytes of its own.
pub fn sibling(number: Int) -> List<u8> { inverted(noise(1), 110 * number, 100) }

// Stores `noise(1)` at machine 0, and its siblings from machine 1 on.
pub fn store_with_family(twin_count: Int) -> Store {
  var store = Store.new(1)
  store.write(at(0), noise(1))
  for number in 1..=twin_count { store.write(at(number), sibling(number)) }
  store
}

// A distant twin of `noise(1)`, whose patch on that takes 1,004 bytes.
pub fn stray() -> List<u8> { inverted(noise(1), 3000, 1000) }

// A distant twin of `noise(1)` that has all of its samples.
pub fn lookalike() -> List<u8> { inverted(noise(1), 860, 400) }

// Each machine's number, `pages`, `own` and `share`.
pub fn rows(store: Store) -> List<(u32, Int, Int, Int)> {
  store.charges().map(row => (row.machine, row.pages, row.own, row.share))
}
