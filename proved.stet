// Rules that take several calls, proved of the real ones.
import ./twinstore { Address, Store, page_size }

// Something that a caller does to a store.
pub type Change = write(Address, List<u8>) | remove(Address)

// Makes some changes to a new store, and says whether an address then reads as a plain variable
// would that was given the same changes.
pub fn reads_as_last_written(seed: u64, changes: [Change], address: Address) -> Bool {
  claim result

  var store = Store.new(seed), expected: List<u8>? = none
  for change in changes {
    invariant store.page_at(address) == expected

    match change {
      :write(target, page) => {
        store.write(target, page) catch _ { continue }
        if target == address { expected = page }
      }
      :remove(target) => {
        _ = store.remove(target)
        if target == address { expected = none }
      }
    }
  }

  var out = List.filled(page_size, u8(0))
  if store.read(address, edit out) { expected == out } else { expected is none }
}

test "the rule holds of a twin whose reference is rewritten" {
  (first, second) = (Address { machine: 1, frame: 0 }, Address { machine: 2, frame: 0 })
  page = List.filled_by(page_size, at => u8.wrap(at * at / 7))
  changes: List<Change> = [
    :write(first, page),
    :write(second, page[..page_size - 1] + [9]),
    :write(first, List.filled(page_size, u8(0))),
  ]

  expect reads_as_last_written(1, changes, second)
}
