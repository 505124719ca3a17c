// Rules that take several calls, proved of the real ones.
import ./twinstore { Address, Store, page_size }

// Something that a caller does to a store.
pub type Change =
  | write(Address, List<u8>)
  | write_near(Address, List<u8>, Address)
  | remove(Address)
  | remove_frames(u32, u64, u64)
  | remove_machine(u32)
  | clone_machine(u32, u32)

// Makes some changes to a new store, and says whether an address then reads as a plain variable
// would that was given the same changes. A clone gives it what the source read as at that moment.
pub fn reads_as_last_written(seed: u64, changes: [Change], address: Address) -> Bool {
  claim result

  var store = Store.new(seed), expected: List<u8>? = none
  for change in changes {
    invariant store.page_at(address) == expected

    match change {
      :write(target, page) => {
        store.write(target, page) catch _ { continue }
        if target == address { expected = page }
      }
      :write_near(target, page, twin) => {
        store.write_near(target, page, twin) catch _ { continue }
        if target == address { expected = page }
      }
      :remove(target) => {
        _ = store.remove(target)
        if target == address { expected = none }
      }
      :remove_frames(machine, first, last) => {
        store.remove_frames(machine, first, last)
        if machine == address.machine and first <= address.frame <= last { expected = none }
      }
      :remove_machine(machine) => {
        store.remove_machine(machine)
        if machine == address.machine { expected = none }
      }
      :clone_machine(source, target) => {
        original = read_page(store, Address { ..address, machine: source })
        store.clone_machine(source, target) catch _ { continue }
        if target == address.machine { expected = original }
      }
    }
  }

  read_page(store, address) == expected
}

fn read_page(store: Store, address: Address) -> List<u8>? {
  var out = List.filled(page_size, u8(0))
  if store.read(address, edit out) { out } else { none }
}

test "the rule holds of a twin whose reference is rewritten" {
  (first, second) = (Address { machine: 1, frame: 0 }, Address { machine: 2, frame: 0 })
  page = List.filled_by(page_size, at => u8.wrap(at * at / 7))
  changes: List<Change> = [
    :write(first, page),
    :write(second, page[..page_size - 1] + [9]),
    :write(first, List.filled(page_size, u8(0))),
  ]

  expect reads_as_last_written(1, changes, second)
}

test "the rule holds of a clone whose source is rewritten and removed" {
  source = Address { machine: 1, frame: 5 }
  changes: List<Change> = [
    :write(source, List.filled(page_size, u8(1))),
    :clone_machine(1, 2),
    :write(source, List.filled(page_size, u8(2))),
    :remove_frames(2, 0, 4),
    :remove_machine(1),
  ]

  expect reads_as_last_written(1, changes, Address { machine: 2, frame: 5 })
}
