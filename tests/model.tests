// A plain Map that says what a store should have, and the calls that check a store against it.
import random
import twinstore {
  Address, Store, all_records, audit, page_named, page_size, slow_charges, stored_as,
}
import /src/examples { mutated, original }
import /src/heap
import /src/pages
import /src/patch
import ./helpers { read_back, top }

// The pages that a store should have.
pub type Model = Map<Address, List<u8>>

const some_machines: List<u32> = [0, 1, 2, 70, 0xffff_ffff]

const some_frames: List<u64> = [0, 1, 5, 6, 63, 64, 200, 1 << 40, top - 64, top - 1, top]

// One of a few addresses, which include the lowest and the highest.
pub fn any_address(edit rng: random.Rng) -> Address {
  Address {
    machine: some_machines[rng.below(some_machines.size)],
    frame: some_frames[rng.below(some_frames.size)],
  }
}

// Most pages descend from one that's in the model, so references are needed across machines.
pub fn next_page(model: Model, edit rng: random.Rng) -> List<u8> {
  parent = rng.choice(model.keys())
  page = if parent is some(key) and rng.chance(0.9) { copy model[key] } else { original(edit rng) }
  if rng.chance(0.75) { mutated(page, edit rng) } else { page }
}

// Expects a store to have just the model's pages, and its lists and reports to be exact.
pub fn expect_same(store: Store, model: Model) {
  _ = audit(store)
  expect store.size() == model.size and model.all((key, page) => read_back(store, key) == page)
  expect store.memory().total() == heap.bytes_held(store)
  expect store.machines() == Set.of(model.keys().map(key => key.machine)).keys().sorted()
  for machine in some_machines {
    addresses = model.keys().filter(key => key.machine == machine)
    expect store.frames(machine) == addresses.map(key => key.frame).sorted()
  }

  expect store.charges() == slow_charges(store, model.keys())
  expect store.charges().sum(row => row.share) == store.memory().stored
}

// Returns the addresses that went, in rising order.
pub fn remove_from(edit model: Model, machine: u32, first: u64, last: u64) -> List<Address> {
  gone = model.keys().filter(key => key.machine == machine and first <= key.frame <= last)
  for address in gone { model.swap_remove(address) }
  gone.sorted_by(address => address.frame)
}

// Clones a machine in a store and in its model, and checks what that returns and takes.
pub fn clone_both(edit store: Store, edit model: Model, source: u32, target: u32) {
  pages = model.filter((key, _) => key.machine == source)
  (room, before) = (audit(store), store.memory())
  if pages.is_empty() {
    expect store.clone_machine(source, target) fails :empty_source
    expect store.memory() == before
    return
  }

  replaced = remove_from(edit model, target, 0, top)
  for key, page in pages { model[Address { ..key, machine: target }] = page }
  expect store.clone_machine(source, target) == pages.size and audit(store) <= room
  if replaced.is_empty() { expect store.memory().stored == before.stored }
}

// The owner's rule, a byte at a time.
fn is_near(named: [u8], page: [u8]) -> Bool {
  var differing = 0
  for offset, byte in page { differing += Int(byte != named[offset]) }
  differing <= 32 or 2 * differing <= page.count(byte => byte != 0)
}

// Expects a write to try the page that it names if that's near, and otherwise to be an ordinary
// one.
pub fn check_write_near(edit store: Store, address: Address, page: [u8], named: Address) {
  var unnamed = copy store, out = pages.empty_buffer()
  ordinary = unnamed.write(address, page)
  likely = page_named(store, address, named)
  placement = store.write_near(address, page, named)
  expect read_back(store, address) == page
    and (placement.form == :shared) == (ordinary.form == :shared)
  if placement.form != :shared { expect placement == stored_as(store, address) }
  if likely is some(reference) and is_near(reference, page) {
    expect placement.size <= (patch.encode(reference, page, edit out, page_size) else page_size)
  } else {
    expect placement == ordinary and store.memory() == unnamed.memory()
    expect all_records(store) == all_records(unnamed)
  }
}
