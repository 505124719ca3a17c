// Runs a host's worth of made-up machines through a store, checks every page that it reads, and
// prints the times. Its argument is the size of each of the eight machines in MiB.
import random { Rng }
import twinstore { Address, Store, page_size }

const machine_count = 8
const clone_count = 16
const default_mebibytes = 32

// Pages are made and checked a batch at a time, so that only the store's work is timed.
const batch_size = 64

data WrongPage { address: Address }
data Leak { memory: twinstore.Memory }
data NotHidden {}
data NotRegrouped { memory: twinstore.Memory }
data BadSize {}

BadSize is Shown {
  fn text(self) -> Text { "the argument is a machine's size in MiB, from 1 to 65536" }
}

// Of every ten frames, one is zeros, two are the same in each machine, five are near twins, and two
// are a machine's own. A quarter of the pages that aren't zeros are noise.
fn make_page(address: Address, version: Int, edit page: [u8]) {
  kind = address.frame % 10
  page.fill(0)
  if kind == 0 { return }

  var own = random.stream(address.frame, 1 + 2 * Int(address.machine) + version)
  var common = random.stream(address.frame, 0)
  if kind >= 8 { fill(edit own, edit page) } else { fill(edit common, edit page) }
  if kind >= 3 {
    for _ in 0..own.between(1, 8) { page.store_le32(4 * own.below(1024), u32.wrap(own.next())) }
  }
}

// Fills a page with noise, or with what a heap has: zeros, small numbers and nearby pointers.
fn fill(edit rng: Rng, edit page: [u8]) {
  is_noise = rng.chance(0.25)
  base = rng.next() >> 17
  for at in 0..page_size by 8 {
    word = rng.next()
    structured = [0, 0, word >> 58, base + 16 * (word >> 57)][Int(word & 3)]
    page.store_le64(at, if is_noise { word } else { structured })
  }
}

fn write_all(edit store: Store, addresses: [Address], version: Int) -> Duration {
  var pages = List.filled(batch_size * page_size, u8(0)), spent = 0s
  for batch in addresses.chunks(batch_size) {
    for i, address in batch { make_page(address, version, edit pages.chunk(i, page_size)) }
    start = Clock.monotonic()
    for i, address in batch { store.write(address, pages.chunk(i, page_size)) }
    spent += Clock.monotonic() - start
  }

  spent
}

fn read_all(store: Store, addresses: [Address], version_of: fn(Address) -> Int) -> Duration {
  var pages = List.filled(batch_size * page_size, u8(0)), expected = [u8(0); page_size], spent = 0s
  for batch in addresses.chunks(batch_size) {
    start = Clock.monotonic()
    for i, address in batch {
      if not store.read(address, edit pages.chunk(i, page_size)) { fail WrongPage { address } }
    }

    spent += Clock.monotonic() - start
    for i, address in batch {
      make_page(address, version_of(address), edit expected)
      if pages.chunk(i, page_size) != expected[..] { fail WrongPage { address } }
    }
  }

  spent
}

fn remove_all(edit store: Store, addresses: [Address]) -> Duration {
  start = Clock.monotonic()
  for address in addresses {
    if not store.remove(address) { fail WrongPage { address } }
  }

  Clock.monotonic() - start
}

fn report(step: Str, spent: Duration, count: Int, store: Store) {
  micros = F64(spent.micros()) / F64(count)
  Console.print(
    "{step}: {micros.to_fixed(2)} us a page, leaving {store.memory().total() >> 20} MiB"
  )
}

// Every page is a twin of one reference, which keeps being hidden. If each change had the store
// look at all of the dependents again, this would take hours.
fn run_one_family(count: Int) {
  var store = Store.new(1), rng = random.new(1)
  reference = rng.bytes(page_size)
  owner = Address { machine: 0, frame: 0 }
  store.write(owner, reference)

  start = Clock.monotonic()
  twins = List.filled_by(count, frame => Address { machine: 1, frame: u64(frame) })
  for twin in twins {
    var page = copy reference
    at = 24 * rng.below(page_size / 24)
    for word in 0..3 { page.store_le64(at + 8 * word, rng.next()) }
    store.write(twin, page)
  }

  report("grow one family", Clock.monotonic() - start, count, store)

  shrinking = Clock.monotonic()
  for number, twin in twins {
    _ = store.remove(owner)
    if number == count / 2 and store.counts().hidden != 1 { fail NotHidden {} }
    if not store.remove(twin) { fail WrongPage { address: twin } }
    store.write(owner, reference)
  }

  report("remove that family", Clock.monotonic() - shrinking, count, store)
  _ = store.remove(owner)
  check_empty(store)
}

// A second machine's pages are all distant twins of one page, and then that machine is cloned.
fn run_clones(frames: Int) {
  var store = Store.new(1), rng = random.new(1), out = [u8(0); page_size]
  reference = rng.bytes(page_size)
  store.write(Address { machine: 0, frame: 0 }, reference)
  all = List.filled_by(clone_count * frames, i => Address {
    machine: u32(1 + i / frames),
    frame: u64(i % frames),
  })

  start = Clock.monotonic()
  for address in all { store.write(address, clone_page(reference, address)) }
  report("clone a distant machine", Clock.monotonic() - start, all.size, store)
  if store.memory().stored > (frames + 1) * page_size + 16 * all.size {
    fail NotRegrouped { memory: store.memory() }
  }

  for address in all {
    if not store.read(address, edit out) or out[..] != clone_page(reference, address) {
      fail WrongPage { address }
    }
  }

  _ = remove_all(edit store, all + [Address { machine: 0, frame: 0 }])
  check_empty(store)
}

// Each frame has a stretch of its own, and each machine has one byte of its own.
fn clone_page(reference: [u8], address: Address) -> List<u8> {
  var page = copy reference, common = random.stream(address.frame, 0)
  page[common.below(3000)..][..1000].copy_from(common.bytes(1000))
  var own = random.stream(address.frame, Int(address.machine))
  page[own.below(page_size)] ^= 1
  page
}

fn check_empty(store: Store) {
  if store.memory() != Store.new(1).memory() { fail Leak { memory: store.memory() } }
}

fn machine_mebibytes() -> Int {
  match Env.args() {
    [] => default_mebibytes
    [argument] if argument.to_int() is some(size) and 1 <= size <= 65536 => size
    else => fail BadSize {}
  }
}

fn main() {
  frames = (machine_mebibytes() << 20) / page_size
  var all = List.filled_by(machine_count * frames, i => Address {
    machine: u32(i / frames),
    frame: u64(i % frames),
  })

  var store = Store.new(1), rng = random.new(1)
  Console.print("{all.size} pages, {(all.size * page_size) >> 20} MiB")
  report("write", write_all(edit store, all, 0), all.size, store)
  Console.print("{store.counts()}\n{store.memory()}")

  rng.shuffle(edit all)
  report("read at random", read_all(store, all, _ => 0), all.size, store)

  // Machine 0 came first, so it has the references.
  first = all.filter(address => address.machine == 0)
  report("rewrite machine 0", write_all(edit store, first, 1), first.size, store)
  Console.print("{store.counts()}")

  leaving = all.filter(address => address.machine >= 2)
  staying = all.filter(address => address.machine < 2)
  report("remove six machines", remove_all(edit store, leaving), leaving.size, store)
  Console.print("{store.counts()}")
  spent = read_all(store, staying, address => Int(address.machine == 0))
  report("read the rest", spent, staying.size, store)

  report("remove the rest", remove_all(edit store, staying), staying.size, store)
  check_empty(store)

  run_one_family(all.size)
  run_clones(frames)
}
