// Times three runs, and checks every page that it reads:
// - Eight made-up machines are written, read, rewritten and removed, one kind of call at a time.
// - One family of twins grows to as many pages, and shrinks while its reference comes and goes.
// - Sixteen clones are written, whose pages are all distant twins of one, and have to be regrouped.
//
// Its argument is each machine's size in MiB.
import random { Rng }
import twinstore { Address, Store, page_size }
import ./timing/common {
  WrongPage, addresses_of, check_empty, check_page, micros_each, remove_pages, size_argument, time,
  time_writes,
}

const machine_count = 8
const clone_count = 16
const default_mebibytes = 32
const batch_size = 64

data NotHidden {}
data NotRegrouped { memory: twinstore.Memory }

// Of every ten frames, one is zeros, two are the same in each machine, five are near twins, and two
// are a machine's own. A quarter of the pages that aren't zeros are noise.
fn make_page(address: Address, version: Int, edit page: [u8]) {
  kind = address.frame % 10
  page.fill(0)
  if kind == 0 { return }

  var own = random.stream(address.frame, 1 + 2 * Int(address.machine) + version)
  var common = random.stream(address.frame, 0)
  if kind >= 8 { fill(edit own, edit page) } else { fill(edit common, edit page) }
  if kind >= 3 {
    for _ in 0..own.between(1, 8) { page.store_le32(4 * own.below(1024), u32.wrap(own.next())) }
  }
}

// Fills a page with noise, or with what a heap has: zeros, small numbers and nearby pointers.
fn fill(edit rng: Rng, edit page: [u8]) {
  is_noise = rng.chance(0.25)
  base = rng.next() >> 17
  for at in 0..page_size by 8 {
    word = rng.next()
    structured = [0, 0, word >> 58, base + 16 * (word >> 57)][Int(word & 3)]
    page.store_le64(at, if is_noise { word } else { structured })
  }
}

fn write_all(edit store: Store, addresses: [Address], version: Int) -> Duration {
  time_writes(
    addresses,
    batch_size,
    (address, edit page) => make_page(address, version, edit page),
    (address, page) => { store.write(address, page) },
  )
}

fn read_all(store: Store, addresses: [Address], version_of: fn(Address) -> Int) -> Duration {
  var pages = List.filled(batch_size * page_size, u8(0)), expected = [u8(0); page_size], spent = 0s
  for batch in addresses.chunks(batch_size) {
    spent += time(() => {
      for i, address in batch {
        if not store.read(address, edit pages.chunk(i, page_size)) { fail WrongPage { address } }
      }
    })

    for i, address in batch {
      make_page(address, version_of(address), edit expected)
      if pages.chunk(i, page_size) != expected[..] { fail WrongPage { address } }
    }
  }

  spent
}

fn report(step: Str, spent: Duration, count: Int, store: Store) {
  left = store.memory().total() >> 20
  Console.print("{step}: {micros_each(spent, count)} us a page, leaving {left} MiB")
}

// Every page is a twin of one reference, which keeps being hidden. If each change had the store
// look at all of the dependents again, this would take hours.
fn run_one_family(count: Int) {
  var store = Store.new(1), rng = random.new(1)
  reference = rng.bytes(page_size)
  owner = Address { machine: 0, frame: 0 }
  store.write(owner, reference)

  twins = addresses_of(1, 1, count)
  growing = time(() => {
    for twin in twins {
      var page = copy reference
      at = 24 * rng.below(page_size / 24)
      for word in 0..3 { page.store_le64(at + 8 * word, rng.next()) }
      store.write(twin, page)
    }
  })

  report("grow one family", growing, count, store)

  shrinking = time(() => {
    for number, twin in twins {
      _ = store.remove(owner)
      if number == count / 2 and store.counts().hidden != 1 { fail NotHidden {} }
      if not store.remove(twin) { fail WrongPage { address: twin } }
      store.write(owner, reference)
    }
  })

  report("remove that family", shrinking, count, store)
  _ = store.remove(owner)
  check_empty(store)
}

// A second machine's pages are all distant twins of one page, and then that machine is cloned.
fn run_clones(frames: Int) {
  var store = Store.new(1), rng = random.new(1)
  reference = rng.bytes(page_size)
  store.write(Address { machine: 0, frame: 0 }, reference)
  all = addresses_of(1, clone_count, frames)
  spent = time(() => {
    for address in all { store.write(address, clone_page(reference, address)) }
  })

  report("clone a distant machine", spent, all.size, store)
  if store.memory().stored > (frames + 1) * page_size + 16 * all.size {
    fail NotRegrouped { memory: store.memory() }
  }

  for address in all { check_page(store, address, clone_page(reference, address)) }
  _ = remove_pages(edit store, all + [Address { machine: 0, frame: 0 }])
  check_empty(store)
}

// Each frame has a stretch of its own, and each machine has one byte of its own.
fn clone_page(reference: [u8], address: Address) -> List<u8> {
  var page = copy reference, common = random.stream(address.frame, 0)
  page[common.below(3000)..][..1000].copy_from(common.bytes(1000))
  var own = random.stream(address.frame, Int(address.machine))
  page[own.below(page_size)] ^= 1
  page
}

fn run_machines(frames: Int) {
  var store = Store.new(1), rng = random.new(1), all = addresses_of(0, machine_count - 1, frames)
  Console.print("{all.size} pages, {(all.size * page_size) >> 20} MiB")
  report("write", write_all(edit store, all, 0), all.size, store)
  Console.print("{store.counts()}\n{store.memory()}")

  rng.shuffle(edit all)
  report("read at random", read_all(store, all, _ => 0), all.size, store)

  // Machine 0 came first, so it has the references.
  first = all.filter(address => address.machine == 0)
  report("rewrite machine 0", write_all(edit store, first, 1), first.size, store)
  Console.print("{store.counts()}")

  leaving = all.filter(address => address.machine >= 2)
  staying = all.filter(address => address.machine < 2)
  report("remove six machines", remove_pages(edit store, leaving), leaving.size, store)
  Console.print("{store.counts()}")
  spent = read_all(store, staying, address => Int(address.machine == 0))
  report("read the rest", spent, staying.size, store)

  report("remove the rest", remove_pages(edit store, staying), staying.size, store)
  check_empty(store)
}

fn main() {
  usage = "the argument is a machine's size in MiB, from 1 to 65536"
  frames = (size_argument(default_mebibytes, 65536, usage) << 20) / page_size
  run_machines(frames)
  run_one_family(machine_count * frames)
  run_clones(frames)
}
