// Writes seven clones of a template, each naming the template's page as its twin, and checks what
// they take. It times that beside ordinary writes. Its argument is each machine's number of pages.
import random
import twinstore { Address, Placement, Store, page_size }

const default_frames = 10_000
const last_machine = 8

// Changes here spoil all of a page's samples, and changes at the others spoil none.
const sampled: List<Int> = [256, 1280, 2304, 3328]
const unsampled: List<Int> = [0, 1024, 2048, 3072]

// Pages are made a batch at a time, so that only the store's work is timed.
const batch_size = 64

data WrongPage { address: Address }
data WrongPlacement { address: Address, placement: Placement }
data WrongTotal { memory: twinstore.Memory }
data BadSize {}

BadSize is Shown {
  fn text(self) -> Text {
    "the argument is a machine's number of pages, from 1 to 16777216"
  }
}

// Machine 1 is the template, and each other machine differs from it at the offsets.
fn make_page(address: Address, offsets: [Int], edit page: [u8]) {
  var rng = random.stream(address.frame, 0)
  for at in 0..page_size by 8 { page.store_le64(at, rng.next()) }
  if address.machine == 1 { return }
  for offset in offsets { page[offset] ^= u8(address.machine) }
}

fn addresses_of(first: Int, last: Int, frames: Int) -> List<Address> {
  List.filled_by((last + 1 - first) * frames, i => Address {
    machine: u32(first + i / frames),
    frame: u64(i % frames),
  })
}

// `twin_of` gives the address that a write names, if any.
fn run(step: Str, frames: Int, offsets: [Int], twin_of: fn(Address) -> Address?) {
  var store = Store.new(1), pages = List.filled(batch_size * page_size, u8(0)), spent = 0s
  var page = [u8(0); page_size], out = [u8(0); page_size]
  for address in addresses_of(1, 1, frames) {
    make_page(address, offsets, edit page)
    store.write(address, page)
  }

  clones = addresses_of(2, last_machine, frames)
  for batch in clones.chunks(batch_size) {
    for i, address in batch { make_page(address, offsets, edit pages.chunk(i, page_size)) }
    start = Clock.monotonic()
    for i, address in batch {
      placement = if twin_of(address) is some(twin) {
        store.write_near(address, pages.chunk(i, page_size), twin)
      } else {
        store.write(address, pages.chunk(i, page_size))
      }

      if placement != Placement { form: :patched, size: 12 } {
        fail WrongPlacement { address, placement }
      }
    }

    spent += Clock.monotonic() - start
  }

  memory = store.memory()
  if memory.stored != frames * page_size + 12 * clones.size { fail WrongTotal { memory } }
  micros = F64(spent.micros()) / F64(clones.size)
  Console.print("{step}: {micros.to_fixed(2)} us a page, and {memory.stored} bytes are stored")

  store.remove_machine(1)
  for address in clones {
    make_page(address, offsets, edit page)
    if not store.read(address, edit out) or out != page { fail WrongPage { address } }
  }
}

fn frame_count() -> Int {
  match Env.args() {
    [] => default_frames
    [argument] if argument.to_int() is some(count) and 1 <= count <= 1 << 24 => count
    else => fail BadSize {}
  }
}

fn main() {
  frames = frame_count()
  run("name a twin that the samples miss", frames, sampled, at => Address { ..at, machine: 1 })
  run("name a twin that the samples find", frames, unsampled, at => Address { ..at, machine: 1 })
  run("name no twin", frames, unsampled, _ => none)
  run("name an unrelated page", frames, unsampled, at => Address {
    machine: 1,
    frame: (at.frame + u64(frames / 2)) % u64(frames),
  })
}
