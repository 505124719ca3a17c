// Writes seven clones of a template, each naming the template's page as its twin, and checks what
// they take. It times that beside ordinary writes. Its argument is each machine's number of pages.
import random
import twinstore { Address, Placement, Store, page_size }
import ./timing/common { addresses_of, check_page, micros_each, size_argument, time_writes }

const default_frames = 10_000
const last_machine = 8
const batch_size = 64

// Changes here spoil all of a page's samples, and changes at the others spoil none.
const sampled: List<Int> = [256, 1280, 2304, 3328]
const unsampled: List<Int> = [0, 1024, 2048, 3072]

data WrongPlacement { address: Address, placement: Placement }
data WrongTotal { memory: twinstore.Memory }

// Machine 1 is the template, and each other machine differs from it at the offsets.
fn make_page(address: Address, offsets: [Int], edit page: [u8]) {
  var rng = random.stream(address.frame, 0)
  for at in 0..page_size by 8 { page.store_le64(at, rng.next()) }
  if address.machine == 1 { return }
  for offset in offsets { page[offset] ^= u8(address.machine) }
}

// `twin_of` gives the address that a write names, if any.
fn run(step: Str, frames: Int, offsets: [Int], twin_of: fn(Address) -> Address?) {
  var store = Store.new(1), page = [u8(0); page_size]
  for address in addresses_of(1, 1, frames) {
    make_page(address, offsets, edit page)
    store.write(address, page)
  }

  clones = addresses_of(2, last_machine, frames)
  spent = time_writes(
    clones,
    batch_size,
    (address, edit made) => make_page(address, offsets, edit made),
    (address, made) => {
      placement = if twin_of(address) is some(twin) {
        store.write_near(address, made, twin)
      } else {
        store.write(address, made)
      }

      if placement != Placement { form: :patched, size: 12 } {
        fail WrongPlacement { address, placement }
      }
    },
  )

  memory = store.memory()
  if memory.stored != frames * page_size + 12 * clones.size { fail WrongTotal { memory } }
  micros = micros_each(spent, clones.size)
  Console.print("{step}: {micros} us a page, and {memory.stored} bytes are stored")

  store.remove_machine(1)
  for address in clones {
    make_page(address, offsets, edit page)
    check_page(store, address, page)
  }
}

fn main() {
  usage = "the argument is a machine's number of pages, from 1 to 16777216"
  frames = size_argument(default_frames, 1 << 24, usage)
  run("name a twin that the samples miss", frames, sampled, at => Address { ..at, machine: 1 })
  run("name a twin that the samples find", frames, unsampled, at => Address { ..at, machine: 1 })
  run("name no twin", frames, unsampled, _ => none)
  run("name an unrelated page", frames, unsampled, at => Address {
    machine: 1,
    frame: (at.frame + u64(frames / 2)) % u64(frames),
  })
}
