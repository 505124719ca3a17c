// Times the load that the store is tuned for, and checks the pages that it reads. Eight machines
// write all of their pages, read and rewrite them at random, and then leave a page at a time, the
// oldest first. Then their pages are written again, to time the calls on whole machines.
//
// The first argument is each machine's size in MiB, which is 256 for the full load. A second can
// name a file of real pages, which are used in place of made-up ones for as long as they last.
import io
import random { Rng }
import twinstore { Address, Store, page_size }
import ./load/contents { Contents }
import ./timing/common {
  WrongPage, addresses_of, check_empty, check_page, remove_pages, size_argument, time, time_writes,
}

const machine_count = 8
const default_mebibytes = 32
const calls_at_256_mebibytes = 2_000_000
const calls_per_report = 1000

// Calls are prepared a batch at a time, so that only the store's work is timed.
const batch_size = 50

data WrongAnswer { step: Text }

// What the machines' memory should hold, one machine after another.
type Host { frames: Int, memory: List<u8> }

// Of every ten frames, one is zeros, two are the same in each machine, five are near twins, and two
// are a machine's own.
fn Host.new(frames: Int, edit contents: Contents, edit rng: Rng) -> Host {
  var memory = List.filled(machine_count * frames * page_size, u8(0)), common = [u8(0); page_size]
  for frame in 0..frames {
    kind = rng.below(10)
    if kind == 0 { continue }
    if kind < 8 { contents.fill(edit common, edit rng) }
    for machine in 0..machine_count {
      edit page = memory.chunk(machine * frames + frame, page_size)
      if kind < 8 { page.copy_from(common) } else { contents.fill(edit page, edit rng) }
      if 3 <= kind < 8 { change_bytes(edit page, edit rng) }
    }
  }

  Host { frames, memory }
}

// Changes from 2 to 256 scattered bytes.
fn change_bytes(edit page: [u8], edit rng: Rng) {
  fewest = 2 << rng.below(7)
  for _ in 0..rng.between(fewest, 2 * fewest) { page[rng.below(page_size)] = u8.wrap(rng.next()) }
}

fn change_words(edit page: [u8], edit rng: Rng) {
  for _ in 0..rng.between(1, 5) { page.store_le64(8 * rng.below(page_size / 8), rng.next()) }
}

fn Host.page_count(self) -> Int { machine_count * @frames }

fn Host.page(self, address: Address) -> edit [u8] {
  @memory.chunk(Int(address.machine) * @frames + Int(address.frame), page_size)
}

// The addresses of the machines from `first` up to `end`.
fn Host.addresses(self, first: Int, end: Int) -> List<Address> {
  addresses_of(first, end - 1, @frames)
}

fn Host.any_address(self, edit rng: Rng) -> Address {
  number = rng.below(@page_count())
  Address { machine: u32(number / @frames), frame: u64(number % @frames) }
}

// A read has a word to check, which is cheap enough to time. `check_all` compares whole pages.
type Call = write(Address) | read(Address, Int, u64)

type Batch { calls: List<Call> = [], pages: List<u8> = [], spent: Duration = 0s }

fn Batch.add_write(edit self, host: Host, address: Address) {
  @calls.push(:write(address))
  @pages.extend(host.page(address))
}

fn Batch.add_read(edit self, host: Host, address: Address, at: Int) {
  @calls.push(:read(address, at, host.page(address).load_le64(at)))
}

fn Batch.run(edit self, edit store: Store) {
  var out = [u8(0); page_size], written = 0
  @spent += time(() => {
    for call in @calls {
      match call {
        :write(address) => {
          store.write(address, @pages.chunk(written, page_size))
          written += 1
        }
        :read(address, at, word) => {
          if not store.read(address, edit out) or out.load_le64(at) != word {
            fail WrongPage { address }
          }
        }
      }
    }
  })

  @calls.clear()
  @pages.clear()
}

fn write_all(edit store: Store, host: Host) -> Duration {
  time_writes(
    host.addresses(0, machine_count),
    batch_size,
    (address, edit page) => page.copy_from(host.page(address)),
    (address, page) => { store.write(address, page) },
  )
}

// Makes four reads to each rewrite, and returns the time and the most memory that was reported.
fn call_at_random(
  edit store: Store,
  edit host: Host,
  count: Int,
  edit rng: Rng,
) -> (Duration, Int) {
  var batch = Batch {}, peak = 0
  for done in 1..=count {
    address = host.any_address(edit rng)
    if rng.below(5) == 0 {
      change_words(edit host.page(address), edit rng)
      batch.add_write(host, address)
    } else {
      batch.add_read(host, address, 8 * rng.below(page_size / 8))
    }

    if done % batch_size == 0 or done == count { batch.run(edit store) }
    if done % calls_per_report == 0 {
      batch.spent += time(() => { peak = max(peak, store.memory().total()) })
    }
  }

  (batch.spent, peak)
}

fn check_all(store: Store, host: Host, first_machine: Int) {
  for address in host.addresses(first_machine, machine_count) {
    check_page(store, address, host.page(address))
  }
}

fn report(step: Str, spent: Duration, store: Store) {
  Console.print("{step}: {spent.ms()} ms, leaving {store.memory().total() >> 20} MiB")
  Console.print("  {store.counts()}\n  {store.memory()}")
}

// Times a step, which says whether it got the right answer.
fn time_step(step: Str, run: fn() -> Bool fails twinstore.CloneError) {
  spent = time(() => {
    if not run() { fail WrongAnswer { step } }
  })

  Console.print("{step}: {spent.micros()} us")
}

fn call_on_machines(edit store: Store, host: Host) {
  (frames, snapshot) = (host.frames, u32(machine_count))
  time_step("list the machines", () => store.machines().size == machine_count)
  time_step("list a machine's frames", () => store.frames(0).size == frames)
  time_step("charge the machines", () => {
    store.charges().sum(row => row.share) == store.memory().stored
  })

  time_step("clone onto a new machine", () => store.clone_machine(0, snapshot) == frames)
  time_step("clone over another machine", () => store.clone_machine(1, 0) == frames)
  time_step("restore a snapshot", () => store.clone_machine(snapshot, 0) == frames)
  time_step("remove a clone", () => store.remove_machine(snapshot) == frames)
  check_all(store, host, 0)

  time_step("remove 256 frames", () => store.remove_frames(0, 0, 255) == 256)
  time_step("remove the rest of the oldest machine", () => store.remove_machine(0) == frames - 256)
  check_all(store, host, 1)
  time_step("remove the other machines", () => {
    for machine in store.machines() { store.remove_machine(machine) }
    store.size() == 0
  })

  check_empty(store)
}

fn main() {
  usage = "give a machine's size in MiB, from 1 to 4096, and then any file of pages"
  mebibytes = size_argument(default_mebibytes, 4096, usage, most_arguments: 2)
  real: List<u8> = if Env.args().get(1) is some(file) { io.read("{file}") } else { [] }
  var rng = random.new(1), contents = Contents.new(real, edit rng)
  var host = Host.new((mebibytes << 20) / page_size, edit contents, edit rng)
  var store = Store.new(rng.next())

  writing = write_all(edit store, host)
  report("write {host.page_count()} pages", writing, store)

  call_count = calls_at_256_mebibytes * mebibytes / 256
  (calling, peak) = call_at_random(edit store, edit host, call_count, edit rng)
  report("make {call_count} calls", calling, store)
  check_all(store, host, 0)

  half = machine_count / 2
  removing_half = remove_pages(edit store, host.addresses(0, half))
  report("remove half of the machines", removing_half, store)
  check_all(store, host, half)
  removing_rest = remove_pages(edit store, host.addresses(half, machine_count))
  Console.print("remove the rest: {removing_rest.ms()} ms")
  check_empty(store)

  total = writing + calling + removing_half + removing_rest
  Console.print("total: {total.ms()} ms, with a peak of {peak >> 20} MiB")

  _ = write_all(edit store, host)
  call_on_machines(edit store, host)
}
