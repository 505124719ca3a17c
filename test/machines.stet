// Checks that a call on a small machine or a short range isn't slowed by the rest of a large store.
import random
import twinstore { Address, Store, page_size }
import ./timing/common { addresses_of, check_empty }

const top = u64.max_value()
const round_count = 10_000

// The rounds take about a hundredth of this. They'd take many times as long as it if a call
// visited each of the large machine's pages.
const time_limit = 1s

data Wrong { what: Text }
data TooSlow { spent: Duration }

fn check(what: Str, is_right: Bool) {
  if not is_right { fail Wrong { what } }
}

fn check_time(step: Str, start: MonotonicTime) {
  spent = Clock.monotonic() - start
  Console.print("{step}: {spent.ms()} ms for {round_count} rounds")
  if spent >= time_limit { fail TooSlow { spent } }
}

fn run_beside_a_large_machine(first: [u8], second: [u8]) {
  var store = Store.new(1)
  for address in addresses_of(1, 1, 500_000) { store.write(address, first) }

  frames: List<u64> = [0, 1 << 40, top]
  for frame in frames { store.write(Address { machine: 2, frame }, second) }

  start = Clock.monotonic()
  for round in 0..round_count {
    check("the clone", store.clone_machine(2, 3) == 3)
    check("the lists", store.machines() == [1, 2, 3] and store.frames(3) == frames)
    check("the vast range", store.remove_frames(3, 0, top) == 3)
    check("the short range", store.remove_frames(1, u64(8 * round), u64(8 * round + 7)) == 8)
  }

  check_time("beside a large machine", start)
  check("the size", store.size() == 420_003)
}

fn run_among_many_machines(page: [u8]) {
  var store = Store.new(1), rng = random.new(1)
  var machines = List.filled_by(500_000, machine => u32(machine))
  rng.shuffle(edit machines)
  for machine in machines { store.write(Address { machine, frame: rng.next() }, page) }

  start = Clock.monotonic()
  for machine in machines[..round_count] {
    check("the clone", store.clone_machine(machine, u32.max_value()) == 1)
    check("the removal", store.remove_machine(machine) == 1)
  }

  check_time("among many machines", start)
  rows = store.charges()
  check("the rows", rows.map(row => row.machine) == store.machines())
  check("the shares", rows.sum(row => row.share) == page_size)
  for row in rows { store.remove_machine(row.machine) }
  check_empty(store)
}

fn main() {
  var rng = random.new(1)
  (first, second) = (rng.bytes(page_size), rng.bytes(page_size))
  run_beside_a_large_machine(first, second)
  run_among_many_machines(first)
}
