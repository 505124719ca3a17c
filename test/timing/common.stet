// What the timed programs share.
import twinstore { Address, Store, page_size }

pub data WrongPage { address: Address }
data Leak { memory: twinstore.Memory }
data BadArguments { usage: Text }

pub BadArguments is Shown {
  fn text(self) -> Text { @usage }
}

// Reads the size that a program's first argument gives, which `usage` describes. `most_arguments`
// is for a program that takes others too.
pub fn size_argument(default: Int, largest: Int, usage: Str, most_arguments: Int = 1) -> Int {
  args = Env.args()
  argument = args.first() else return default
  if argument.to_int() is some(size) and 1 <= size <= largest and args.size <= most_arguments {
    return size
  }

  fail BadArguments { usage }
}

// The first `frames` addresses of each machine from `first` to `last`, a machine at a time.
pub fn addresses_of(first: Int, last: Int, frames: Int) -> List<Address> {
  List.filled_by((last + 1 - first) * frames, number => Address {
    machine: u32(first + number / frames),
    frame: u64(number % frames),
  })
}

pub inline fn time<E>(work: fn() fails E) -> Duration {
  start = Clock.monotonic()
  work()
  Clock.monotonic() - start
}

// Makes a page for each address and writes it, and returns the time that the writes took. Pages are
// made a batch at a time, so that only the store's work is timed.
pub inline fn time_writes<E>(
  addresses: [Address],
  batch_size: Int,
  make: fn(Address, edit [u8]),
  write: fn(Address, [u8]) fails E,
) -> Duration {
  var pages = List.filled(batch_size * page_size, u8(0)), spent = 0s
  for batch in addresses.chunks(batch_size) {
    for i, address in batch { make(address, edit pages.chunk(i, page_size)) }
    spent += time(() => {
      for i, address in batch { write(address, pages.chunk(i, page_size)) }
    })
  }

  spent
}

// Times the removal of some pages, one at a time.
pub fn remove_pages(edit store: Store, addresses: [Address]) -> Duration {
  time(() => {
    for address in addresses {
      if not store.remove(address) { fail WrongPage { address } }
    }
  })
}

pub fn micros_each(spent: Duration, count: Int) -> Text {
  (F64(spent.micros()) / F64(count)).to_fixed(2)
}

pub fn check_page(store: Store, address: Address, expected: [u8]) {
  var out = [u8(0); page_size]
  if not store.read(address, edit out) or out[..] != expected { fail WrongPage { address } }
}

// A store that has had all of its pages removed should hold no more than a new one.
pub fn check_empty(store: Store) {
  if store.memory() != Store.new(1).memory() { fail Leak { memory: store.memory() } }
}
