// Lets host.c drive a store.
import twinstore { Address, Store }

pub type Pages { store: Store }

export fn Pages.new() -> Pages { Pages { store: Store.new(1) } }

export fn Pages.write(edit self, machine: u32, frame: u64, page: [u8]) -> Bool {
  @store.write(Address { machine, frame }, page) catch _ { return false }
  true
}

export fn Pages.remove(edit self, machine: u32, frame: u64) -> Bool {
  @store.remove(Address { machine, frame })
}

export fn Pages.reported_bytes(self) -> Int { @store.memory().total() }
