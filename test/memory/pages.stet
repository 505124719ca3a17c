// Lets host.c drive a store.
import twinstore { Address, Store }

pub type Pages { store: Store }

export fn Pages.new() -> Pages { Pages { store: Store.new(1) } }

export fn Pages.write(edit self, machine: u32, frame: u64, page: [u8]) -> Bool {
  @store.write(Address { machine, frame }, page) catch _ { return false }
  true
}

export fn Pages.remove(edit self, machine: u32, frame: u64) -> Bool {
  @store.remove(Address { machine, frame })
}

export fn Pages.remove_frames(edit self, machine: u32, first: u64, last: u64) {
  @store.remove_frames(machine, first, last)
}

export fn Pages.clone_machine(edit self, source: u32, target: u32) -> Bool {
  @store.clone_machine(source, target) catch _ { return false }
  true
}

export fn Pages.reported_bytes(self) -> Int { @store.memory().total() }
