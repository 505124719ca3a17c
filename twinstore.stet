// A memory compressor for the pages of virtual machines.

pub module

import ./src/addresses { PackedAddress, packed }
import ./src/index { Index }
import ./src/pages
import ./src/records { Records }

pub const page_size = pages.page_size

// Records are numbered in 32 bits, and each page can keep one hidden reference alive besides its
// own record. This many pages are 8 TiB.
pub const max_pages = (1 << 31) - 1

// The bytes of one slot of the address table. The tests compare this with the heap.
const address_slot_bytes = 16

pub type Address = addresses.Address

// The heap memory that a store holds, in bytes.
pub data Memory {
  stored: Int,  // The pages, in the forms that they took.
  unused: Int,  // Room in the slabs that no page is using.
  tables: Int,  // Everything else.
}

pub fn Memory.total(self) -> Int { @stored + @unused + @tables }

// Why a write was refused. A refused write changes nothing.
pub type WriteError = wrong_size(Int) | full

pub WriteError is Shown {
  fn text(self) -> Text {
    match self {
      :wrong_size(size) => "a page has {page_size} bytes, and not {size}"
      :full => "the store already has {max_pages} pages"
    }
  }
}

pub type Store { by_address: Index<PackedAddress>, records: Records }

// Makes an empty store. Choose the seed at random, so that a guest can't make up pages or addresses
// whose hashes collide, which would slow the store down.
pub fn Store.new(seed: u64) -> Store {
  Store {
    by_address: Index.new(seed, packed(Address { machine: 0, frame: 0 })),
    records: Records.new(),
  }
}

// The number of addresses that have a page.
pub fn Store.size(self) -> Size { @by_address.size }

pub fn Store.has(self, address: Address) -> Bool { @by_address.get(packed(address)) is not none }

// Copies a page to `out`. If the address has no page, it returns false and leaves `out` alone.
pub fn Store.read(self, address: Address, edit out: [u8]) -> Bool {
  require out.size == page_size

  id = @by_address.get(packed(address)) else return false
  @records.read(id, edit out)
  true
}

// Stores a page, in place of any that the address had.
pub fn Store.write(edit self, address: Address, page: [u8]) fails WriteError {
  if page.size != page_size { fail :wrong_size(page.size) }
  key = packed(address)
  previous = @by_address.get(key)
  if previous is none and @size() == max_pages { fail :full }

  if previous is some(id) { @records.remove(id) }
  @by_address.put(key, @records.add(page))
}

// Removes a page, and returns whether there was one.
pub fn Store.remove(edit self, address: Address) -> Bool {
  key = packed(address)
  id = @by_address.get(key) else return false
  @by_address.remove(key, id)
  @records.remove(id)
  true
}

// Reports all of the heap memory that the store holds. It takes the same time at any size.
pub fn Store.memory(self) -> Memory {
  stored = @records.arena.stored_bytes
  Memory {
    stored,
    unused: @records.arena.slab_bytes() - stored,
    tables: @records.table_bytes() + @by_address.capacity() * address_slot_bytes,
  }
}
