// A memory compressor for the pages of virtual machines.
//
// Each page is shared with an identical one, patched on a near twin, compressed or kept plain,
// whichever is smallest. It reads back as last written, whatever happens to its twins.

pub module

part src/proofs/twinstore

import ./src/addresses { Addresses }
import ./src/charges
import ./src/forms
import ./src/frame_set { are_rising }
import ./src/lz
import ./src/pages { empty_canvas, page_on }
import ./src/patch
import ./src/pool { Outcome, Pool }
import ./src/records { Entry }
import ./src/table { RecordId }

pub const page_size = pages.page_size

// Records are numbered in 32 bits, and each page can keep one hidden reference alive besides its
// own record. This many pages are 8 TiB.
pub const max_pages = (1 << 31) - 1

pub type Address = addresses.Address

pub type Form = shared | patched | compressed | plain

// The form that a page took, and its size in that form. A shared page takes no bytes.
pub data Placement { form: Form, size: Int }

// How many pages are stored in each form. The first four add up to the store's size.
pub data Counts {
  shared: Int = 0,  // Of several addresses with the same page, all but one.
  patched: Int = 0,
  compressed: Int = 0,
  plain: Int = 0,
  hidden: Int = 0,  // References that no address has any more.
}

// The heap memory that a store holds, in bytes.
pub data Memory {
  stored: Int,  // The pages, in the forms that they took.
  unused: Int,  // Room beside the pages that none of them is using.
  tables: Int,  // Everything else.
}

pub fn Memory.total(self) -> Int { @stored + @unused + @tables }

// A machine's row in the report: its `machine`, its number of `pages`, the stored bytes that are
// its `own`, and its `share` of all that are stored.
pub type Charge = charges.Charge

// Why a write was refused. A refused write changes nothing.
pub type WriteError = wrong_size(Int) | full

pub WriteError is Shown {
  fn text(self) -> Text {
    match self {
      :wrong_size(size) => "a page has {page_size} bytes, and not {size}"
      :full => "the store already has {max_pages} pages"
    }
  }
}

// Why a clone was refused. A refused clone changes nothing.
pub type CloneError = empty_source | full

pub CloneError is Shown {
  fn text(self) -> Text {
    match self {
      :empty_source => "the machine to be cloned has no pages"
      :full => "the clone would leave the store with more than {max_pages} pages"
    }
  }
}

pub type Store { by_address: Addresses, pool: Pool }
  // A record's users are the addresses that have it.
  claim every id: RecordId { @pool.users(id) == @by_address.users_of(id) }
  // Nothing is kept that no page needs.
  claim @pool.are_needed(none)
  claim @by_address.size <= max_pages

// The page that an address has, for claims.
pub spec fn Store.page_at(self, address: Address) -> List<u8>? { @entry_at(address)?.page }

// How an address's page is stored, for claims. That's never `shared`.
pub spec fn Store.placement_at(self, address: Address) -> Placement? {
  entry = try @entry_at(address)
  form: Form = if entry.basis is :patched(_) {
    :patched
  } else if entry.size == page_size {
    :plain
  } else {
    :compressed
  }

  Placement { form, size: entry.size }
}

// A compressed page's size depends on its bytes alone, whatever either store has been through.
pub proof fn compresses_alike(first: Store, here: Address, second: Store, there: Address) {
  require first.page_at(here) == second.page_at(there)
  require first.placement_at(here)?.form == :compressed
  require second.placement_at(there)?.form == :compressed
  claim first.placement_at(here) == second.placement_at(there)

  records.have_own_sizes(first.pool.records)
  records.have_own_sizes(second.pool.records)
}

// The room that the pages' cells and records take, for claims.
pub spec fn Store.room(self) -> Int { @pool.records.room() }

// The sum of the pages' stored sizes, for claims.
pub spec fn Store.stored(self) -> Int { @pool.records.stored_bytes }

spec fn Store.entry_at(self, address: Address) -> Entry? {
  @pool.records.entries.get(try @by_address.ids.get(address))
}

// Makes an empty store. Any seed suits ordinary pages. But a guest who knows it can make up pages
// or addresses whose hashes collide, which would slow the store down, so it's best chosen at
// random.
pub fn Store.new(seed: u64) -> Store {
  claim every address: Address { result.page_at(address) is none }

  Store { by_address: Addresses.new(seed), pool: Pool.new(seed) }
}

// The number of addresses that have a page.
pub fn Store.size(self) -> Size { @by_address.size }

pub fn Store.has(self, address: Address) -> Bool {
  claim result == (@page_at(address) is not none)
  claim never panics
  claim terminates

  proof addresses.are_users(@by_address, address)
  @by_address.get(address) is not none
}

// Copies a page to `out`. If the address has no page, it returns false and leaves `out` alone.
pub fn Store.read(self, address: Address, edit out: [u8]) -> Bool {
  require out.size == page_size
  claim records.Records.read_whole.calls.size <= 1 and lz.expand.calls.size <= 1
  claim patch.apply.calls.size <= 1
  claim never allocates
  claim never panics
  claim terminates
  claim result == @has(address)
  claim if @page_at(address) is some(page) {
    result and out == page
  } else {
    not result and out == old out
  }

  @by_address.prefetch(address)
  var canvas = empty_canvas()
  handle = @by_address.get(address) else return false
  @pool.records.prefetch(handle)
  @pool.records.read(handle.id, edit canvas)
  out.copy_from(page_on(canvas))
  true
}

// What every write guarantees, for claims. `outcome` is none if it was refused.
pub spec fn Store.obeys_write(
  self,
  before: Store,
  address: Address,
  page: [u8],
  outcome: Placement?,
) -> Bool {
  must_refuse = page.size != page_size or (not before.has(address) and before.size() == max_pages)
  if outcome is some(placement) {
    not must_refuse
      and @has_written(before, address, page)
      and (placement.form == :shared or @placement_at(address) == placement)
      and is_pools_choice(placement)
  } else {
    must_refuse and identical(self, before)
  }
}

// Whether an address has this page, and every other has what it had.
pub spec fn Store.has_written(self, before: Store, address: Address, page: [u8]) -> Bool {
  every other: Address {
    @page_at(other) == if other == address { some(page) } else { before.page_at(other) }
  }
}

// Whether the pool was given one page, and this is the choice that it made.
spec fn is_pools_choice(placement: Placement) -> Bool {
  pool.Pool.put.calls.size == 1 and every pool.Pool.put returned stored {
    stored.choice?.size == if placement.form == :shared { none } else { some(placement.size) }
  }
}

// Stores a page, in place of any that the address had, and returns the form that it took.
pub fn Store.write(edit self, address: Address, page: [u8]) -> ignorable Placement
    fails WriteError {
  claim @obeys_write(old self, address, page, if succeeds { some(result) } else { none })

  @put(address, page, none)
}

// Writes a page as `write` does, and also tries the page that `twin` has as its twin, if it's near.
// That means that `page` differs from it in at most 32 bytes, or in at most half as many as `page`
// has that aren't zero. A patch's reference stands in for it, as does an heir that this write
// promotes in place of either. The name is only advice, so any address will do.
pub fn Store.write_near(
  edit self,
  address: Address,
  page: [u8],
  twin: Address,
) -> ignorable Placement fails WriteError {
  claim @obeys_write(old self, address, page, if succeeds { some(result) } else { none })

  // The pool is told which record the named address has.
  claim every pool.Pool.put(named: named) returned _ {
    named == (old self).by_address.ids.get(twin)
  }

  @put(address, page, twin)
}

inline fn Store.put(edit self, address: Address, page: [u8], twin: Address?) -> Placement
    fails WriteError {
  if page.size != page_size { fail :wrong_size(page.size) }

  // Nearly every lookup misses the cache, so each is started well before its answer is needed.
  @by_address.prefetch(address)
  if twin is some(other) { @by_address.prefetch(other) }
  keys = @pool.keys_of(page)
  previous = @by_address.get(address)
  if previous is none and @size() == max_pages { fail :full }
  if previous is some(handle) { @pool.records.prefetch(handle) }
  named = if twin is some(other) { @by_address.get(other) } else { none }
  if named is some(handle) { @pool.records.prefetch(handle) }

  proof addresses.are_users(@by_address, address)
  proof addresses.are_users(@by_address, twin else address)
  Outcome { id, choice } = @pool.put(page, keys, previous?.id, named?.id)
  @by_address.put(address, @pool.records.handle(id))
  chosen = choice else return Placement { form: :shared, size: 0 }
  Placement { form: form_of(chosen.encoding), size: chosen.size }
}

// Removes a page, and returns whether there was one.
pub fn Store.remove(edit self, address: Address) -> Bool {
  claim result == ((old self).page_at(address) is not none)
  claim every other: Address {
    @page_at(other) == if other == address { none } else { (old self).page_at(other) }
  }

  claim @size() == (old self).size() - Int(result) and @room() <= (old self).room()

  proof addresses.are_users(@by_address, address)
  handle = @by_address.remove(address) else return false
  @pool.prefetch_for_discard(handle.id)
  @pool.release(handle.id)
  true
}

// The machines that have a page, in rising order.
pub fn Store.machines(self) -> List<u32> {
  claim are_rising(result)
  claim every machine: u32 {
    result.has(machine) == any frame: u64 { @page_at(Address { machine, frame }) is not none }
  }

  proof have_pages(self)
  @by_address.rosters.machines()
}

// A machine's frames that have a page, in rising order.
pub fn Store.frames(self, machine: u32) -> List<u64> {
  claim are_rising(result)
  claim every frame: u64 {
    result.has(frame) == (@page_at(Address { machine, frame }) is not none)
  }

  proof have_pages(self)
  @by_address.rosters.frames(machine, 0, u64.max_value())
}

// Removes a machine's pages from frame `first` to `last`, both included, and returns how many went.
pub fn Store.remove_frames(edit self, machine: u32, first: u64, last: u64) -> ignorable Size {
  claim every other: Address {
    spec is_named = other.machine == machine and first <= other.frame <= last
    @page_at(other) == if is_named { none } else { (old self).page_at(other) }
  }

  claim result == (old self).size() - @size() and @room() <= (old self).room()
  claim result == (old self).by_address.rosters.frames(machine, first, last).size
  claim if result == 0 { identical(self, old self) }

  proof have_pages(self)
  frames = @by_address.rosters.frames(machine, first, last)
  for done, frame in frames {
    invariant @size() == (old self).size() - done and @room() <= (old self).room()
    invariant every other: Address {
      spec is_gone = other.machine == machine and frames[..done].has(other.frame)
      @page_at(other) == if is_gone { none } else { (old self).page_at(other) }
    }

    _ = @remove(Address { machine, frame })
  }

  frames.size
}

// Removes all of a machine's pages, and returns how many went.
pub fn Store.remove_machine(edit self, machine: u32) -> ignorable Size {
  claim every other: Address {
    @page_at(other) == if other.machine == machine { none } else { (old self).page_at(other) }
  }

  claim result == (old self).size() - @size() and @room() <= (old self).room()
  claim result == (old self).frames(machine).size
  claim if result == 0 { identical(self, old self) }

  @remove_frames(machine, 0, u64.max_value())
}

// Gives `target` exactly the pages that `source` has, in place of all of its own, and returns how
// many those are. They're shared, and the two machines part ways as either is written to.
pub fn Store.clone_machine(edit self, source: u32, target: u32) -> ignorable Size fails CloneError {
  spec count = (old self).frames(source).size
  spec replaced = (old self).frames(target).size
  claim if count == 0 {
    fails :empty_source
  } else if (old self).size() - replaced + count > max_pages {
    fails :full
  } else {
    succeeds and result == count and @size() == (old self).size() - replaced + count
  }

  claim if fails or source == target { identical(self, old self) }
  claim if succeeds {
    every other: Address {
      @page_at(other) == (old self).page_at(
        if other.machine == target { Address { ..other, machine: source } } else { other }
      )
    }
  }

  claim @room() <= (old self).room()
  claim if replaced == 0 { @stored() == (old self).stored() }

  frames = @frames(source)
  if frames.is_empty() { fail :empty_source }
  if source == target { return frames.size }
  if @size() - @frames(target).size + frames.size > max_pages { fail :full }

  // The old pages go first, so the store is never over its limit on the way.
  @remove_machine(target)
  spec cleared = self
  for done, frame in frames {
    // Sharing a page only adds an address.
    invariant @size() == cleared.size() + done
      and @room() == cleared.room()
      and @stored() == cleared.stored()
    invariant every other: Address {
      spec is_cloned = other.machine == target and frames[..done].has(other.frame)
      @page_at(other)
        == cleared.page_at(if is_cloned { Address { ..other, machine: source } } else { other })
    }

    @share(Address { machine: source, frame }, Address { machine: target, frame })
  }

  frames.size
}

// Gives an address that has no page the record that another has.
fn Store.share(edit self, from: Address, to: Address) {
  proved require @page_at(to) is none and @size() < max_pages
  claim every other: Address {
    @page_at(other) == (old self).page_at(if other == to { from } else { other })
  }

  claim @size() == (old self).size() + 1
    and @room() == (old self).room()
    and @stored() == (old self).stored()

  proof have_pages(self)
  handle = @by_address.get(from) else panic("a listed frame has a page")
  @pool.add_user(handle.id)
  @by_address.put(to, @pool.records.handle(handle.id))
}

// Reports all of the heap memory that the store holds. It takes the same time at any size.
pub fn Store.memory(self) -> Memory {
  // Its running totals are right: it's the sum of the segments' sizes and the tables' capacities.
  claim result.stored + result.unused + result.tables
    == @pool.held_bytes() + @by_address.table_bytes()
  claim result.total() == @pool.held_bytes() + @by_address.table_bytes()
  claim result.stored == @stored()
  claim result.stored == @pool.records.entries.entry_list().sum(entry => entry.value.size)

  Memory {
    stored: @pool.records.stored_bytes,
    unused: @pool.records.unused_bytes(),
    tables: @pool.table_bytes() + @by_address.table_bytes(),
  }
}

// Counts the pages by their present form. It visits every record.
pub fn Store.counts(self) -> Counts {
  var counts = Counts {}
  @pool.records.each((id, record) => {
    if record.users == 0 {
      counts.hidden += 1
      return
    }

    counts.shared += record.users - 1
    if record.kind is :patched(_) {
      counts.patched += 1
    } else if @pool.records.size_of(id) < page_size {
      counts.compressed += 1
    } else {
      counts.plain += 1
    }
  })

  counts
}

// Charges the stored bytes to the machines that need them, in a row for each machine that has a
// page, in rising order. It visits every page.
pub fn Store.charges(self) -> List<Charge> {
  claim result.sum(row => row.share) == @stored()
  claim result.size == @machines().size
  claim every row in result { row.pages == @frames(row.machine).size }
  claim charges.are_fair(result, @machines(), @by_address.ids, @pool.records.entries)

  proof have_pages(self)
  proof all_needed(self)
  charges.report(@by_address, @pool.records)
}

table form_of(encoding: forms.Encoding) -> Form {
  :plain      => :plain
  :compressed => :compressed
  :patched(_) => :patched
}
