// A memory compressor for the pages of virtual machines.
//
// Each page is shared with an identical one, patched on a near twin, compressed or kept plain,
// whichever is smallest. It reads back as last written, whatever happens to its twins.

pub module

import ./src/addresses { Addresses }
import ./src/fingerprints { Fingerprint, Hasher, Samples, no_sample, sample_count }
import ./src/forms { Twin }
import ./src/index { Index }
import ./src/lz
import ./src/pages { Buffer, empty_buffer, empty_canvas, page_on }
import ./src/patch
import ./src/promotion { Promotion }
import ./src/records { Records }
import ./src/table { RecordId }

pub const page_size = pages.page_size

// Records are numbered in 32 bits, and each page can keep one hidden reference alive besides its
// own record. This many pages are 8 TiB.
pub const max_pages = (1 << 31) - 1

pub type Address = addresses.Address

pub type Form = shared | patched | compressed | plain

// The form that a page took, and its size in that form. A shared page takes no bytes.
pub data Placement { form: Form, size: Int }

// How many pages are stored in each form. The first four add up to the store's size.
pub data Counts {
  shared: Int = 0,  // Of several addresses with the same page, all but one.
  patched: Int = 0,
  compressed: Int = 0,
  plain: Int = 0,
  hidden: Int = 0,  // References that no address has any more.
}

// The heap memory that a store holds, in bytes.
pub data Memory {
  stored: Int,  // The pages, in the forms that they took.
  unused: Int,  // Room beside the pages that none of them is using.
  tables: Int,  // Everything else.
}

pub fn Memory.total(self) -> Int { @stored + @unused + @tables }

// Why a write was refused. A refused write changes nothing.
pub type WriteError = wrong_size(Int) | full

pub WriteError is Shown {
  fn text(self) -> Text {
    match self {
      :wrong_size(size) => "a page has {page_size} bytes, and not {size}"
      :full => "the store already has {max_pages} pages"
    }
  }
}

pub type Store {
  hasher: Hasher,
  by_address: Addresses,
  // Has every record, and no two of those hold the same page.
  by_digest: Index<Fingerprint, RecordId>,
  // Has the latest whole record that was added with each sample.
  by_sample: Index<Fingerprint, RecordId>,
  records: Records,
}

// Makes an empty store. Choose the seed at random, so that a guest can't make up pages or addresses
// whose hashes collide, which would slow the store down.
pub fn Store.new(seed: u64) -> Store {
  Store {
    hasher: Hasher.new(seed),
    by_address: Addresses.new(seed),
    by_digest: Index.new(seed, no_sample, 0),
    by_sample: Index.new(seed, no_sample, 0),
    records: Records.new(),
  }
}

// The number of addresses that have a page.
pub fn Store.size(self) -> Size { @by_address.size }

pub fn Store.has(self, address: Address) -> Bool { @by_address.get(address) is not none }

// Copies a page to `out`. If the address has no page, it returns false and leaves `out` alone.
pub fn Store.read(self, address: Address, edit out: [u8]) -> Bool {
  require out.size == page_size
  claim records.Records.read_whole.calls.size <= 1 and lz.expand.calls.size <= 1
  claim patch.apply.calls.size <= 1
  claim never allocates
  claim result == @has(address)

  @by_address.prefetch(address)
  var canvas = empty_canvas()
  handle = @by_address.get(address) else return false
  @records.prefetch(handle)
  @records.read(handle.id, edit canvas)
  out.copy_from(page_on(canvas))
  true
}

// Stores a page, in place of any that the address had, and returns the form that it took.
pub fn Store.write(edit self, address: Address, page: [u8]) -> ignorable Placement
    fails WriteError {
  claim fails
    == (page.size != page_size or (not (old self).has(address) and (old self).size() == max_pages))
  claim if fails { identical(self, old self) }

  if page.size != page_size { fail :wrong_size(page.size) }

  // Nearly every lookup misses the cache, so each is started well before its answer is needed.
  @by_address.prefetch(address)
  samples = @hasher.samples(page)
  for sample in samples { @by_sample.prefetch(sample) }
  digest = @hasher.digest(page)
  @by_digest.prefetch(digest)
  previous = @by_address.get(address)
  if previous is none and @size() == max_pages { fail :full }
  if previous is some(handle) { @records.prefetch(handle) }
  for sample in samples {
    if @by_sample.get(sample) is some(twin) { @records.prefetch_record(twin) }
  }

  if @by_digest.find(digest, id => @records.holds(id, page)) is some(same) {
    // The user is added first, since this may be the record that the address already has.
    @records.set_users(same, @records.users(same) + 1)
    if previous is some(handle) { @release(handle.id) }
    @by_address.put(address, @records.handle(same))
    return Placement { form: :shared, size: 0 }
  }

  // Twins are chosen as if the old page had already gone, so that nothing stays hidden just for its
  // own rewrite. Unless that could lead to a review, it really goes afterward, once it's loaded.
  var outgoing = previous.map(handle => handle.id), bytes = empty_buffer()
  if outgoing is some(id) and @could_leave_hidden(id) {
    @release(id)
    outgoing = none
  }

  if outgoing is some(id) { @prefetch_for_discard(id) }
  choice = @choose_form(page, samples, outgoing, edit bytes)
  if outgoing is some(id) { @release(id) }

  added = @records.add(proof_only(page), bytes[..choice.size], digest, choice.basis(samples))
  @by_digest.add(digest, added)
  @offer_as_reference(added)
  @by_address.put(address, @records.handle(added))
  Placement { form: form_of(choice.encoding), size: choice.size }
}

// Removes a page, and returns whether there was one.
pub fn Store.remove(edit self, address: Address) -> Bool {
  handle = @by_address.remove(address) else return false
  @prefetch_for_discard(handle.id)
  @release(handle.id)
  true
}

// Reports all of the heap memory that the store holds. It takes the same time at any size.
pub fn Store.memory(self) -> Memory {
  Memory {
    stored: @records.stored_bytes,
    unused: @records.unused_bytes(),
    tables: @records.table_bytes()
      + @by_address.table_bytes()
      + (@by_digest.capacity() + @by_sample.capacity()) * fingerprints.slot_bytes,
  }
}

// Counts the pages by their present form. It visits every record.
pub fn Store.counts(self) -> Counts {
  var counts = Counts {}
  @records.each((id, record) => {
    if record.users == 0 {
      counts.hidden += 1
      return
    }

    counts.shared += record.users - 1
    if record.kind is :patched(_) {
      counts.patched += 1
    } else if @records.size_of(id) < page_size {
      counts.compressed += 1
    } else {
      counts.plain += 1
    }
  })

  counts
}

// Leaves the smallest form of a page that no record holds at the start of `out`. `outgoing` is a
// record that's about to lose a user.
fn Store.choose_form(
  self,
  page: [u8],
  samples: Samples,
  outgoing: RecordId?,
  edit out: Buffer,
) -> forms.Choice {
  // A record that's about to go can't be a twin, but the compressor can still learn from it.
  earlier = if outgoing is some(id) and @records.users(id) == 1 { id } else { none }
  var twins = [Twin { id: 0, source: :plain([]) }; sample_count], count = 0
  for sample in samples {
    twin = @by_sample.get(sample) else continue
    if twin == earlier or twins[..count].any(other => other.id == twin) { continue }
    @records.prefetch_bytes(twin)
    twins[count] = Twin { id: twin, source: @records.source(twin) }
    count += 1
  }

  compressed = if earlier is some(id) { @records.compressed(id) } else { none }
  forms.smallest(page, twins[..count], edit out, compressed)
}

table form_of(encoding: forms.Encoding) -> Form {
  :plain      => :plain
  :compressed => :compressed
  :patched(_) => :patched
}

// Lets later pages find a record by its samples, unless it's a patch.
fn Store.offer_as_reference(edit self, id: RecordId) {
  for sample in @records.samples(id) {
    if sample != no_sample { @by_sample.put(sample, id) }
  }
}

// Whether taking a user from a record would hide a reference, or cost a hidden one a dependent.
fn Store.could_leave_hidden(self, id: RecordId) -> Bool {
  if @records.users(id) > 1 { return false }
  if @records.reference(id) is some(reference) { return @records.users(reference) == 0 }
  @records.dependent_count(id) > 0
}

// Called when an address stops using a record.
fn Store.release(edit self, id: RecordId) {
  @records.set_users(id, @records.users(id) - 1)
  if @records.users(id) > 0 { return }
  reference = @records.reference(id)
  @settle(id)
  if reference is some(whole) { @settle(whole) }
}

// Decides what becomes of a record that may have lost its last user, or a dependent.
fn Store.settle(edit self, id: RecordId) {
  if @records.users(id) > 0 { return }
  if @records.dependent_count(id) == 0 {
    @discard(id)
  } else if @records.is_due_for_review(id) {
    @review(id)
  }
}

// Replaces a hidden reference with one of its dependents, if that takes no more room.
fn Store.review(edit self, hidden: RecordId) {
  @prefetch_for_discard(hidden)
  promotion = Promotion.that_pays(@records, @hasher, hidden) else {
    @records.mark_reviewed(hidden)
    return
  }

  promotion.each_move((id, bytes, basis) => {
    @records.reform(id, bytes, basis)
    @offer_as_reference(id)
  })

  @discard(hidden)
}

// Starts to load what `discard` will touch.
inline fn Store.prefetch_for_discard(self, id: RecordId) {
  @by_digest.prefetch(@records.digest(id))
  @records.prefetch_for_removal(id)
}

fn Store.discard(edit self, id: RecordId) {
  digest = @records.digest(id)
  samples = @records.samples(id)
  for sample in samples {
    if sample != no_sample { @by_sample.prefetch(sample) }
  }

  @records.remove(id)
  @by_digest.remove(digest, found => found == id)
  for sample in samples {
    if sample != no_sample { @by_sample.remove(sample, found => found == id) }
  }
}
