// The stored pages. Each has a record with a number that never changes, while its bytes move about
// in the arena. A record is either whole, or a patch on a whole one, which is its reference.
part proofs/records

import ./arena { Arena, Hint, no_hint, room_for }
import ./fingerprints { Fingerprint, Samples, no_sample, sample_count }
import ./lz { Compressed }
import ./pages { Canvas, empty_canvas, has_margin, page_end, page_on, page_size, page_start }
import ./patch
import ./sequences { is_form_of }
import ./table { Dependent, Record, RecordId, Row, Table, are_distinct, no_record, record_bytes }

// A whole page's samples follow its bytes in the arena, so that patches' records needn't have room
// for any.
const samples_bytes = 4 * sample_count

// How a record's page is to be stored.
pub type Basis = whole(Samples) | patched(RecordId)

pub spec fn Basis.reference(self) -> RecordId? {
  if self is :patched(reference) { reference } else { none }
}

// What proofs know of a record: the page that it stands for, and how that's stored.
pub data Entry { page: List<u8>, basis: Basis, size: Size, users: u32, digest: Fingerprint }

pub type Entries = SpecMap<RecordId, Entry>

// Whether some bytes are a page's plain or compressed form. A page is only compressed if that makes
// it smaller, so the size tells which. That size depends on the page alone.
pub spec fn is_whole_form(bytes: [u8], page: [u8]) -> Bool {
  page.size == page_size
    and (bytes == page
      or (bytes.size < page_size
        and is_form_of(bytes, page)
        and lz.compressed_size(page) == bytes.size))
}

// Whether some bytes give a page on this basis. Only a whole page will do as a reference.
pub spec fn gives(bytes: [u8], basis: Basis, page: [u8], entries: Entries) -> Bool {
  :patched(id) = basis else return is_whole_form(bytes, page)
  entries.get(id) is some(reference)
    and reference.basis is :whole(_)
    and page.size == page_size
    and patch.turns(bytes, reference.page, page)
}

pub spec fn is_whole(entries: Entries, id: RecordId) -> Bool {
  entries.get(id)?.basis is some(:whole(_))
}

pub spec fn is_patch(entries: Entries, id: RecordId) -> Bool {
  entries.get(id)?.basis is some(:patched(_))
}

pub spec fn has_dependent(entries: Entries, id: RecordId) -> Bool {
  any _, entry in entries { entry.basis.reference() == id }
}

// The room in the arena that a page of this size takes.
pub fn footprint(size: Size, basis: Basis) -> Int {
  claim result == room_of(size, basis)

  arena.footprint(size + if basis is :whole(_) { samples_bytes } else { 0 })
}

pub spec fn room_of(size: Int, basis: Basis) -> Int {
  room_for(size + if basis is :whole(_) { samples_bytes } else { 0 })
}

pub spec fn Entry.room(self) -> Int { room_of(@size, @basis) }

// A whole page, as it's stored.
pub type Source = plain([u8]) | compressed(Compressed)

pub spec fn Source.page(self) -> [u8] {
  match self {
    :plain(page) => page
    :compressed(compressed) => compressed.page
  }
}

pub spec fn Source.is_right(self) -> Bool {
  if self is :compressed(compressed) { compressed.is_right() } else { true }
}

pub inline fn Source.put_on(self, edit canvas: Canvas) {
  proved require @is_right() and has_margin(canvas)
  claim canvas[page_start..page_end] == @page() and has_margin(canvas)

  match self {
    :plain(page) => canvas[page_start..page_end].copy_from(page)
    :compressed(compressed) => lz.expand(compressed, edit canvas)
  }
}

// A record's number, and where the whole page that it needs was when the handle was made. That only
// lets a read start to load everything at once, so it does no harm when it's out of date.
pub type Handle { pub readonly id: RecordId, bytes: Hint }

pub fn Handle.blank() -> Handle { Handle { id: no_record, bytes: no_hint } }

pub fn Handle.is_blank(self) -> Bool { @id == no_record }

pub type Records {
  table: Table,
  arena: Arena,
  pub readonly size: Size,
  pub readonly stored_bytes: Int,
  pub readonly entries: ProofOnly<Entries>,
}
  claim are_stored(@table, @arena, @entries)
  claim @size == @entries.size()
  claim @stored_bytes == @entries.entry_list().sum(entry => entry.value.size)

// The room that the records and their cells take.
pub spec fn Records.room(self) -> Int { @size * record_bytes + @arena.cell_bytes }

pub fn Records.new() -> Records {
  claim result.entries.is_empty()

  Records {
    table: Table.new(),
    arena: Arena.new(),
    size: 0,
    stored_bytes: 0,
    entries: proof_only(SpecMap<RecordId, Entry>()),
  }
}

// Every record's number is below this.
pub fn Records.id_limit(self) -> Size {
  claim every id, _ in @entries { id < result }

  @table.id_limit()
}

pub inline fn Records.users(self, id: RecordId) -> u32 {
  claim if @entries.get(id) is some(entry) { result == entry.users }

  @table.get(id).users
}

pub inline fn Records.digest(self, id: RecordId) -> Fingerprint {
  claim if @entries.get(id) is some(entry) { result == entry.digest }

  @table.get(id).digest
}

// The record that one is a patch on, if it's a patch.
pub inline fn Records.reference(self, id: RecordId) -> RecordId? {
  claim if @entries.get(id) is some(entry) { result == entry.basis.reference() }
  claim if result is some(reference) { @entries.has(id) and is_whole(@entries, reference) }

  if @table.get(id).kind is :patched(dependent) { dependent.reference } else { none }
}

// The whole record that a read of this one starts from, which is its reference or else itself.
pub inline fn Records.base(self, id: RecordId) -> RecordId { @reference(id) else id }

pub inline fn Records.is_whole(self, id: RecordId) -> Bool {
  claim result == is_whole(@entries, id)

  @table.get(id).kind is :whole(_)
}

// The size of a record's page, in the form that it has.
pub inline fn Records.size_of(self, id: RecordId) -> Int {
  claim if @entries.get(id) is some(entry) { result == entry.size }

  proof stored_one(self, id)
  record = @table.get(id)
  record.block.size - if record.kind is :whole(_) { samples_bytes } else { 0 }
}

// The room in the arena that a record's page takes.
pub inline fn Records.footprint_of(self, id: RecordId) -> Int {
  claim if @entries.get(id) is some(entry) { result == entry.room() }

  arena.footprint(@table.get(id).block.size)
}

pub fn Records.handle(self, id: RecordId) -> Handle {
  claim result.id == id

  Handle { id, bytes: @table.get(@base(id)).block.hint() }
}

// Starts to load what a read of the handle's record is likely to need.
pub inline fn Records.prefetch(self, handle: Handle) {
  @table.prefetch(handle.id)
  @arena.prefetch_hinted(handle.bytes)
}

pub inline fn Records.prefetch_record(self, id: RecordId) { @table.prefetch(id) }

pub inline fn Records.prefetch_bytes(self, id: RecordId) {
  proved require @entries.has(id)
  claim never panics

  proof stored_one(self, id)
  @arena.prefetch(@table.get(id).block)
}

pub inline fn Records.prefetch_for_removal(self, id: RecordId) {
  record = @table.get(id)
  @arena.prefetch_ends(record.block)
  if record.kind is :patched(Dependent { reference, previous, next }) {
    for neighbor in [reference, previous, next] { @table.prefetch(neighbor) }
  }
}

pub fn Records.each(self, visit: fn(RecordId, Record)) { @table.each(visit) }

pub fn Records.dependent_count(self, id: RecordId) -> Size {
  claim (result > 0) == has_dependent(@entries, id)

  proof same_dependents(self, id)
  @table.dependent_count(id)
}

pub fn Records.dependents(self, reference: RecordId) -> List<RecordId> {
  proved require is_whole(@entries, reference)
  claim every id: RecordId {
    result.has(id) == (@entries.get(id) is some(entry) and entry.basis.reference() == reference)
  }

  claim are_distinct(result)

  @table.dependents(reference)
}

pub fn Records.is_due_for_review(self, reference: RecordId) -> Bool {
  proved require is_whole(@entries, reference)

  @table.is_due_for_review(reference)
}

pub fn Records.mark_reviewed(edit self, reference: RecordId) {
  proved require is_whole(@entries, reference)

  @table.mark_reviewed(reference)
}

// A patch has no samples, since it can't be a reference.
pub fn Records.samples(self, id: RecordId) -> Samples {
  proved require @entries.has(id)
  claim result
    == if @entries[id].basis is :whole(samples) { samples } else { [no_sample; sample_count] }

  proof stored_one(self, id)
  var samples = [no_sample; sample_count]
  record = @table.get(id)
  if record.kind is :whole(_) {
    bytes = @arena.bytes(record.block).last_items(samples_bytes)
    for number, edit sample in samples { sample.bits = bytes.load_le32(4 * number) }
  }

  samples
}

// Puts a record's page on a canvas.
pub fn Records.read(self, id: RecordId, edit canvas: Canvas) {
  proved require @entries.has(id) and has_margin(canvas)
  claim never panics
  claim terminates
  claim @entries.get(id)?.page == canvas[page_start..page_end]

  proof stored_one(self, id)
  if @reference(id) is some(reference) {
    @prefetch_bytes(id)
    @read_whole(reference, edit canvas)
    @apply_patch(id, edit canvas)
  } else {
    @read_whole(id, edit canvas)
  }
}

// Puts a patch's page on a canvas, given the page of a whole record that's likely its reference.
pub fn Records.read_beside(
  self,
  id: RecordId,
  likely: RecordId,
  likely_page: Canvas,
  edit canvas: Canvas,
) {
  proved require is_patch(@entries, id) and has_margin(likely_page)
  proved require @entries.get(likely)?.page == likely_page[page_start..page_end]
  claim @entries.get(id)?.page == canvas[page_start..page_end]

  canvas = likely_page
  if @reference(id) == likely { @apply_patch(id, edit canvas) } else { @read(id, edit canvas) }
}

// Turns the page of a record's reference into the record's own.
pub fn Records.apply_patch(self, id: RecordId, edit canvas: Canvas) {
  proved require is_patch(@entries, id)
  claim never panics
  claim terminates
  claim @entries.get(id) is some(entry)
    and entry.basis is :patched(reference)
    and (@entries.get(reference)?.page != (old canvas)[page_start..page_end]
      or canvas[page_start..page_end] == entry.page)

  proof stored_one(self, id)
  block = @table.get(id).block
  prove patch.is_well_formed(@arena.contents[id]) by {
    if @entries[id].basis is :patched(reference) {
      prove @arena.contents[id][..@entries[id].size] == @arena.contents[id]
      unfold patch.turns(@arena.contents[id], @entries[reference].page, @entries[id].page)
    }
  }

  patch.apply(@arena.padded_bytes(block), block.size, edit canvas)
  proof patch.turns_one_way(
    @arena.contents[id],
    (old canvas)[page_start..page_end],
    canvas[page_start..page_end],
    @entries[id].page,
  )
}

// How many of the bytes that a record's patch sets are already so on a canvas.
pub fn Records.changes_made_on(self, id: RecordId, canvas: Canvas) -> Size {
  proved require is_patch(@entries, id)

  proof stored_one(self, id)
  patch.count_made(@arena.bytes(@table.get(id).block), page_on(canvas))
}

fn Records.read_whole(self, id: RecordId, edit canvas: Canvas) {
  proved require is_whole(@entries, id) and has_margin(canvas)
  claim never panics
  claim terminates
  claim @entries.get(id)?.page == canvas[page_start..page_end]

  @prefetch_bytes(id)
  @source(id).put_on(edit canvas)
}

pub inline fn Records.source(self, id: RecordId) -> Source {
  proved require is_whole(@entries, id)
  claim never panics
  claim result.page().size == page_size
  claim result.is_right() and @entries.get(id)?.page == result.page()

  proof stored_one(self, id)
  (bytes, size) = (@arena.padded_bytes(@table.get(id).block), @size_of(id))
  prove bytes[..size] == @arena.contents[id][..size]
  if size == page_size { return :plain(bytes[..size]) }
  :compressed(Compressed { bytes, size, page: proof_only(@entries[id].page) })
}

// Whether a record's page has exactly these bytes.
pub fn Records.holds(self, id: RecordId, page: [u8]) -> Bool {
  proved require @entries.has(id)
  claim result == (@entries.get(id)?.page == page)

  var canvas = empty_canvas()
  @read(id, edit canvas)
  page_on(canvas) == page
}

pub fn Records.set_users(edit self, id: RecordId, users: u32) {
  proved require @entries.has(id)
  claim identical(@entries, (old @entries).with_entry(id, Entry { ..(old @entries)[id], users }))

  @table.set_users(id, users)
  @entries = proof_only(@entries.with_entry(id, Entry { ..@entries[id], users }))
  proof changed_one(old self, @table, @arena, @entries, id)
}

// Adds a record that has one user, given the bytes of one of its page's forms.
pub fn Records.add(
  edit self,
  page: ProofOnly<List<u8>>,
  bytes: [u8],
  digest: Fingerprint,
  basis: Basis,
) -> RecordId {
  proved require gives(bytes, basis, page, @entries)
  claim not (old @entries).has(result)
  claim identical(@entries, (old @entries).with_entry(result, Entry {
    page,
    basis,
    size: bytes.size,
    users: 1,
    digest,
  }))

  claim @room() == (old self).room() + record_bytes + room_of(bytes.size, basis)

  proof all_stored(self)
  id = @table.add(digest)
  store(edit @table, edit @arena, id, bytes, basis)
  @size += 1
  @stored_bytes += bytes.size
  @entries =
    proof_only(@entries.with_entry(id, Entry { page, basis, size: bytes.size, users: 1, digest }))
  proof changed_one(old self, @table, @arena, @entries, id)
  id
}

// Gives a patch another form of the same page.
pub fn Records.reform(edit self, id: RecordId, bytes: [u8], basis: Basis) {
  proved require @entries.get(id) is some(entry)
    and entry.basis is :patched(_)
    and gives(bytes, basis, entry.page, @entries)
  spec was = (old @entries)[id]
  claim identical(@entries, (old @entries).with_entry(id, Entry { ..was, basis, size: bytes.size }))
  claim @room() == (old self).room() - was.room() + room_of(bytes.size, basis)

  proof all_stored(self)
  proof stored_one(self, id)
  @stored_bytes += bytes.size - @size_of(id)
  free_block(edit @table, edit @arena, id)
  store(edit @table, edit @arena, id, bytes, basis)
  @entries = proof_only(@entries.with_entry(id, Entry { ..was, basis, size: bytes.size }))
  proof changed_one(old self, @table, @arena, @entries, id)
}

pub fn Records.remove(edit self, id: RecordId) {
  proved require @entries.has(id) and not has_dependent(@entries, id)
  claim identical(@entries, (old @entries).without(id))
  claim @room() == (old self).room() - record_bytes - (old @entries)[id].room()

  proof all_stored(self)
  proof stored_one(self, id)
  proof same_dependents(self, id)
  @stored_bytes -= @size_of(id)
  free_block(edit @table, edit @arena, id)
  @table.remove(id)
  @size -= 1
  @entries = proof_only(@entries.without(id))
  proof changed_one(old self, @table, @arena, @entries, id)
  if @size == 0 { @table = Table.new() }
}

pub spec fn Records.held_bytes(self) -> Int { @table.bytes() + @arena.held_bytes() }

// Room in the arena that holds nothing.
pub fn Records.unused_bytes(self) -> Int { @arena.segment_bytes() - @arena.block_bytes }

// The memory that it holds apart from the pages and the unused room.
pub fn Records.table_bytes(self) -> Int {
  @table.bytes() + @arena.table_bytes() + @arena.block_bytes - @stored_bytes
}

// Gives a whole record that has no block its bytes and its basis.
fn store(edit table: Table, edit arena: Arena, id: RecordId, bytes: [u8], basis: Basis) {
  proved require table.is_whole(id) and not table.has_dependent(id) and not arena.blocks.has(id)
  proved require if basis is :patched(reference) { table.is_whole(reference) and reference != id }
  claim (old table).row(id) is some(row)
    and arena.blocks.get(id) is some(block)
    and table.has_changed(old table, id, Row { ..row, block, reference: basis.reference() })
  claim arena.contents.get(id) is some(content)
    and is_content(content, bytes.size, basis)
    and content[..bytes.size] == bytes
  claim every other: RecordId {
    other == id
      or (arena.blocks.get(other) == (old arena).blocks.get(other)
        and arena.contents.get(other) == (old arena).contents.get(other))
  }

  claim arena.cell_bytes == (old arena).cell_bytes + room_of(bytes.size, basis)

  match basis {
    :whole(samples) => {
      var trailer = [u8(0); samples_bytes]
      for number, sample in samples { trailer.store_le32(4 * number, sample.bits) }
      table.set_block(id, arena.add(id, bytes, trailer))
    }
    :patched(reference) => {
      table.attach(id, reference)
      table.set_block(id, arena.add(id, bytes, []))
    }
  }
}

// Leaves a record whole, and with no block. The other records follow their blocks if those move.
fn free_block(edit table: Table, edit arena: Arena, id: RecordId) {
  proved require table.row(id) is not none
    and every other: RecordId { table.row(other)?.block == arena.blocks.get(other) }
  claim (old table).row(id) is some(row) and table.row(id) == Row { ..row, reference: none }
  claim not arena.blocks.has(id) and others_are_kept(old table, old arena, table, arena, id)
  claim (old table).row(id) is some(row)
    and arena.cell_bytes == (old arena).cell_bytes - room_for(row.block.size)

  table.detach(id)
  arena.remove(id, table.get(id).block)
  spec freed = (table.row(id), arena.cell_bytes)
  while arena.has_too_many_holes() {
    invariant table.row(id) == freed.0 and arena.cell_bytes == freed.1
    invariant not arena.blocks.has(id) and others_are_kept(old table, old arena, table, arena, id)

    spec before = table
    relocations = arena.empty_a_segment()
    for number, relocation in relocations {
      invariant every other: RecordId {
        table.row(other) == before.row(other)
          or table.row(other) == with_block(before.row(other), arena.blocks.get(other))
      }

      invariant every done in 0..number {
        table.row(relocations[done].owner)?.block == relocations[done].block
      }

      table.set_block(relocation.owner, relocation.block)
    }
  }
}
