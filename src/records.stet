// The stored pages. Each has a record with a number that never changes, while its bytes move about
// in the arena. A record is either whole, or a patch on a whole one, which is its reference.
import ./arena { Arena, Block, Hint, no_hint }
import ./exact_list { ExactList }
import ./fingerprints { Fingerprint, Samples, no_sample, sample_count }
import ./lz { Compressed }
import ./pages { Canvas, empty_canvas, page_end, page_on, page_size, page_start }
import ./patch

pub type RecordId = u32

// Ends a list of records. An optional would make each record larger.
const no_record: RecordId = 0xffff_ffff

// The bytes that a Record takes in a list. The tests compare this with the heap.
pub const record_bytes = 32

// A whole page's samples follow its bytes in the arena, so that patches' records needn't have room
// for any.
const samples_bytes = 4 * sample_count

// A page that's plain or compressed, and so can be a reference.
pub data Whole {
  first_dependent: RecordId = no_record,
  dependent_count: u32 = 0,
  changes_until_review: u32 = 0,  // See `is_due_for_review`.
}

// The dependents of one reference make a doubly linked list.
pub data Dependent {
  reference: RecordId,
  previous: RecordId = no_record,
  next: RecordId = no_record,
}

pub type Kind = whole(Whole) | patched(Dependent) | vacant(RecordId)

pub data Record {
  block: Block,
  users: u32,  // The number of addresses that have this page. A hidden reference has none.
  digest: Fingerprint,
  kind: Kind,
}

// How a record's page is to be stored.
pub type Basis = whole(Samples) | patched(RecordId)

// The size of its page, in the form that it has.
pub fn Record.size(self) -> Int {
  @block.size - if @kind is :whole(_) { samples_bytes } else { 0 }
}

// The room in the arena that a page of this size takes.
pub fn footprint(size: Int, basis: Basis) -> Int { arena.footprint(block_size(size, basis)) }

fn block_size(size: Int, basis: Basis) -> Int {
  size + if basis is :whole(_) { samples_bytes } else { 0 }
}

pub fn Record.footprint(self) -> Int { arena.footprint(@block.size) }

// A record's number, and where the whole page that it needs was when the handle was made. That only
// lets a read start to load everything at once, so it does no harm when it's out of date.
pub type Handle { pub readonly id: RecordId, bytes: Hint }

pub fn Handle.blank() -> Handle { Handle { id: no_record, bytes: no_hint } }

pub fn Handle.is_blank(self) -> Bool { @id == no_record }

// The vacant records make a list, and are used again before the table grows.
pub type Records {
  table: ExactList<Record>,
  first_vacant: RecordId,
  pub readonly size: Size,
  pub readonly stored_bytes: Int,  // The sum of the records' sizes.
  arena: Arena,
}

fn vacant_record(next: RecordId) -> Record {
  Record {
    block: Block { segment: 0, cell: 0, size: 1 },
    users: 0,
    digest: Fingerprint { bits: 0 },
    kind: :vacant(next),
  }
}

fn empty_table() -> ExactList<Record> { ExactList.new(vacant_record(no_record)) }

pub fn Records.new() -> Records {
  Records {
    table: empty_table(),
    first_vacant: no_record,
    size: 0,
    stored_bytes: 0,
    arena: Arena.new(),
  }
}

pub fn Records.get(self, id: RecordId) -> read Record { @table.at(id) }

pub fn Records.handle(self, id: RecordId) -> Handle {
  whole = if @table.at(id).kind is :patched(dependent) { dependent.reference } else { id }
  Handle { id, bytes: @table.at(whole).block.hint() }
}

// Starts to load what a read of the handle's record is likely to need.
pub inline fn Records.prefetch(self, handle: Handle) {
  @table.prefetch(handle.id)
  @arena.prefetch_hinted(handle.bytes)
}

pub inline fn Records.prefetch_record(self, id: RecordId) { @table.prefetch(id) }

pub inline fn Records.prefetch_bytes(self, id: RecordId) { @arena.prefetch(@table.at(id).block) }

pub inline fn Records.prefetch_for_removal(self, id: RecordId) {
  record = @table.at(id)
  @arena.prefetch_ends(record.block)
  if record.kind is :patched(Dependent { reference, previous, next }) {
    for neighbor in [reference, previous, next] { @table.prefetch(neighbor) }
  }
}

pub fn Records.each(self, visit: fn(RecordId, Record)) {
  for id in 0..@table.size {
    if @table.at(id).kind is not :vacant(_) { visit(RecordId(id), @table.at(id)) }
  }
}

pub fn Records.dependent_count(self, id: RecordId) -> Int {
  if @table.at(id).kind is :whole(whole) { whole.dependent_count } else { 0 }
}

pub type Dependents { records: read Records, upcoming: RecordId }

pub Dependents is Iterator {
  fn next(edit self) -> RecordId? {
    id = try linked(@upcoming)
    @upcoming = @records.dependent(id).next
    id
  }
}

pub fn Records.dependents(self, reference: RecordId) -> Dependents {
  Dependents { records: self, upcoming: @whole(reference).first_dependent }
}

fn linked(id: RecordId) -> RecordId? {
  if id == no_record { none } else { id }
}

// Reviewing a hidden reference costs work for each dependent. So after one review, the next waits
// until half as many dependents have come or gone, which keeps the average cost of a call constant.
pub fn Records.is_due_for_review(self, reference: RecordId) -> Bool {
  @whole(reference).changes_until_review == 0
}

pub fn Records.mark_reviewed(edit self, reference: RecordId) {
  edit whole = @whole(reference)
  whole.changes_until_review = whole.dependent_count / 2
}

// A patch has no samples, since it can't be a reference.
pub fn Records.samples(self, id: RecordId) -> Samples {
  var samples = [no_sample; sample_count]
  record = @table.at(id)
  if record.kind is :whole(_) {
    bytes = @arena.bytes(record.block).last_items(samples_bytes)
    for number, edit sample in samples { sample.bits = bytes.load_le32(4 * number) }
  }

  samples
}

// Puts a record's page on a canvas.
pub fn Records.read(self, id: RecordId, edit canvas: Canvas) {
  if @table.at(id).kind is :patched(dependent) {
    @prefetch_bytes(id)
    @read_whole(dependent.reference, edit canvas)
    @apply_patch(id, edit canvas)
  } else {
    @read_whole(id, edit canvas)
  }
}

// Turns the page of a record's reference into the record's own.
pub fn Records.apply_patch(self, id: RecordId, edit canvas: Canvas) {
  require @table.at(id).kind is :patched(_)

  block = @table.at(id).block
  patch.apply(@arena.padded_bytes(block), block.size, edit canvas)
}

// How many of the bytes that a record's patch sets are already so on a canvas.
pub fn Records.changes_made_on(self, id: RecordId, canvas: Canvas) -> Size {
  require @table.at(id).kind is :patched(_)

  patch.count_made(@arena.bytes(@table.at(id).block), page_on(canvas))
}

fn Records.read_whole(self, id: RecordId, edit canvas: Canvas) {
  require @table.at(id).kind is :whole(_)

  @prefetch_bytes(id)
  if @compressed(id) is some(compressed) {
    lz.expand(compressed, edit canvas)
  } else {
    canvas[page_start..page_end].copy_from(@arena.bytes(@table.at(id).block)[..page_size])
  }
}

pub inline fn Records.compressed(self, id: RecordId) -> Compressed? {
  // A page is only compressed if that makes it smaller, so its size tells its form.
  record = @table.at(id)
  if record.kind is not :whole(_) or record.size() == page_size { return none }
  Compressed { bytes: @arena.padded_bytes(record.block), size: record.size() }
}

// Whether a record's page has exactly these bytes.
pub fn Records.holds(self, id: RecordId, page: [u8]) -> Bool {
  var canvas = empty_canvas()
  @read(id, edit canvas)
  page_on(canvas) == page
}

// Whether taking a user from a record would hide a reference, or cost a hidden one a dependent.
pub fn Records.could_leave_hidden(self, id: RecordId) -> Bool {
  record = @table.at(id)
  if record.users > 1 { return false }
  if record.kind is :patched(dependent) { return @table.at(dependent.reference).users == 0 }
  @dependent_count(id) > 0
}

pub fn Records.add_user(edit self, id: RecordId) { @table.at(id).users += 1 }

pub fn Records.drop_user(edit self, id: RecordId) { @table.at(id).users -= 1 }

// Adds a record that has one user.
pub fn Records.add(edit self, bytes: [u8], digest: Fingerprint, basis: Basis) -> RecordId {
  id = @take_vacant()
  edit record = @table.at(id)
  (record.users, record.digest) = (1, digest)
  @store(id, bytes, basis)
  @size += 1
  id
}

// Gives a record another form of the same page.
pub fn Records.reform(edit self, id: RecordId, bytes: [u8], basis: Basis) {
  require @dependent_count(id) == 0

  @detach(id)
  @free_block(id)
  @store(id, bytes, basis)
}

pub fn Records.remove(edit self, id: RecordId) {
  require @dependent_count(id) == 0

  @detach(id)
  @free_block(id)
  @table.at(id) = vacant_record(@first_vacant)
  @first_vacant = id
  @size -= 1
  if @size == 0 { (@table, @first_vacant) = (empty_table(), no_record) }
}

// Room in the arena that holds nothing.
pub fn Records.unused_bytes(self) -> Int { @arena.segment_bytes() - @arena.block_bytes }

// The memory that it holds apart from the pages and the unused room.
pub fn Records.table_bytes(self) -> Int {
  @table.capacity() * record_bytes + @arena.table_bytes() + @arena.block_bytes - @stored_bytes
}

fn Records.take_vacant(edit self) -> RecordId {
  id = @first_vacant
  if id == no_record {
    @table.push(vacant_record(no_record))
    return RecordId(@table.size - 1)
  }

  :vacant(next) = @table.at(id).kind else panic("the vacant list has only vacant records")
  @first_vacant = next
  id
}

// Gives a record that has no block its bytes and its kind.
fn Records.store(edit self, id: RecordId, bytes: [u8], basis: Basis) {
  @stored_bytes += bytes.size
  match basis {
    :whole(samples) => {
      var trailer = [u8(0); samples_bytes]
      for number, sample in samples { trailer.store_le32(4 * number, sample.bits) }
      @table.at(id).block = @arena.add(id, bytes, trailer)
      @table.at(id).kind = :whole(Whole {})
    }
    :patched(reference) => {
      @table.at(id).block = @arena.add(id, bytes, [])
      @attach(id, reference)
    }
  }
}

fn Records.free_block(edit self, id: RecordId) {
  @stored_bytes -= @table.at(id).size()
  @arena.remove(id, @table.at(id).block)
  while @arena.has_too_many_holes() {
    for move in @arena.empty_a_segment() { @table.at(move.owner).block = move.block }
  }
}

// Makes a record one of a reference's dependents.
fn Records.attach(edit self, id: RecordId, reference: RecordId) {
  edit whole = @whole(reference)
  next = replace(edit whole.first_dependent, id)
  whole.dependent_count += 1
  whole.count_change()
  @table.at(id).kind = :patched(Dependent { reference, next })
  if next != no_record { @dependent(next).previous = id }
}

fn Records.detach(edit self, id: RecordId) {
  :patched(Dependent { reference, previous, next }) = @table.at(id).kind else return
  if next != no_record { @dependent(next).previous = previous }
  if previous != no_record { @dependent(previous).next = next }
  edit whole = @whole(reference)
  if previous == no_record { whole.first_dependent = next }
  whole.dependent_count -= 1
  whole.count_change()
}

fn Whole.count_change(edit self) {
  if @changes_until_review > 0 { @changes_until_review -= 1 }
}

fn Records.whole(self, id: RecordId) -> edit Whole {
  :whole(whole) = edit @table.at(id).kind else panic("a reference is always a whole page")
  whole
}

fn Records.dependent(self, id: RecordId) -> edit Dependent {
  :patched(dependent) = edit @table.at(id).kind else panic("a dependent is always a patch")
  dependent
}
