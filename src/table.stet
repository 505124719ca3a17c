// The table of records, and the links between references and their dependents.
part proofs/table

import ./arena { Block }
import ./exact_list { ExactList }
import ./fingerprints { Fingerprint }

pub type RecordId = u32

// Ends a list of records. An optional would make each record larger.
pub const no_record: RecordId = 0xffff_ffff

// The bytes that a Record takes in a list. The tests compare this with the heap.
pub const record_bytes = 32

// A page that's plain or compressed, and so can be a reference.
pub data Whole {
  first_dependent: RecordId = no_record,
  dependent_count: u32 = 0,
  changes_until_review: u32 = 0,  // See `is_due_for_review`.
}

// The dependents of one reference make a doubly linked list.
pub data Dependent {
  reference: RecordId,
  previous: RecordId = no_record,
  next: RecordId = no_record,
}

pub type Kind = whole(Whole) | patched(Dependent) | vacant(RecordId)

pub data Record {
  block: Block,
  users: u32,  // The number of addresses that have this page. A hidden reference has none.
  digest: Fingerprint,
  kind: Kind,
}

// What proofs know of a record, which is all but its links to its neighbors.
pub spec data Row { block: Block, users: Int, digest: Fingerprint, reference: RecordId? }

pub spec fn Record.row(self) -> Row? {
  if @kind is :vacant(_) { return none }
  reference = if @kind is :patched(dependent) { some(dependent.reference) } else { none }
  Row { block: @block, users: @users, digest: @digest, reference }
}

// The vacant records make a list, and are used again before the table grows. For proofs, `families`
// has each reference's dependents in order.
pub type Table { records: ExactList<Record>, first_vacant: RecordId, families: ProofOnly<Families> }
  claim @records.size <= no_record and are_linked(@records, @families)
  // A reference is never itself a patch.
  claim every id: RecordId {
    if @reference_of(id) is some(reference) { @is_whole(reference) }
  }

pub spec fn Table.row(self, id: RecordId) -> Row? {
  if id < @records.size { @records.at(id).row() } else { none }
}

pub spec fn Table.reference_of(self, id: RecordId) -> RecordId? { @row(id)?.reference }

pub spec fn Table.is_whole(self, id: RecordId) -> Bool {
  @row(id) is some(row) and row.reference is none
}

pub spec fn Table.has_dependent(self, id: RecordId) -> Bool {
  any other: RecordId { @reference_of(other) == id }
}

// Whether one record has become `row`, and no other has changed.
pub spec fn Table.has_changed(self, before: Table, id: RecordId, row: Row?) -> Bool {
  @row(id) == row and every other: RecordId { other == id or @row(other) == before.row(other) }
}

fn vacant_record(next: RecordId) -> Record {
  Record {
    block: Block { segment: 0, cell: 0, size: 1 },
    users: 0,
    digest: Fingerprint { bits: 0 },
    kind: :vacant(next),
  }
}

pub fn Table.new() -> Table {
  claim every id: RecordId { result.row(id) is none }

  Table {
    records: ExactList.new(vacant_record(no_record)),
    first_vacant: no_record,
    families: proof_only(SpecMap<RecordId, List<RecordId>>()),
  }
}

// The memory that it holds.
pub fn Table.bytes(self) -> Int { @records.capacity() * record_bytes }

// Every record's number is below this.
pub fn Table.id_limit(self) -> Size {
  claim every id: RecordId { id < result or @row(id) is none }

  @records.size
}

pub inline fn Table.get(self, id: RecordId) -> read Record {
  claim result.row() == @row(id) and id != no_record

  @records.at(id)
}

// Starts to load a record. Any number is allowed.
pub inline fn Table.prefetch(self, id: RecordId) { @records.prefetch(id) }

pub fn Table.each(self, visit: fn(RecordId, Record)) {
  for id in 0..@records.size {
    if @records.at(id).kind is not :vacant(_) { visit(RecordId(id), @records.at(id)) }
  }
}

pub fn Table.dependent_count(self, id: RecordId) -> Size {
  claim (result > 0) == @has_dependent(id)

  if @records.at(id).kind is :whole(whole) { whole.dependent_count } else { 0 }
}

pub fn Table.dependents(self, reference: RecordId) -> List<RecordId> {
  proved require @is_whole(reference)
  claim every id: RecordId { result.has(id) == (@reference_of(id) == reference) }
  claim are_distinct(result)

  spec all = family(@families, reference)
  proof family_of(@records, @families, reference)
  var ids = List<RecordId>(), id = whole_in(@records, reference).first_dependent
  while id != no_record {
    invariant ids.size <= all.size and ids == all[..ids.size] and id == member(all, ids.size)

    ids.push(id)
    id = dependent_in(@records, id).next
  }

  prove ids == all
  ids
}

pub spec fn are_distinct(ids: [RecordId]) -> Bool {
  every later in 0..ids.size {
    every at in 0..later { ids[at] != ids[later] }
  }
}

// Reviewing a hidden reference costs work for each dependent. So after one review, the next waits
// until half as many dependents have come or gone, which keeps the average cost of a call constant.
pub fn Table.is_due_for_review(self, reference: RecordId) -> Bool {
  proved require @is_whole(reference)

  whole_in(@records, reference).changes_until_review == 0
}

pub fn Table.mark_reviewed(edit self, reference: RecordId) {
  proved require @is_whole(reference)
  claim every id: RecordId { @row(id) == (old self).row(id) }

  edit whole = whole_in(edit @records, reference)
  whole.changes_until_review = whole.dependent_count / 2
}

pub fn Table.set_users(edit self, id: RecordId, users: u32) {
  proved require @row(id) is not none
  claim (old self).row(id) is some(row) and @has_changed(old self, id, Row { ..row, users })

  @records.at(id).users = users
}

pub fn Table.set_block(edit self, id: RecordId, block: Block) {
  proved require @row(id) is not none
  claim (old self).row(id) is some(row) and @has_changed(old self, id, Row { ..row, block })

  @records.at(id).block = block
}

// Adds a whole record that has one user, and has yet to be given its block.
pub fn Table.add(edit self, digest: Fingerprint) -> RecordId {
  claim (old self).row(result) is none
    and @row(result) is some(row)
    and @has_changed(old self, result, Row { block: row.block, users: 1, digest, reference: none })

  var id = @first_vacant
  if id == no_record {
    if @records.size == no_record { panic("a full store has fewer records than this") }
    id = RecordId(@records.size)
    @records.push(vacant_record(no_record))
  }

  :vacant(next) = @records.at(id).kind else panic("the vacant list has only vacant records")
  @first_vacant = next
  @records.at(id) = Record { ..vacant_record(no_record), users: 1, digest, kind: :whole(Whole {}) }
  id
}

pub fn Table.remove(edit self, id: RecordId) {
  proved require @is_whole(id) and not @has_dependent(id)
  claim @has_changed(old self, id, none)

  @records.at(id) = vacant_record(@first_vacant)
  @first_vacant = id
}

// Makes a record one of a reference's dependents.
pub fn Table.attach(edit self, id: RecordId, reference: RecordId) {
  proved require @is_whole(id)
    and not @has_dependent(id)
    and @is_whole(reference)
    and reference != id
  claim (old self).row(id) is some(row) and @has_changed(old self, id, Row { ..row, reference })

  proof family_of(@records, @families, id)
  proof family_of(@records, @families, reference)
  edit whole = whole_in(edit @records, reference)
  next = replace(edit whole.first_dependent, id)
  whole.dependent_count += 1
  whole.count_change()
  @records.at(id).kind = :patched(Dependent { reference, next })
  if next != no_record { dependent_in(edit @records, next).previous = id }
  @families = proof_only(@families.with_entry(reference, [id] + family(@families, reference)))
  proof attached(old @records, old @families, @records, @families, id, reference)
}

// Makes a record whole, if it's a dependent.
pub fn Table.detach(edit self, id: RecordId) {
  proved require @row(id) is not none
  claim (old self).row(id) is some(row)
    and @has_changed(old self, id, Row { ..row, reference: none })

  :patched(Dependent { reference, previous, next }) = @records.at(id).kind else return
  proof family_of(@records, @families, reference)
  spec at = family(@families, reference).find(id) else 0
  prove member(family(@families, reference), at) == id
  prove previous == member(family(@families, reference), at - 1)
    and next == member(family(@families, reference), at + 1)
  if next != no_record { dependent_in(edit @records, next).previous = previous }
  if previous != no_record { dependent_in(edit @records, previous).next = next }
  edit whole = whole_in(edit @records, reference)
  if previous == no_record { whole.first_dependent = next }
  whole.dependent_count -= 1
  whole.count_change()
  @records.at(id).kind = :whole(Whole {})
  @families = proof_only(@families.with_entry(reference, family(@families, reference).without(at)))
  proof detached(old @records, old @families, @records, @families, reference, at)
}

fn Whole.count_change(edit self) {
  if @changes_until_review > 0 { @changes_until_review -= 1 }
}

fn whole_in(records: ExactList<Record>, id: RecordId) -> edit Whole {
  :whole(whole) = edit records.at(id).kind else panic("a reference is always a whole page")
  whole
}

fn dependent_in(records: ExactList<Record>, id: RecordId) -> edit Dependent {
  :patched(dependent) = edit records.at(id).kind else panic("a dependent is always a patch")
  dependent
}
