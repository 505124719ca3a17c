// Works out what would happen if some patches left their references for one of themselves, the
// heir. The heir would be stored whole, and each of the others would take its smallest form beside
// that. If all of a hidden reference's dependents leave, it can go.
part proofs/promotion

import ./fingerprints { Fingerprint, Hasher, Samples }
import ./forms { Choice, Twin }
import ./pages {
  Buffer, Canvas, canvas_size, empty_buffer, empty_canvas, page_end, page_on, page_size, page_start,
}
import ./patch
import ./records {
  Basis, Entries, Entry, Records, footprint, has_dependent, is_patch, is_whole, is_whole_form,
  room_of,
}
import ./table { RecordId, are_distinct, record_bytes }

// Moving a compressed reference's family takes time, so it has to promise this much for each patch.
const worthwhile_saving = 64

// Most patches on an heir are no larger than this, so room for them is made along with the heir's.
const usual_patch_size = 32

// A dependent's new form, whose bytes are in a Promotion.
pub type Move { pub readonly id: RecordId, basis: Basis, start: Size, size: Size }

// The moves are in the order that they're made. The heir's is first, because the others can only be
// patched on a whole page. `spare_room` is what the moves may take, less what they will.
pub type Promotion { pub readonly moves: List<Move>, bytes: List<u8>, spare_room: Int }

pub fn Promotion.heir(self) -> RecordId { @moves[0].id }

// Whether it would make a record a patch of fewer than `size` bytes.
pub fn Promotion.patches_under(self, id: RecordId, size: Int) -> Bool {
  @moves.any(move => move.id == id and move.basis is :patched(_) and move.size < size)
}

// Returns a promotion that takes no more room than the reference and its patches do now, or none if
// it finds no such thing.
pub fn Promotion.that_pays(records: Records, hasher: Hasher, hidden: RecordId) -> Promotion? {
  proved require is_whole(records.entries, hidden)
  claim if result is some(promotion) {
    promotion.suits(records.entries)
      and promotion.moves_all(records.entries, hidden)
      and promotion.saving(records.entries) + record_bytes + records.entries[hidden].room() >= 0
  }

  var others = records.dependents(hidden)
  spec all = others
  for id in others { records.prefetch_bytes(id) }

  // The heir is the dependent with the smallest patch, so that the others' patches grow the least.
  nearest = others.find_min_by(id => records.size_of(id)) else panic("it has a dependent")
  heir = others.remove(nearest)
  proof heir_first(all, nearest)
  if not others.is_empty() and not is_promising(records, hidden, heir, others) { return none }

  freed = record_bytes + records.footprint_of(hidden)

  // The heir leaves to other pages the samples that the reference did.
  samples = records.samples(hidden)
  Promotion.within(
    records,
    hasher,
    hidden,
    heir,
    others,
    freed,
    sample => samples.has(sample.fallback()),
  )
}

// Works out new forms for some patches, which are mostly on `reference`, with the heir whole. It
// returns none if those would take over `allowance` more room than the patches do now. `is_taken`
// says which samples have to go on leading to other pages.
pub fn Promotion.within(
  records: Records,
  hasher: Hasher,
  reference: RecordId,
  heir: RecordId,
  others: [RecordId],
  allowance: Int,
  is_taken: fn(Fingerprint) -> Bool,
) -> Promotion? {
  spec entries = records.entries
  spec order = [heir] + others
  proved require is_whole(entries, reference) and are_distinct(order)
  proved require every id in order { is_patch(entries, id) }
  claim if result is some(promotion) {
    promotion.suits(entries)
      and promotion.moves_only(order)
      and promotion.saving(entries) + allowance >= 0
  }

  var room = allowance + records.footprint_of(heir)
  for number, id in others {
    invariant room == allowance + room_now(entries, order[..number + 1])

    room += records.footprint_of(id)
  }

  var promotion = Promotion { moves: [], bytes: [], spare_room: room }
  var reference_page = empty_canvas(), heir_page = empty_canvas(), page = empty_canvas()
  var bytes = empty_buffer()
  records.read(reference, edit reference_page)
  records.read_beside(heir, reference, reference_page, edit heir_page)

  alone = forms.smallest(page_on(heir_page), [], none, edit bytes)
  promotion.bytes.reserve(alone.size + usual_patch_size * others.size)
  promotion.add_move(
    heir,
    alone.basis(samples_of(hasher, heir_page, is_taken)),
    bytes[..alone.size],
  )
  for number, id in others {
    invariant promotion.has_moves(entries, order, number + 1, room)
      and promotion.moves[0].basis is :whole(_)

    prove id == order[number + 1] and is_patch(entries, id)
    if promotion.spare_room < 0 { return none }
    records.read_beside(id, reference, reference_page, edit page)
    choice = forms.smallest(
      page_on(page),
      [Twin { id: heir, source: :plain(page_on(heir_page)) }],
      none,
      edit bytes,
    )
    spec before = promotion
    promotion.add_move(id, choice.basis(samples_of(hasher, page, is_taken)), bytes[..choice.size])
    prove promotion.is_right(entries, number + 1)
    proof one_more_move(before, promotion, entries, order, room)
  }

  if promotion.spare_room >= 0 { promotion } else { none }
}

fn samples_of(hasher: Hasher, canvas: Canvas, is_taken: fn(Fingerprint) -> Bool) -> Samples {
  var samples = hasher.samples(page_on(canvas))
  for edit sample in samples {
    if is_taken(sample) { sample = sample.fallback() }
  }

  samples
}

// Guesses from the patches alone whether a promotion could pay, far more quickly than trying it.
// Each other patch would lose the changes that it shares with the heir's, and gain the rest.
fn is_promising(records: Records, hidden: RecordId, heir: RecordId, others: [RecordId]) -> Bool {
  proved require is_patch(records.entries, heir)
    and every id in others { is_patch(records.entries, id) }

  // Any filler will do that patches seldom hold.
  var changes: Canvas = [0xa7; canvas_size], growth = 0
  records.apply_patch(heir, edit changes)
  heir_size = records.size_of(heir)
  change_count = records.changes_made_on(heir, changes)
  for id in others {
    growth += heir_size * (change_count - 2 * records.changes_made_on(id, changes)) / change_count
  }

  // The heir's changes also spoil repeats, in as much of the page as compression had saved.
  saved = page_size - records.size_of(hidden)
  growth += growth / others.size * saved / page_size
  wanted = if saved > 0 { worthwhile_saving * others.size } else { 0 }
  growth + wanted <= record_bytes + records.footprint_of(heir)
}

fn Promotion.add_move(edit self, id: RecordId, basis: Basis, bytes: [u8]) {
  claim @moves == old @moves + [Move { id, basis, start: old @bytes.size, size: bytes.size }]
  claim @bytes == old @bytes + bytes and @bytes_of(@moves[old @moves.size]) == bytes
  claim @spare_room == old @spare_room - room_of(bytes.size, basis)

  @moves.push(Move { id, basis, start: @bytes.size, size: bytes.size })
  @bytes.extend(bytes)
  @spare_room -= footprint(bytes.size, basis)
}

// Gives each record that moves its new form, starting with the heir.
pub fn Promotion.apply(self, edit records: Records) {
  proved require @suits(records.entries)
  spec before = old records.entries
  claim @has_made(@moves.size, before, records.entries)
  claim records.room() == (old records).room() - @saving(before)

  for number, move in @moves {
    invariant @has_made(number, before, records.entries)
    invariant records.room() == (old records).room() - saved_by(before, @moves[..number])

    prove @is_right(before, number)
    records.reform(move.id, @bytes[move.start..][..move.size], move.basis)
  }
}
