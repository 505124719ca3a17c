// Works out whether a new stray and its near twins should leave their distant reference. One of the
// earlier ones would be stored whole, so that the new page only ever gets smaller.
import ./fingerprints { Fingerprint, Hasher }
import ./pages { empty_buffer, empty_canvas, page_on, page_size }
import ./patch
import ./promotion { Promotion }
import ./records { Records, footprint, is_patch, is_whole }
import ./table { RecordId, are_distinct }

// Guesses from their sizes alone whether there are enough strays to pay for a whole page, which
// would be about as large as their reference is.
pub fn are_enough(records: Records, reference: RecordId, strays: [RecordId]) -> Bool {
  strays.sum(id => records.footprint_of(id)) >= records.footprint_of(reference)
}

// Returns a promotion among `strays` that takes no more room than their patches do now, or none if
// it finds no such thing. `newcomer` is the one that has `page`, and is a patch on `reference`.
pub fn that_pays(
  records: Records,
  hasher: Hasher,
  reference: RecordId,
  strays: [RecordId],
  newcomer: RecordId,
  page: [u8],
  is_taken: fn(Fingerprint) -> Bool,
) -> Promotion? {
  require page.size == page_size
  spec entries = records.entries
  proved require is_whole(entries, reference) and is_patch(entries, newcomer)
  proved require every id in strays { is_patch(entries, id) }
  claim if result is some(promotion) {
    promotion.suits(entries)
      and promotion.saving(entries) >= 0
      and promotion.shrinks(entries, newcomer)
      and every move in promotion.moves { move.id == newcomer or strays.has(move.id) }
  }

  for id in strays { records.prefetch_bytes(id) }
  var distant = empty_canvas(), twin = empty_canvas(), bytes = empty_buffer()
  records.read(reference, edit distant)

  // A near twin is one whose patch would be at most half as large on the new page.
  var near = List<RecordId>(), distances = List<Int>(), saving = records.footprint_of(newcomer)
  for id in strays {
    invariant are_distinct(near) and every each in near { each != newcomer and strays.has(each) }

    if id == newcomer or near.has(id) { continue }
    records.read_beside(id, reference, distant, edit twin)
    distance = patch.encode(page, page_on(twin), edit bytes, records.size_of(id) / 2) else continue
    near.push(id)
    distances.push(distance)
    saving += records.footprint_of(id) - footprint(distance, :patched(newcomer))
  }

  if saving < records.footprint_of(reference) { return none }

  // Where twins each differ a little from one page, that page is the nearest to any of them.
  heir = near.remove(try distances.find_min_by(distance => distance))
  near.insert(0, newcomer)
  promotion = try Promotion.within(records, hasher, reference, heir, near, 0, is_taken)

  // A write has to take the smallest form that was tried, so its page only moves if it shrinks.
  if promotion.patches_under(newcomer, records.size_of(newcomer)) { promotion } else { none }
}
