// The distinct pages, each with a count of its users, and the indexes that find them. This file
// keeps the indexes in step as records come, move and go. Its parts decide when they do.
part pool/write, pool/regroup, pool/release, proofs/pool

import ./fingerprints { Fingerprint, Hasher, Samples, no_sample, sample_count }
import ./forms { Choice, Twin }
import ./index { Index }
import ./nearness { are_near }
import ./pages { Buffer, empty_buffer, empty_canvas, page_on, page_size }
import ./patch
import ./promotion { Promotion }
import ./records {
  Basis, Entries, Entry, Records, are_well_formed, gives, has_dependent, is_patch, is_whole,
}
import ./regrouping
import ./strays { Strays, largest_small_patch }
import ./table { RecordId }

pub type Pool {
  hasher: Hasher,
  // Has every record, and no two of those hold the same page.
  by_digest: Index<Fingerprint, RecordId>,
  // Has the latest whole record that was added with each sample. One that strays were regrouped on
  // has the fallback of any sample that was taken.
  by_sample: Index<Fingerprint, RecordId>,
  strays: Strays,
  pub readonly records: Records,
}
  claim every digest: Fingerprint, id: RecordId {
    if @by_digest.has(digest, id) { @records.entries.get(id)?.digest == digest }
  }
  claim @by_sample.is_map() and every sample: Fingerprint, id: RecordId {
    if @by_sample.has(sample, id) { has_sample(@records.entries, id, sample) }
  }

pub spec fn Pool.users(self, id: RecordId) -> Int { @records.entries.get(id)?.users else 0 }

pub spec fn Pool.page(self, id: RecordId) -> List<u8>? { @records.entries.get(id)?.page }

// Whether each record has a user or a dependent, unless it's the one that's excepted.
pub spec fn Pool.are_needed(self, excepted: RecordId?) -> Bool {
  every id, entry in @records.entries {
    excepted == id or entry.users > 0 or has_dependent(@records.entries, id)
  }
}

// Whether the records have the users that they had, less one for `outgoing` and plus one for
// `incoming`, and each that has kept a user has kept its page.
pub spec fn Pool.keeps_pages(self, before: Pool, outgoing: RecordId?, incoming: RecordId?) -> Bool {
  every id: RecordId {
    spec kept = before.users(id) - Int(outgoing == id)
    @users(id) == kept + Int(incoming == id) and (kept == 0 or @page(id) == before.page(id))
  }
}

pub fn Pool.new(seed: u64) -> Pool {
  claim result.records.entries.is_empty()

  Pool {
    hasher: Hasher.new(seed),
    by_digest: Index.new(seed, no_sample, 0),
    by_sample: Index.new(seed, no_sample, 0),
    strays: Strays.new(seed),
    records: Records.new(),
  }
}

pub spec fn Pool.held_bytes(self) -> Int {
  @records.held_bytes()
    + (@by_digest.capacity() + @by_sample.capacity()) * fingerprints.slot_bytes
    + @strays.table_bytes()
}

// The memory that it holds apart from the pages and the unused room.
pub fn Pool.table_bytes(self) -> Int {
  @records.table_bytes()
    + (@by_digest.capacity() + @by_sample.capacity()) * fingerprints.slot_bytes
    + @strays.table_bytes()
}

// Called when another address starts to use a record.
pub fn Pool.add_user(edit self, id: RecordId) {
  proved require @records.entries.has(id) and @are_needed(none)
  claim @keeps_pages(old self, none, id) and @page(id) == (old self).page(id) and @are_needed(none)

  @records.set_users(id, @records.users(id) + 1)
}

fn Pool.add(
  edit self,
  page: ProofOnly<List<u8>>,
  bytes: [u8],
  digest: Fingerprint,
  basis: Basis,
) -> RecordId {
  proved require gives(bytes, basis, page, @records.entries) and @are_needed(none)
  claim @keeps_pages(old self, none, result) and @are_needed(none)
  claim @records.entries.get(result) == Entry { page, basis, size: bytes.size, users: 1, digest }
  claim @records.room()
    == (old self).records.room() + table.record_bytes + records.room_of(bytes.size, basis)

  id = @records.add(page, bytes, digest, basis)
  @by_digest.add(digest, id)
  @offer_as_reference(id)
  proof same_references(old @records.entries, @records.entries)
  id
}

// Lets later pages find a record by its samples, unless it's a patch.
fn Pool.offer_as_reference(edit self, id: RecordId) {
  proved require @records.entries.has(id)

  for sample in @records.samples(id) {
    invariant @by_sample.is_map() and every key: Fingerprint, found: RecordId {
      if @by_sample.has(key, found) { has_sample(@records.entries, found, key) }
    }

    if sample != no_sample { @by_sample.put(sample, id) }
  }
}

// Moves some patches, and lets later pages find them where they've gone. The heir is given the
// contrasts that led to `predecessor`.
fn Pool.promote(edit self, promotion: Promotion, predecessor: RecordId) {
  spec before = old @records.entries
  proved require promotion.suits(@records.entries)
  claim promotion.has_made(promotion.moves.size, before, @records.entries)
  claim @records.room() == (old self).records.room() - promotion.saving(before)

  for move in promotion.moves { @strays.prefetch_record(move.id) }
  promotion.apply(edit @records)
  heir = promotion.heir()
  @strays.hand_over(predecessor, heir)
  for move in promotion.moves {
    if move.id != heir { @strays.remove(move.id) }
    if @records.reference(move.id) is none {
      @offer_as_reference(move.id)
    } else if @records.size_of(move.id) > largest_small_patch {
      var canvas = empty_canvas()
      @records.read(move.id, edit canvas)
      @strays.add(move.id, @contrasts(page_on(canvas), heir))
    }
  }
}

fn Pool.contrasts(self, page: [u8], reference: RecordId) -> Samples {
  proved require @records.entries.has(reference)

  var canvas = empty_canvas()
  @records.read(reference, edit canvas)
  contrasts = @hasher.contrasts(page, page_on(canvas))
  @strays.prefetch(contrasts)
  contrasts
}

// Starts to load what `discard` will touch.
pub inline fn Pool.prefetch_for_discard(self, id: RecordId) {
  @by_digest.prefetch(@records.digest(id))
  @strays.prefetch_record(id)
  @records.prefetch_for_removal(id)
}

fn Pool.discard(edit self, id: RecordId) {
  proved require @records.entries.has(id) and not has_dependent(@records.entries, id)
  claim identical(@records.entries, (old @records.entries).without(id))
  claim @records.room()
    == (old self).records.room() - table.record_bytes - (old @records.entries)[id].room()

  digest = @records.digest(id)
  samples = @records.samples(id)
  for sample in samples {
    if sample != no_sample { @by_sample.prefetch(sample) }
  }

  // Most records are small patches, which are never strays.
  may_be_listed = @records.reference(id) is none or @records.size_of(id) > largest_small_patch
  if may_be_listed { @strays.prefetch_lists(id) }
  @records.remove(id)
  @by_digest.remove(digest, found => found == id)
  for number, sample in samples {
    invariant every key: Fingerprint, found: RecordId {
      if @by_sample.has(key, found) {
        (old @by_sample).has(key, found)
          and (found != id or every done in 0..number { samples[done] != key })
      }
    }

    if sample != no_sample { @by_sample.remove(sample, found => found == id) }
  }

  if may_be_listed { @strays.remove(id) }
}
