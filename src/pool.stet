// The distinct pages, each with a count of its users. It finds twins for new pages, regroups near
// twins that have large patches, and decides what becomes of a reference that has lost its last
// user.
part proofs/pool

import ./fingerprints { Fingerprint, Hasher, Samples, no_sample, sample_count }
import ./forms { Choice, Twin }
import ./index { Index }
import ./nearness { are_near }
import ./pages { Buffer, empty_buffer, empty_canvas, page_on, page_size }
import ./patch
import ./promotion { Promotion }
import ./records {
  Basis, Entries, Entry, Records, are_well_formed, gives, has_dependent, is_patch, is_whole,
}
import ./regrouping
import ./strays { Strays, largest_small_patch }
import ./table { RecordId }

// A write finds a twin by each sample, and its caller may name one more.
const most_twins = sample_count + 1

pub type Pool {
  hasher: Hasher,
  // Has every record, and no two of those hold the same page.
  by_digest: Index<Fingerprint, RecordId>,
  // Has the latest whole record that was added with each sample. One that strays were regrouped on
  // has the fallback of any sample that was taken.
  by_sample: Index<Fingerprint, RecordId>,
  strays: Strays,
  pub readonly records: Records,
}
  claim every digest: Fingerprint, id: RecordId {
    if @by_digest.has(digest, id) { @records.entries.get(id)?.digest == digest }
  }
  claim @by_sample.is_map() and every sample: Fingerprint, id: RecordId {
    if @by_sample.has(sample, id) { has_sample(@records.entries, id, sample) }
  }

pub spec fn Pool.users(self, id: RecordId) -> Int { @records.entries.get(id)?.users else 0 }

pub spec fn Pool.page(self, id: RecordId) -> List<u8>? { @records.entries.get(id)?.page }

// Whether each record has a user or a dependent, unless it's the one that's excepted.
pub spec fn Pool.are_needed(self, excepted: RecordId?) -> Bool {
  every id, entry in @records.entries {
    excepted == id or entry.users > 0 or has_dependent(@records.entries, id)
  }
}

// Whether the records have the users that they had, less one for `outgoing` and plus one for
// `incoming`, and each that has kept a user has kept its page.
pub spec fn Pool.keeps_pages(self, before: Pool, outgoing: RecordId?, incoming: RecordId?) -> Bool {
  every id: RecordId {
    spec kept = before.users(id) - Int(outgoing == id)
    @users(id) == kept + Int(incoming == id) and (kept == 0 or @page(id) == before.page(id))
  }
}

// The hashes that a page is looked up by.
pub data Keys { digest: Fingerprint, samples: Samples }

// The record that has a page. It's a new one if a form was chosen, and otherwise it's shared.
pub data Outcome { id: RecordId, choice: Choice? }

pub fn Pool.new(seed: u64) -> Pool {
  claim result.records.entries.is_empty()

  Pool {
    hasher: Hasher.new(seed),
    by_digest: Index.new(seed, no_sample, 0),
    by_sample: Index.new(seed, no_sample, 0),
    strays: Strays.new(seed),
    records: Records.new(),
  }
}

pub spec fn Pool.held_bytes(self) -> Int {
  @records.held_bytes()
    + (@by_digest.capacity() + @by_sample.capacity()) * fingerprints.slot_bytes
    + @strays.table_bytes()
}

// The memory that it holds apart from the pages and the unused room.
pub fn Pool.table_bytes(self) -> Int {
  @records.table_bytes()
    + (@by_digest.capacity() + @by_sample.capacity()) * fingerprints.slot_bytes
    + @strays.table_bytes()
}

// Hashes a page, and starts each lookup that `put` will make.
pub inline fn Pool.keys_of(self, page: [u8]) -> Keys {
  samples = @hasher.samples(page)
  for sample in samples { @by_sample.prefetch(sample) }
  digest = @hasher.digest(page)
  @by_digest.prefetch(digest)
  Keys { digest, samples }
}

// Adds a user of a page, in place of one of `previous`. `named` is a record that's likely its twin.
pub fn Pool.put(
  edit self,
  page: [u8],
  keys: Keys,
  previous: RecordId?,
  named: RecordId?,
) -> Outcome {
  proved require page.size == page_size and @are_needed(none)
  proved require if previous is some(id) { @users(id) > 0 }
  claim @page(result.id) == page
    and @keeps_pages(old self, previous, result.id)
    and @are_needed(none)

  // Unless the pool had the page already, the result has the form that's stored.
  claim if result.choice is some(choice) {
    @records.entries.get(result.id) is some(entry)
      and entry.size == choice.size
      and entry.basis == choice.basis(keys.samples)
      and (choice.encoding is :patched(_)
        or (choice.size == page_size) == (choice.encoding is :plain))
  } else {
    (old self).page(result.id) == page
  }

  // That's the form that was chosen for it, unless a large patch has given way to a smaller one.
  claim Pool.choose_form.calls.size == Int(result.choice is not none)
  claim every Pool.choose_form(page: tried) returned choice {
    tried == page
      and result.choice is some(stored)
      and (stored == choice or (choice.encoding is :patched(_) and stored.size < choice.size))
  }

  // A named record is offered as a twin. If it's the old page's, that's the whole record that it
  // needed, or the heir that took that one's place.
  claim every Pool.choose_form(likely: offered) returned _ {
    if named is some(id) and previous == id {
      Pool.release.calls.size == 1
        and every Pool.release returned heir {
          offered == (heir else base_of(old @records.entries, id))
        }
    } else {
      offered == named
    }
  }

  // Whatever is regrouped, the pool grows by no more than a record in the chosen form.
  claim every Pool.choose_form returned choice {
    @records.room() - (old self).records.room()
      <= table.record_bytes + records.room_of(choice.size, choice.basis(keys.samples))
  }

  for sample in keys.samples {
    if @by_sample.get(sample) is some(twin) { @records.prefetch_record(twin) }
  }

  if @by_digest.find(keys.digest, id => @records.holds(id, page)) is some(same) {
    // The user is added first, since this may be the record that the address already has.
    @add_user(same)
    if previous is some(id) { @release(id) }
    return Outcome { id: same, choice: none }
  }

  // A named old page may be about to go, so its reference is looked up while it's still there.
  var likely = if named is some(id) and previous == id { some(@records.base(id)) } else { named }

  // Twins are chosen as if the old page had already gone, so that nothing stays hidden just for its
  // own rewrite. Unless that could lead to a review, it really goes afterward, once it's loaded.
  var outgoing = previous, bytes = empty_buffer()
  if outgoing is some(id) and @could_leave_hidden(id) {
    heir = @release(id)
    if named == id { likely = heir else likely }
    outgoing = none
  }

  if outgoing is some(id) { @prefetch_for_discard(id) }
  choice = @choose_form(page, keys.samples, likely, outgoing, edit bytes)
  if outgoing is some(id) { @release(id) }
  id = @add(proof_only(page), bytes[..choice.size], keys.digest, choice.basis(keys.samples))
  if choice.encoding is not :patched(_) or choice.size <= largest_small_patch {
    return Outcome { id, choice }
  }

  @find_nearer_reference(id, page)
  Outcome {
    id,
    choice: Choice { encoding: :patched(@reference_of(id)), size: @records.size_of(id) },
  }
}

fn Pool.reference_of(self, id: RecordId) -> RecordId {
  claim @records.entries.get(id)?.basis == :patched(result) and is_whole(@records.entries, result)

  @records.reference(id) else panic("a stray is a patch")
}

// Tries to give a new stray a smaller patch, on a reference that its near twins have been regrouped
// on, or else by regrouping with them.
fn Pool.find_nearer_reference(edit self, id: RecordId, page: [u8]) {
  proved require @has_patch(id, page) and @are_needed(none)
  claim @is_no_worse(old self, id)

  // The reference that it moves to may itself be distant, and have had a family leave it.
  while @records.size_of(id) > largest_small_patch {
    // Each move can be the last, so the pool is never left worse off in between.
    invariant @is_no_worse(old self, id)

    reference = @reference_of(id)
    @strays.prefetch_record(id)
    contrasts = @contrasts(page, reference)
    if @join_a_family(id, page, contrasts) { continue }
    @strays.add(id, contrasts)
    @regroup(id, page, contrasts)
    return
  }
}

fn Pool.contrasts(self, page: [u8], reference: RecordId) -> Samples {
  proved require @records.entries.has(reference)

  var canvas = empty_canvas()
  @records.read(reference, edit canvas)
  contrasts = @hasher.contrasts(page, page_on(canvas))
  @strays.prefetch(contrasts)
  contrasts
}

// Patches a stray on the nearest reference that has one of its contrasts, if that makes it smaller.
fn Pool.join_a_family(edit self, id: RecordId, page: [u8], contrasts: Samples) -> Bool {
  proved require @has_patch(id, page) and @are_needed(none)
  claim @is_no_worse(old self, id)

  size = @records.size_of(id)
  references = contrasts.map(contrast => @strays.reference_with(contrast))
  for number, found in references {
    invariant @is_no_worse(old self, id)

    (reference, left) = (found else continue, @reference_of(id))
    if reference == left or references[..number].has(found) { continue }
    if not @records.is_whole(reference) { continue }
    var canvas = empty_canvas(), bytes = empty_buffer()
    @records.read(reference, edit canvas)
    smaller =
      patch.encode(page_on(canvas), page, edit bytes, @records.size_of(id) - 1) else continue
    spec before = @records.entries
    @records.reform(id, bytes[..smaller], :patched(reference))
    proof others_still_needed(before, @records.entries, left)
    @settle(left)
  }

  @records.size_of(id) < size
}

// Makes one of a new stray's near twins a reference for the rest, if that takes no more room.
fn Pool.regroup(edit self, id: RecordId, page: [u8], contrasts: Samples) {
  proved require @has_patch(id, page) and @are_needed(none)
  claim @is_no_worse(old self, id)

  distant = @reference_of(id)
  due = @strays.due_among(contrasts)
  var strays = @strays.gathered(due)
  for stray in strays { @records.prefetch_record(stray) }
  strays.retain(stray => @can_leave(stray, distant))
  if not regrouping.are_enough(@records, distant, strays) { return }

  // The new reference takes no sample from the distant one, whose own twins have to find it.
  found = regrouping.that_pays(
    @records,
    @hasher,
    distant,
    strays,
    id,
    page,
    sample => @by_sample.get(sample) is not none,
  )
  if found is some(promotion) {
    heir = promotion.moves[0].id
    @promote(promotion, heir)
    proof others_still_needed(old @records.entries, @records.entries, distant)

    // The new page has left the distant reference, so settling that can't move it again.
    prove @records.entries.get(id)?.basis == :patched(heir) and heir != distant
    @settle(distant)
  }

  @strays.mark_tried(due)
}

// Whether a record is a patch that can be regrouped with those on `distant`. A family's strays are
// often on several references, since a sample leads to the latest. They're left on any other that's
// hidden, so that only one reference has to be settled.
fn Pool.can_leave(self, id: RecordId, distant: RecordId) -> Bool {
  claim if result { may_leave(@records.entries, id, distant) }

  @records.reference(id) is some(reference)
    and (reference == distant or @records.users(reference) > 0)
}

// Moves some patches, and lets later pages find them where they've gone. The heir is given the
// contrasts that led to `predecessor`.
fn Pool.promote(edit self, promotion: Promotion, predecessor: RecordId) {
  spec before = old @records.entries
  proved require promotion.suits(@records.entries)
  claim promotion.has_made(promotion.moves.size, before, @records.entries)
  claim @records.room() == (old self).records.room() - promotion.saving(before)

  for move in promotion.moves { @strays.prefetch_record(move.id) }
  promotion.apply(edit @records)
  heir = promotion.moves[0].id
  @strays.hand_over(predecessor, heir)
  for move in promotion.moves {
    if move.id != heir { @strays.remove(move.id) }
    if @records.reference(move.id) is none {
      @offer_as_reference(move.id)
    } else if @records.size_of(move.id) > largest_small_patch {
      var canvas = empty_canvas()
      @records.read(move.id, edit canvas)
      @strays.add(move.id, @contrasts(page_on(canvas), heir))
    }
  }
}

// Leaves the smallest form of a page that no record holds at the start of `out`. `likely` is a
// record to try as a twin, if it's still there and is near. `outgoing` is one that's about to lose
// a user.
fn Pool.choose_form(
  self,
  page: [u8],
  samples: Samples,
  likely: RecordId?,
  outgoing: RecordId?,
  edit out: Buffer,
) -> Choice {
  proved require if outgoing is some(id) { @records.entries.has(id) }
  claim gives(out[..result.size], result.basis(samples), page, @records.entries)
  claim if result.encoding is :patched(twin) {
    outgoing != twin or @users(twin) != 1
  } else {
    (result.size == page_size) == (result.encoding is :plain)
  }

  // The likely twin is tried, or its reference if it's a patch, if that's near and isn't about to
  // go.
  claim if likely is some(id) and @records.entries.has(id) {
    spec base = base_of(@records.entries, id)
    (outgoing == base and @users(base) == 1)
      or not are_near(@records.entries[base].page, page)
      or patch.encode(reference: @records.entries[base].page) called
  }

  // A page that isn't near is only tried if a sample finds it.
  claim before patch.encode(reference: tried) {
    are_near(tried, page)
      or any sample in samples { @twin_with(sample) is some(id) and @page(id) == tried }
  }

  claim forms.smallest.calls.size == 1
  claim every forms.smallest(page: tried) returned choice { tried == page and result == choice }

  // A record that's about to go can't be a twin.
  leaving = if outgoing is some(id) and @records.users(id) == 1 { id } else { none }

  // A patch can't be a reference, so its own reference stands in for it.
  named = if likely is some(id) and @records.has(id) { @records.base(id) } else { none }
  var twins = [Twin { id: 0, source: :plain([]) }; most_twins], count = 0
  for number in 0..most_twins {
    invariant every at in 0..count {
      twins[at].source.is_right()
        and twins[at].id != leaving
        and @records.entries.get(twins[at].id) is some(entry)
        and entry.basis is :whole(_)
        and entry.page == twins[at].source.page()
    }

    // The named twin comes last, so that it only wins with a smaller patch.
    is_named = number == sample_count
    found = if is_named { named } else { @twin_with(samples[number]) }
    twin = found else continue
    if twin == leaving or twins[..count].any(other => other.id == twin) { continue }
    @records.prefetch_bytes(twin)
    twins[count] = Twin { id: twin, source: @records.source(twin), is_named }
    count += 1
  }

  forms.smallest(page, twins[..count], edit out)
}

inline fn Pool.twin_with(self, sample: Fingerprint) -> RecordId? {
  @by_sample.get(sample) else @by_sample.get(sample.fallback())
}

// Called when another address starts to use a record.
pub fn Pool.add_user(edit self, id: RecordId) {
  proved require @records.entries.has(id) and @are_needed(none)
  claim @keeps_pages(old self, none, id) and @page(id) == (old self).page(id) and @are_needed(none)

  @records.set_users(id, @records.users(id) + 1)
}

fn Pool.add(
  edit self,
  page: ProofOnly<List<u8>>,
  bytes: [u8],
  digest: Fingerprint,
  basis: Basis,
) -> RecordId {
  proved require gives(bytes, basis, page, @records.entries) and @are_needed(none)
  claim @keeps_pages(old self, none, result) and @are_needed(none)
  claim @records.entries.get(result) == Entry { page, basis, size: bytes.size, users: 1, digest }
  claim @records.room()
    == (old self).records.room() + table.record_bytes + records.room_of(bytes.size, basis)

  id = @records.add(page, bytes, digest, basis)
  @by_digest.add(digest, id)
  @offer_as_reference(id)
  proof same_references(old @records.entries, @records.entries)
  id
}

// Lets later pages find a record by its samples, unless it's a patch.
fn Pool.offer_as_reference(edit self, id: RecordId) {
  proved require @records.entries.has(id)

  for sample in @records.samples(id) {
    invariant @by_sample.is_map() and every key: Fingerprint, found: RecordId {
      if @by_sample.has(key, found) { has_sample(@records.entries, found, key) }
    }

    if sample != no_sample { @by_sample.put(sample, id) }
  }
}

// Whether taking a user from a record would hide a reference, or cost a hidden one a dependent.
fn Pool.could_leave_hidden(self, id: RecordId) -> Bool {
  proved require @users(id) > 0
  claim result == not @leaves_quietly(id)

  if @records.users(id) > 1 { return false }
  if @records.reference(id) is some(reference) { return @records.users(reference) == 0 }
  @records.dependent_count(id) > 0
}

// Called when an address stops using a record. It returns the heir, if one takes the place of that
// record or of its reference.
pub fn Pool.release(edit self, id: RecordId) -> ignorable RecordId? {
  proved require @users(id) > 0 and @are_needed(none)
  spec base = base_of(old @records.entries, id)
  claim is_succession(old @records.entries, @records.entries, base, result)
  claim @keeps_pages(old self, id, none) and @are_needed(none)
  claim @records.room() <= (old self).records.room()
  claim if (old self).leaves_quietly(id) {
    every other, entry in old @records.entries {
      (other == id and entry.users == 1)
        or (@records.entries.get(other) is some(now)
          and now.page == entry.page
          and now.basis == entry.basis)
    }
  }

  @records.set_users(id, @records.users(id) - 1)
  proof same_references(old @records.entries, @records.entries)
  proof are_well_formed(@records)
  if @records.users(id) > 0 { return none }
  reference = @records.reference(id) else return @settle(id)
  @settle(id)
  @settle(reference)
}

// Decides what becomes of a record that may have lost its last user, or a dependent. It returns the
// heir, if one takes its place.
fn Pool.settle(edit self, id: RecordId) -> ignorable RecordId? {
  proved require @records.entries.has(id) and @are_needed(id)
  spec before = old @records.entries
  claim @keeps_pages(old self, none, none) and @are_needed(before[id].basis.reference())
  claim @records.room() <= (old self).records.room()
  claim is_succession(before, @records.entries, id, result)
  claim if is_whole(before, id) { only_family_changed(before, @records.entries, id) }
  claim if before[id].users > 0 {
    identical(@records.entries, before)
  } else {
    has_dependent(before, id) or identical(@records.entries, before.without(id))
  }

  proof are_well_formed(@records)
  if @records.users(id) > 0 { return none }
  if @records.dependent_count(id) == 0 {
    @discard(id)
    proof one_fewer(before, id)
    return none
  }

  if @records.is_due_for_review(id) { @review(id) } else { none }
}

// Replaces a hidden reference with one of its dependents, if that takes no more room, and returns
// that heir.
fn Pool.review(edit self, hidden: RecordId) -> RecordId? {
  proved require is_whole(@records.entries, hidden) and @users(hidden) == 0 and @are_needed(none)
  claim @records.room() <= (old self).records.room()
  claim @keeps_pages(old self, none, none) and @are_needed(none)
  claim only_family_changed(old @records.entries, @records.entries, hidden)
  claim is_succession(old @records.entries, @records.entries, hidden, result)

  @prefetch_for_discard(hidden)
  promotion = Promotion.that_pays(@records, @hasher, hidden) else {
    @records.mark_reviewed(hidden)
    return none
  }

  proof are_well_formed(@records)
  @promote(promotion, hidden)
  spec moved = @records.entries
  proof others_still_needed(old @records.entries, moved, hidden)
  proof promotion.leaves_none(old @records.entries, moved, hidden)

  // The heir's family has just been reviewed, and mustn't all move again as soon as the heir goes.
  for move in promotion.moves {
    if @records.reference(move.id) is none { @records.mark_reviewed(move.id) }
  }

  @discard(hidden)
  proof one_fewer(moved, hidden)
  promotion.moves[0].id
}

// Starts to load what `discard` will touch.
pub inline fn Pool.prefetch_for_discard(self, id: RecordId) {
  @by_digest.prefetch(@records.digest(id))
  @strays.prefetch_record(id)
  @records.prefetch_for_removal(id)
}

fn Pool.discard(edit self, id: RecordId) {
  proved require @records.entries.has(id) and not has_dependent(@records.entries, id)
  claim identical(@records.entries, (old @records.entries).without(id))
  claim @records.room()
    == (old self).records.room() - table.record_bytes - (old @records.entries)[id].room()

  digest = @records.digest(id)
  samples = @records.samples(id)
  for sample in samples {
    if sample != no_sample { @by_sample.prefetch(sample) }
  }

  // Most records are small patches, which are never strays.
  may_be_listed = @records.reference(id) is none or @records.size_of(id) > largest_small_patch
  if may_be_listed { @strays.prefetch_lists(id) }
  @records.remove(id)
  @by_digest.remove(digest, found => found == id)
  for number, sample in samples {
    invariant every key: Fingerprint, found: RecordId {
      if @by_sample.has(key, found) {
        (old @by_sample).has(key, found)
          and (found != id or every done in 0..number { samples[done] != key })
      }
    }

    if sample != no_sample { @by_sample.remove(sample, found => found == id) }
  }

  if may_be_listed { @strays.remove(id) }
}
