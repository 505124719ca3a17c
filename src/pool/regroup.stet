// Gives a new stray, which is a page with a large patch, a nearer reference among its own twins.
part of pool

fn is_stray(choice: Choice) -> Bool {
  choice.encoding is :patched(_) and choice.size > largest_small_patch
}

fn Pool.reference_of(self, id: RecordId) -> RecordId {
  claim @records.entries.get(id)?.basis == :patched(result) and is_whole(@records.entries, result)

  @records.reference(id) else panic("a stray is a patch")
}

// Tries to give a new stray a smaller patch, on a reference that its near twins have been regrouped
// on, or else by regrouping with them. It returns the form that the page ends up in.
fn Pool.find_nearer_reference(edit self, id: RecordId, page: [u8]) -> Choice {
  proved require @has_patch(id, page) and @are_needed(none)
  claim @is_no_worse(old self, id)
  claim @records.entries.get(id) is some(entry)
    and entry.basis is :patched(reference)
    and result == Choice { encoding: :patched(reference), size: result.size }
    and result.size == entry.size

  // The reference that it moves to may itself be distant, and have had a family leave it.
  while @records.size_of(id) > largest_small_patch {
    // Each move can be the last, so the pool is never left worse off in between.
    invariant @is_no_worse(old self, id)

    reference = @reference_of(id)
    @strays.prefetch_record(id)
    contrasts = @contrasts(page, reference)
    if @join_a_family(id, page, contrasts) { continue }
    @strays.add(id, contrasts)
    @regroup(id, page, contrasts)
    break
  }

  Choice { encoding: :patched(@reference_of(id)), size: @records.size_of(id) }
}

// Patches a stray on the nearest reference that has one of its contrasts, if that makes it smaller.
fn Pool.join_a_family(edit self, id: RecordId, page: [u8], contrasts: Samples) -> Bool {
  proved require @has_patch(id, page) and @are_needed(none)
  claim @is_no_worse(old self, id)

  size = @records.size_of(id)
  references = contrasts.map(contrast => @strays.reference_with(contrast))
  for number, found in references {
    invariant @is_no_worse(old self, id)

    (reference, left) = (found else continue, @reference_of(id))
    if reference == left or references[..number].has(found) { continue }
    if not @records.is_whole(reference) { continue }
    var canvas = empty_canvas(), bytes = empty_buffer()
    @records.read(reference, edit canvas)
    smaller =
      patch.encode(page_on(canvas), page, edit bytes, @records.size_of(id) - 1) else continue
    spec before = @records.entries
    @records.reform(id, bytes[..smaller], :patched(reference))
    proof others_still_needed(before, @records.entries, left)
    @settle(left)
  }

  @records.size_of(id) < size
}

// Makes one of a new stray's near twins a reference for the rest, if that takes no more room.
fn Pool.regroup(edit self, id: RecordId, page: [u8], contrasts: Samples) {
  proved require @has_patch(id, page) and @are_needed(none)
  claim @is_no_worse(old self, id)

  distant = @reference_of(id)
  due = @strays.due_among(contrasts)
  var strays = @strays.gathered(due)
  for stray in strays { @records.prefetch_record(stray) }
  strays.retain(stray => @can_leave(stray, distant))
  if not regrouping.are_enough(@records, distant, strays) { return }

  // The new reference takes no sample from the distant one, whose own twins have to find it.
  found = regrouping.that_pays(
    @records,
    @hasher,
    distant,
    strays,
    id,
    page,
    sample => @by_sample.get(sample) is not none,
  )
  if found is some(promotion) {
    heir = promotion.heir()
    @promote(promotion, heir)
    proof others_still_needed(old @records.entries, @records.entries, distant)

    // The new page has left the distant reference, so settling that can't move it again.
    prove @records.entries.get(id)?.basis == :patched(heir) and heir != distant
    @settle(distant)
  }

  @strays.mark_tried(due)
}

// Whether a record is a patch that can be regrouped with those on `distant`. A family's strays are
// often on several references, since a sample leads to the latest. They're left on any other that's
// hidden, so that only one reference has to be settled.
fn Pool.can_leave(self, id: RecordId, distant: RecordId) -> Bool {
  claim if result { may_leave(@records.entries, id, distant) }

  @records.reference(id) is some(reference)
    and (reference == distant or @records.users(reference) > 0)
}
