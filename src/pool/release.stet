// Takes a user from a record, and decides whether one that has none left goes, stays hidden or
// gives way to an heir.
part of pool

// Whether taking a user from a record would hide a reference, or cost a hidden one a dependent.
fn Pool.could_leave_hidden(self, id: RecordId) -> Bool {
  proved require @users(id) > 0
  claim result == not @leaves_quietly(id)

  if @records.users(id) > 1 { return false }
  if @records.reference(id) is some(reference) { return @records.users(reference) == 0 }
  @records.dependent_count(id) > 0
}

// Called when an address stops using a record. It returns the successor of the whole record that it
// needed, which is that one if it's still there, or else any heir that has taken its place.
pub fn Pool.release(edit self, id: RecordId) -> ignorable RecordId? {
  proved require @users(id) > 0 and @are_needed(none)
  spec base = base_of(old @records.entries, id)
  claim is_succession(old @records.entries, @records.entries, base, result)
  claim @keeps_pages(old self, id, none) and @are_needed(none)
  claim @records.room() <= (old self).records.room()
  claim if (old self).leaves_quietly(id) {
    every other, entry in old @records.entries {
      (other == id and entry.users == 1)
        or (@records.entries.get(other) is some(now)
          and now.page == entry.page
          and now.basis == entry.basis)
    }
  }

  @records.set_users(id, @records.users(id) - 1)
  proof same_references(old @records.entries, @records.entries)
  proof are_well_formed(@records)
  if @records.users(id) > 0 { return @records.base(id) }
  reference = @records.reference(id) else return @settle(id)
  @settle(id)
  @settle(reference)
}

// Decides what becomes of a record that may have lost its last user, or a dependent. It returns its
// successor.
fn Pool.settle(edit self, id: RecordId) -> ignorable RecordId? {
  proved require @records.entries.has(id) and @are_needed(id)
  spec before = old @records.entries
  claim @keeps_pages(old self, none, none) and @are_needed(before[id].basis.reference())
  claim @records.room() <= (old self).records.room()
  claim is_succession(before, @records.entries, id, result)
  claim if is_whole(before, id) { only_family_changed(before, @records.entries, id) }
  claim if before[id].users > 0 {
    identical(@records.entries, before)
  } else {
    has_dependent(before, id) or identical(@records.entries, before.without(id))
  }

  proof are_well_formed(@records)
  if @records.users(id) > 0 { return id }
  if @records.dependent_count(id) == 0 {
    @discard(id)
    proof one_fewer(before, id)
    return none
  }

  if @records.is_due_for_review(id) { @review(id) } else { id }
}

// Replaces a hidden reference with one of its dependents, if that takes no more room. It returns
// whichever is left.
fn Pool.review(edit self, hidden: RecordId) -> RecordId {
  proved require is_whole(@records.entries, hidden) and @users(hidden) == 0 and @are_needed(none)
  claim @records.room() <= (old self).records.room()
  claim @keeps_pages(old self, none, none) and @are_needed(none)
  claim only_family_changed(old @records.entries, @records.entries, hidden)
  claim is_succession(old @records.entries, @records.entries, hidden, result)

  @prefetch_for_discard(hidden)
  promotion = Promotion.that_pays(@records, @hasher, hidden) else {
    @records.mark_reviewed(hidden)
    return hidden
  }

  proof are_well_formed(@records)
  @promote(promotion, hidden)
  spec moved = @records.entries
  proof others_still_needed(old @records.entries, moved, hidden)
  proof promotion.leaves_none(old @records.entries, moved, hidden)

  // The heir's family has just been reviewed, and mustn't all move again as soon as the heir goes.
  for move in promotion.moves {
    if @records.reference(move.id) is none { @records.mark_reviewed(move.id) }
  }

  @discard(hidden)
  proof one_fewer(moved, hidden)
  promotion.heir()
}
