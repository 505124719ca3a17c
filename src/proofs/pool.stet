// Shows which records are still needed after each kind of change.
part of pool

spec fn has_sample(entries: Entries, id: RecordId, sample: Fingerprint) -> Bool {
  sample != no_sample and entries.get(id)?.basis is some(:whole(samples)) and samples.has(sample)
}

// Whether a record can lose a user with no effect on any other.
spec fn Pool.leaves_quietly(self, id: RecordId) -> Bool {
  entry = @records.entries.get(id) else return false
  if entry.users > 1 { return true }
  if entry.basis is :patched(reference) {
    @users(reference) > 0
  } else {
    not has_dependent(@records.entries, id)
  }
}

// Whether the pages are as they were, in no more room, and one of them is the same patch or a
// smaller.
spec fn Pool.is_no_worse(self, before: Pool, id: RecordId) -> Bool {
  @keeps_pages(before, none, none)
    and @are_needed(none)
    and @records.room() <= before.records.room()
    and before.records.entries.get(id) is some(was)
    and @records.entries.get(id) is some(now)
    and now.basis is :patched(_)
    and (now == was or now.size < was.size)
}

// Whether a record is a patch that an address has, and the page that it stands for.
spec fn Pool.has_patch(self, id: RecordId, page: [u8]) -> Bool {
  is_patch(@records.entries, id) and @users(id) > 0 and @page(id) == page and page.size == page_size
}

// Whether a twin has the page of a whole record that's staying.
spec fn Pool.is_usable(self, twin: Twin, leaving: RecordId?) -> Bool {
  twin.source.is_right()
    and twin.id != leaving
    and @records.entries.get(twin.id) is some(entry)
    and entry.basis is :whole(_)
    and entry.page == twin.source.page()
}

// Whether only a record and its dependents have changed.
spec fn only_family_changed(before: Entries, entries: Entries, id: RecordId) -> Bool {
  every other: RecordId {
    other == id
      or before.get(other)?.basis == :patched(id)
      or entries.get(other) == before.get(other)
  }
}

// The whole record that a read of this one starts from.
spec fn base_of(entries: Entries, id: RecordId) -> RecordId {
  if entries.get(id)?.basis is some(:patched(reference)) { reference } else { id }
}

// Whether a record is still there and is its own successor, or else has given way to a dependent
// that's now whole. It only has no successor if none of its dependents is left either.
spec fn is_succession(
  before: Entries,
  entries: Entries,
  id: RecordId,
  successor: RecordId?,
) -> Bool {
  if entries.has(id) { return successor == id }
  if successor is some(heir) {
    before.get(heir)?.basis == :patched(id) and is_whole(entries, heir)
  } else {
    every other, _ in entries { before.get(other)?.basis != :patched(id) }
  }
}

proof fn same_references(before: Entries, entries: Entries) {
  require every id, entry in before { entries.get(id)?.basis == entry.basis }
  claim every id: RecordId { not has_dependent(before, id) or has_dependent(entries, id) }
}

proof fn one_fewer(before: Entries, gone: RecordId) {
  require before.has(gone)
  claim every id: RecordId {
    before[gone].basis.reference() == id
      or not has_dependent(before, id)
      or has_dependent(before.without(gone), id)
  }
}

// Whether a patch could leave its reference, and leave no record but `left` unneeded.
spec fn may_leave(entries: Entries, id: RecordId, left: RecordId) -> Bool {
  entries.get(id)?.basis is some(:patched(reference))
    and (reference == left or (entries.get(reference)?.users else 0) > 0)
}

proof fn others_still_needed(before: Entries, entries: Entries, left: RecordId) {
  require every id, entry in before { entry.users > 0 or has_dependent(before, id) }
  require every id: RecordId {
    entries.get(id) == before.get(id)
      or (may_leave(before, id, left) and entries.get(id)?.users == before.get(id)?.users)
  }

  claim every id, entry in entries { id == left or entry.users > 0 or has_dependent(entries, id) }
}
