// Shows which records are still needed after each kind of change.
part of pool

spec fn has_sample(entries: Entries, id: RecordId, sample: Fingerprint) -> Bool {
  sample != no_sample and entries.get(id)?.basis is some(:whole(samples)) and samples.has(sample)
}

// Whether a record can lose a user with no effect on any other.
spec fn Pool.leaves_quietly(self, id: RecordId) -> Bool {
  entry = @records.entries.get(id) else return false
  if entry.users > 1 { return true }
  if entry.basis is :patched(reference) {
    @users(reference) > 0
  } else {
    not has_dependent(@records.entries, id)
  }
}

proof fn same_references(before: Entries, entries: Entries) {
  require every id, entry in before { entries.get(id)?.basis == entry.basis }
  claim every id: RecordId { not has_dependent(before, id) or has_dependent(entries, id) }
}

proof fn one_fewer(before: Entries, gone: RecordId) {
  require before.has(gone)
  claim every id: RecordId {
    before[gone].basis.reference() == id
      or not has_dependent(before, id)
      or has_dependent(before.without(gone), id)
  }
}

proof fn promoted(before: Entries, entries: Entries, hidden: RecordId) {
  require every id, entry in before {
    entry.basis.reference() == hidden or entries.get(id) == entry
  }

  claim every id: RecordId {
    id == hidden or not has_dependent(before, id) or has_dependent(entries, id)
  }
}
