// Shows that each record's row and block agree with its entry.
part of records

// Whether a block has a form of this size, and then any samples.
spec fn is_content(content: List<u8>, size: Int, basis: Basis) -> Bool {
  :whole(samples) = basis else return content.size == size
  0 <= size and content.size == size + samples_bytes and every number in 0..sample_count {
    samples[number].bits == content.load_le32(size + 4 * number)
  }
}

spec fn is_stored(table: Table, arena: Arena, entries: Entries, id: RecordId) -> Bool {
  entry = entries.get(id) else return table.row(id) is none and not arena.blocks.has(id)
  arena.blocks.get(id) is some(block)
    and table.row(id)
      == Row { block, users: entry.users, digest: entry.digest, reference: entry.basis.reference() }
    and arena.contents.get(id) is some(content)
    and is_content(content, entry.size, entry.basis)
    and gives(content[..entry.size], entry.basis, entry.page, entries)
}

spec fn are_stored(table: Table, arena: Arena, entries: Entries) -> Bool {
  opaque
  every id: RecordId { is_stored(table, arena, entries, id) }
}

proof fn stored_one(records: Records, id: RecordId) {
  claim is_stored(records.table, records.arena, records.entries, id)
}

proof fn all_stored(records: Records) {
  claim every id: RecordId {
    records.table.row(id)?.block == records.arena.blocks.get(id)
      and records.entries.has(id) == records.arena.blocks.has(id)
      and records.table.reference_of(id)
        == if records.entries.get(id) is some(entry) { entry.basis.reference() } else { none }
  }
}

proof fn same_dependents(records: Records, id: RecordId) {
  claim records.table.has_dependent(id) == has_dependent(records.entries, id)
  claim records.table.is_whole(id) == (is_whole(records.entries, id))
  claim every other: RecordId {
    records.table.reference_of(other)
      == if records.entries.get(other) is some(entry) { entry.basis.reference() } else { none }
  }

  all_stored(records)
}

// What other modules need to know of every entry.
pub proof fn are_well_formed(records: Records) {
  claim every id, entry in records.entries {
    entry.page.size == page_size
      and (entry.basis is not :patched(_)
        or (entry.basis is :patched(reference) and is_whole(records.entries, reference)))
  } by {
    stored_one(records, id)
  }
}

pub proof fn have_own_sizes(records: Records) {
  claim every id, entry in records.entries {
    entry.basis is :patched(_)
      or entry.size == page_size
      or lz.compressed_size(entry.page) == entry.size
  } by {
    stored_one(records, id)
  }
}

spec fn with_block(row: Row?, block: arena.Block?) -> Row? { Row { ..try row, block: try block } }

// Whether the other records are as they were, except that they may have followed their blocks.
spec fn others_are_kept(
  table_before: Table,
  arena_before: Arena,
  table: Table,
  arena: Arena,
  id: RecordId,
) -> Bool {
  every other: RecordId {
    other == id
      or (table.row(other) == with_block(table_before.row(other), arena.blocks.get(other))
        and arena.contents.get(other) == arena_before.contents.get(other))
  }
}

proof fn changed_one(before: Records, table: Table, arena: Arena, entries: Entries, id: RecordId) {
  require others_are_kept(before.table, before.arena, table, arena, id),
    is_stored(table, arena, entries, id)
  require every other: RecordId {
    other == id or entries.get(other) == before.entries.get(other)
  }

  require not has_dependent(before.entries, id)
    or (entries.get(id)?.page == before.entries.get(id)?.page
      and entries.get(id)?.basis == before.entries.get(id)?.basis)
  claim are_stored(table, arena, entries)
}
