// Shows that the addresses and the records account for each other.
part of twinstore

proof fn have_pages(store: Store) {
  claim every address, id in store.by_address.ids { store.pool.users(id) > 0 } by {
    addresses.are_users(store.by_address, address)
  }

  claim every machine: u32, frame: u64 {
    store.by_address.rosters.has(machine, frame)
      == (store.page_at(Address { machine, frame }) is not none)
  }
}

proof fn all_needed(store: Store) {
  spec ids = store.by_address.ids
  spec entries = store.pool.records.entries
  claim every id: RecordId {
    entries.has(id) == any machine: u32 { charges.needs(machine, id, ids, entries) }
  }

  have_pages(store)
  records.are_well_formed(store.pool.records)
  prove every id, entry in entries {
    entry.users == 0 or any _, had in ids { had == id }
  } by {
    addresses.has_user(store.by_address, id)
  }

  prove every address, had in ids {
    charges.needs(address.machine, had, ids, entries) and every id: RecordId {
      if entries.get(had)?.basis == :patched(id) {
        charges.needs(address.machine, id, ids, entries)
      }
    }
  }
}
