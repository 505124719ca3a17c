// Helpers that look inside a store, which only this file can do. The store's tests are in tests/,
// with a file for each rule.
import ./src/arena
import ./tests/helpers { compressed, patched, plain }

// Checks what the records say of each other, and returns the room that they and their cells take.
pub fn audit(store: Store) -> Int {
  var room = 0, stored = 0, users = 0, patches = 0, dependents = 0
  store.pool.records.each((id, record) => {
    room += table.record_bytes + store.pool.records.footprint_of(id)
    stored += store.pool.records.size_of(id)
    users += record.users
    expect record.users > 0 or store.pool.records.dependent_count(id) > 0
    if record.kind is :patched(dependent) {
      patches += 1
      expect store.pool.records.dependents(dependent.reference).has(id)
    } else {
      dependents += store.pool.records.dependent_count(id)
      expect store.pool.records.dependents(id).size == store.pool.records.dependent_count(id)
    }
  })

  expect users == store.size() and patches == dependents and stored == store.memory().stored
  pool.expect_indexed(store.pool)
  counts = store.counts()
  expect counts.shared + counts.patched + counts.compressed + counts.plain == store.size()
  room
}

// How an address's page is stored. That's never `shared`.
pub fn stored_as(store: Store, address: Address) -> Placement? {
  id = (try store.by_address.get(address)).id
  size = store.pool.records.size_of(id)
  if store.pool.records.reference(id) is not none { return patched(size) }
  if size == page_size { plain } else { compressed(size) }
}

pub fn all_records(store: Store) -> List<(RecordId, table.Record)> {
  var all = List<(RecordId, table.Record)>()
  store.pool.records.each((id, record) => all.push((id, record)))
  all
}

// Each plain or compressed page, with its size.
pub fn whole_pages(store: Store) -> List<(List<u8>, Int)> {
  var wholes = List<(List<u8>, Int)>(), canvas = empty_canvas()
  for (id, record) in all_records(store) {
    if record.kind is :patched(_) { continue }
    store.pool.records.read(id, edit canvas)
    wholes.push((page_on(canvas), store.pool.records.size_of(id)))
  }

  wholes
}

// The room that a store has in segments, whether or not it's in use.
pub fn segment_bytes(store: Store) -> Int {
  memory = store.memory()
  var block_bytes = 0
  store.pool.records.each((_, record) => { block_bytes += arena.header_size + record.block.size })
  memory.unused + block_bytes
}

// A page's digest and samples.
pub fn keys_of(store: Store, page: [u8]) -> pool.Keys { store.pool.keys_of(page) }

// The room that a new page would add in its smallest form, if nothing were regrouped.
pub fn room_for_smallest(store: Store, page: [u8]) -> Int {
  pool.room_for_smallest(store.pool, page)
}

// The whole page that a write's name leads to, once the write has given up the old page.
pub fn page_named(store: Store, address: Address, named: Address) -> List<u8>? {
  var rest = copy store, canvas = empty_canvas()
  _ = rest.remove(address)
  id = (try store.by_address.get(named)).id
  var whole = if named == address {
    store.pool.records.base(id)
  } else {
    rest.pool.records.base(id)
  }

  // If that has gone and left any dependents, the one with the smallest patch was its heir.
  kept = all_records(rest).map(((other, _)) => other)
  if not kept.has(whole) {
    left = store.pool.records.dependents(whole).filter(other => kept.has(other))
    whole = try left.min_by(other => store.pool.records.size_of(other))
  }

  rest.pool.records.read(whole, edit canvas)
  page_on(canvas)
}

// The report, worked out a stored page at a time from all of the store's addresses.
pub fn slow_charges(store: Store, all: [Address]) -> List<Charge> {
  var rows = Map<u32, Charge>()
  for Address { machine, .. } in all {
    rows.get_or_insert(machine, Charge { machine, pages: 0, own: 0, share: 0 }).pages += 1
  }

  store.pool.records.each((id, _) => {
    needing = all.filter(address => {
      store.by_address.get(address)?.id is some(had)
        and (had == id or store.pool.records.reference(had) == id)
    })

    machines = Set.of(needing.map(address => address.machine)).keys().sorted()
    size = store.pool.records.size_of(id)
    if machines is [alone] { rows[alone].own += size }
    even = size / machines.size
    for machine in machines { rows[machine].share += even }
    for machine in machines[..size - even * machines.size] { rows[machine].share += 1 }
  })

  rows.values().sorted_by(row => row.machine)
}

// Lets a test reach the store's limit.
pub fn pretend_size(edit store: Store, size: Size) {
  addresses.pretend_size(edit store.by_address, size)
}

// Expects a lookup in any of the store's indexes to be quick.
pub fn expect_spread(store: Store) {
  pool.expect_spread(store.pool)
  addresses.expect_spread(store.by_address)
}
