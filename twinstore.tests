import random
import ./src/arena
import ./src/examples {
  blot, changed, flipped, inverted, mutated, noise, prose, shadow, twins, zeros,
}
import ./tests/helpers {
  at, compressed, has_all, lookalike, patched, plain, read_back, rows, shared, sibling, size_alone,
  store_with_family, stray, write_all,
}
import ./tests/model { check_write_near }

// Checks what the records say of each other, and returns the room that they and their cells take.
pub fn audit(store: Store) -> Int {
  var room = 0, stored = 0, users = 0, patches = 0, dependents = 0
  store.pool.records.each((id, record) => {
    room += table.record_bytes + store.pool.records.footprint_of(id)
    stored += store.pool.records.size_of(id)
    users += record.users
    expect record.users > 0 or store.pool.records.dependent_count(id) > 0
    if record.kind is :patched(dependent) {
      patches += 1
      expect store.pool.records.dependents(dependent.reference).has(id)
    } else {
      dependents += store.pool.records.dependent_count(id)
      expect store.pool.records.dependents(id).size == store.pool.records.dependent_count(id)
    }
  })

  expect users == store.size() and patches == dependents and stored == store.memory().stored
  pool.expect_indexed(store.pool)
  counts = store.counts()
  expect counts.shared + counts.patched + counts.compressed + counts.plain == store.size()
  room
}

// How an address's page is stored. That's never `shared`.
pub fn stored_as(store: Store, address: Address) -> Placement? {
  id = (try store.by_address.get(address)).id
  size = store.pool.records.size_of(id)
  if store.pool.records.reference(id) is not none { return patched(size) }
  if size == page_size { plain } else { compressed(size) }
}

pub fn all_records(store: Store) -> List<(RecordId, table.Record)> {
  var all = List<(RecordId, table.Record)>()
  store.pool.records.each((id, record) => all.push((id, record)))
  all
}

// Each plain or compressed page, with its size.
pub fn whole_pages(store: Store) -> List<(List<u8>, Int)> {
  var wholes = List<(List<u8>, Int)>(), canvas = empty_canvas()
  for (id, record) in all_records(store) {
    if record.kind is :patched(_) { continue }
    store.pool.records.read(id, edit canvas)
    wholes.push((page_on(canvas), store.pool.records.size_of(id)))
  }

  wholes
}

// The room that a store has in segments, whether or not it's in use.
pub fn segment_bytes(store: Store) -> Int {
  memory = store.memory()
  var block_bytes = 0
  store.pool.records.each((_, record) => { block_bytes += arena.header_size + record.block.size })
  memory.unused + block_bytes
}

// A page's digest and samples.
pub fn keys_of(store: Store, page: [u8]) -> pool.Keys { store.pool.keys_of(page) }

// The room that a new page would add in its smallest form, if nothing were regrouped.
pub fn room_for_smallest(store: Store, page: [u8]) -> Int {
  pool.room_for_smallest(store.pool, page)
}

// The whole page that a write's name leads to, once the write has given up the old page.
pub fn page_named(store: Store, address: Address, named: Address) -> List<u8>? {
  var rest = copy store, canvas = empty_canvas()
  _ = rest.remove(address)
  id = (try store.by_address.get(named)).id
  var whole = if named == address {
    store.pool.records.base(id)
  } else {
    rest.pool.records.base(id)
  }

  // If that has gone and left any dependents, the one with the smallest patch was its heir.
  kept = all_records(rest).map(((other, _)) => other)
  if not kept.has(whole) {
    left = store.pool.records.dependents(whole).filter(other => kept.has(other))
    whole = try left.min_by(other => store.pool.records.size_of(other))
  }

  rest.pool.records.read(whole, edit canvas)
  page_on(canvas)
}

// The report, worked out a stored page at a time from all of the store's addresses.
pub fn slow_charges(store: Store, all: [Address]) -> List<Charge> {
  var rows = Map<u32, Charge>()
  for Address { machine, .. } in all {
    rows.get_or_insert(machine, Charge { machine, pages: 0, own: 0, share: 0 }).pages += 1
  }

  store.pool.records.each((id, _) => {
    needing = all.filter(address => {
      store.by_address.get(address)?.id is some(had)
        and (had == id or store.pool.records.reference(had) == id)
    })

    machines = Set.of(needing.map(address => address.machine)).keys().sorted()
    size = store.pool.records.size_of(id)
    if machines is [alone] { rows[alone].own += size }
    even = size / machines.size
    for machine in machines { rows[machine].share += even }
    for machine in machines[..size - even * machines.size] { rows[machine].share += 1 }
  })

  rows.values().sorted_by(row => row.machine)
}

// Lets a test reach the store's limit.
pub fn pretend_size(edit store: Store, size: Size) {
  addresses.pretend_size(edit store.by_address, size)
}

// Expects a lookup in any of the store's indexes to be quick.
pub fn expect_spread(store: Store) {
  pool.expect_spread(store.pool)
  addresses.expect_spread(store.by_address)
}

test "a twin that the samples miss is found by its name, which isn't remembered" (seed: u64) {
  var store = Store.new(seed)
  store.write(at(1, 0), noise(1))
  var unnamed = copy store
  expect unnamed.write(at(2, 7), shadow(noise(1))) == plain and unnamed.memory().stored == 8192

  expect store.write_near(at(2, 7), shadow(noise(1)), at(1, 0)) == patched(12)
  expect store.memory().stored == 4108
  expect read_back(store, at(1, 0)) == noise(1) and read_back(store, at(2, 7)) == shadow(noise(1))
  expect store.write(at(2, 7), shadow(noise(1), 2)) == plain
}

test "naming an unrelated page, or an address that has none, is an ordinary write" (seed: u64) {
  var store = Store.new(seed)
  store.write(at(1, 0), noise(1))
  store.write(at(1, 1), noise(2))
  expect store.write_near(at(2, 0), flipped(noise(1), 0), at(1, 1)) == patched(3)
  expect store.write_near(at(2, 1), shadow(noise(1)), at(9, 9)) == plain
  expect store.memory().stored == 12_291 and store.machines() == [1, 2]
}

test "a nearer twin or an identical page wins over the named one" (seed: u64) {
  var store = Store.new(seed)
  store.write(at(1, 0), noise(1))
  store.write(at(1, 1), shadow(noise(1)))
  expect store.write_near(at(2, 0), flipped(shadow(noise(1)), 0), at(1, 0)) == patched(3)
  expect store.write_near(at(2, 1), shadow(noise(1)), at(1, 0)) == shared
  expect store.memory().stored == 8195
}

test "a write can name its own address, whose old page another machine has" (seed: u64) {
  var store = Store.new(seed)
  store.write(at(1, 0), noise(1))
  store.clone_machine(1, 2)
  expect store.write_near(at(2, 0), shadow(noise(1)), at(2, 0)) == patched(12)
  expect rows(store) == [(1, 1, 0, 2048), (2, 1, 12, 2060)]

  store.remove_machine(1)
  expect read_back(store, at(2, 0)) == shadow(noise(1))
  expect store.memory().stored == 4096 and store.counts().hidden == 0
}

test "an old page isn't kept just because its own rewrite names it" (seed: u64) {
  var store = Store.new(seed)
  store.write(at(1, 0), noise(1))
  expect store.write_near(at(1, 0), shadow(noise(1)), at(1, 0)) == plain
  expect store.memory().stored == 4096 and store.counts().hidden == 0

  before = store.memory()
  expect store.write_near(at(2, 0), noise(1)[..4095], at(1, 0)) fails :wrong_size(4095)
  expect store.memory() == before and store.machines() == [1]
  expect read_back(store, at(1, 0)) == shadow(noise(1))
}

fn ramp() -> List<u8> { List.filled_by(page_size, offset => u8(offset % 251)) }

test "a named twin can be compressed, and loses to compressing if that's smaller" (seed: u64) {
  var store = Store.new(seed)
  expect store.write(at(1, 0), ramp()).form == :compressed
  expect store.write_near(at(2, 0), shadow(ramp()), at(1, 0)) == patched(12)
  expect store.write_near(at(2, 1), zeros(), at(1, 0)) == compressed(size_alone(zeros()))

  // This one is near, and the patch on it would take 24 bytes.
  store.write(at(1, 1), counting(1000, 21))
  expect store.write_near(at(2, 2), counting(1000, 1), at(1, 1))
    == compressed(size_alone(counting(1000, 1)))
}

test "a named page that's a patch has its reference tried in its place" (seed: u64) {
  var store = Store.new(seed)
  write_all(edit store, [noise(1), flipped(noise(1), 0), stray()])
  expect store.write_near(at(3), shadow(flipped(noise(1), 0)), at(1)) == patched(15)

  // One of the shadow's four bytes is in the stretch that the named page's patch has.
  expect store.write_near(at(4), shadow(stray()), at(2)) == patched(1004 + 9)
  expect has_all(store, [shadow(flipped(noise(1), 0)), shadow(stray())], 3)
  expect store.counts() == Counts { plain: 1, patched: 4 }
}

test "a named twin loses a tie with one that a sample finds" (seed: u64) {
  var store = Store.new(seed)
  sampled = changed(noise(1), [10, 20, 30, 40])
  write_all(edit store, [shadow(noise(1)), sampled])
  expect store.write_near(at(2), noise(1), at(0)) == patched(12)

  // The rows show that it's patched on machine 1's page.
  expect rows(store) == [(0, 1, 4096, 4096), (1, 1, 0, 2048), (2, 1, 12, 2060)]
}

test "twins of a distant page that only its name finds are regrouped" (seed: u64) {
  var store = Store.new(seed)
  store.write(at(0), noise(1))
  family = twins(shadow(stray()), 40)
  sizes = List.filled_by(40, number => store.write_near(at(1 + number), family[number], at(0)).size)
  expect sizes[0] == 1016 and sizes[39] == 6 and has_all(store, family, 1)
  expect store.counts() == Counts { plain: 2, patched: 39 }
}

test "a small patch on a named twin isn't moved to a regrouped family, as a large one is" {
  var store = Store.new(1)
  write_all(edit store, [noise(1), lookalike()] + twins(lookalike(), 20))
  expect store.write(at(100), shadow(lookalike())) == plain
  var unnamed = copy store
  expect unnamed.write(at(101), flipped(lookalike(), 100)) == patched(3)
  expect store.write_near(at(101), flipped(lookalike(), 100), at(100)) == patched(15)
}

test "a clone that keeps naming its own address stays patched on the template" (seed: u64) {
  var store = Store.new(seed)
  store.write(at(1), noise(1))
  store.clone_machine(1, 2)
  for mask in 1..5 {
    expect store.write_near(at(2), shadow(noise(1), u8(mask)), at(2)) == patched(12)
    expect read_back(store, at(2)) == shadow(noise(1), u8(mask)) and store.memory().stored == 4108
  }
}

test "a named old page is tried if it stays hidden for its dependents" {
  var store = store_with_family(6)
  expect store.write_near(at(0), shadow(noise(1)), at(0)) == patched(12)
  expect store.counts() == Counts { patched: 7, hidden: 1 }
    and read_back(store, at(0)) == shadow(noise(1))
}

test "a rewrite that promotes a dependent can name that, or the page whose place it takes" {
  var store = store_with_family(1)
  expect store.write_near(at(0), shadow(sibling(1)), at(each(0, 1))) == patched(12)
  expect has_all(store, [shadow(sibling(1)), sibling(1)]) and store.counts().hidden == 0
}

test "it's the heir that has to be near, and not the page whose place it takes" (seed: u64) {
  var store = Store.new(seed)
  (count, placement) = each((2046, patched(2056)), (2047, plain))
  write_all(edit store, [dense(), inverted(dense(), 0, count)])
  page = changed(dense(), [2304, 3328])
  expect store.write_near(at(0), page, at(0)) == placement
  expect read_back(store, at(0)) == page and store.counts().hidden == 0
}

test "either clone that names its own frame stays patched once the template has gone" (seed: u64) {
  var store = Store.new(seed)
  store.write(at(1), noise(1))
  for machine in 2..=3 {
    store.write_near(at(machine), shadow(noise(1), u8(machine)), at(1))
  }

  store.remove_machine(1)

  (own, other) = each((3, 2), (2, 3))
  expect store.write_near(at(own), shadow(noise(1), 4), at(own)) == patched(12)
  expect store.memory().stored == 4108 and read_back(store, at(own)) == shadow(noise(1), 4)
  expect read_back(store, at(other)) == shadow(noise(1), u8(other))
}

test "a patch that names its own frame is patched on the heir of its reference" (seed: u64) {
  var store = Store.new(seed)
  store.write(at(1), noise(1))
  for number in [4, 6, 8] { store.write(at(2, number), blot(noise(1), number)) }
  expect store.remove(at(1)) and store.counts().hidden == 1 and store.memory().stored == 4408

  page = shadow(blot(noise(1), 4))
  expect store.write_near(at(2, 4), page, at(2, 4)) == patched(220)
  expect store.memory().stored == 4524 and store.counts().hidden == 0
  expect read_back(store, at(2, 4)) == page
  for number in [6, 8] {
    expect read_back(store, at(2, number)) == blot(noise(1), number)
  }
}

test "a rewrite can name its own address when giving up the old page empties the store" {
  // Scattered bytes cost less as a patch than they do compressed, so the reference stays hidden.
  var store = Store.new(1), rng = random.new(1)
  speckled = changed(ramp(), List.filled_by(100, _ => rng.below(page_size)))
  write_all(edit store, [ramp(), speckled])
  expect store.remove(at(0)) and store.counts() == Counts { patched: 1, hidden: 1 }
  expect store.write_near(at(1), shadow(ramp()), at(1)).form == :compressed
  expect read_back(store, at(1)) == shadow(ramp()) and store.counts() == Counts { compressed: 1 }
}

// A page that has the bytes 1 to `count` from `start` on, and zeros elsewhere.
fn counting(start: Int, count: Int) -> List<u8> {
  var page = zeros()
  for number in 0..count { page[start + number] = u8(number + 1) }
  page
}

test "clones that fill a blank page alike find each other, though they name it" (seed: u64) {
  var store = Store.new(seed), page = counting(0, 250)
  store.write(at(1), zeros())
  for machine in 2..=8 {
    page[3] = u8(machine + 10)
    expect store.write_near(at(machine), page, at(1))
      == if machine == 2 { compressed(256) } else { patched(3) }
  }

  expect store.memory().stored == 280
}

test "a page isn't patched on a named one that only has its header" (seed: u64) {
  var store = Store.new(seed)
  page = concat([noise(1)[..8], noise(2)[8..]])
  store.write(at(1), noise(1))
  expect store.write_near(at(2), page, at(1)) == plain
  expect store.write(at(3), flipped(page, 100)) == patched(3) and store.memory().stored == 8195
}

// A page that doesn't compress, and has no byte that's zero or would be if it were inverted.
fn dense() -> List<u8> {
  var rng = random.new(1)
  List.filled_by(page_size, _ => u8(1 + rng.below(254)))
}

test "a named page is near if half of the new page's bytes differ, and no more" (seed: u64) {
  var store = Store.new(seed)
  (count, placement) = each((2046, patched(2056)), (2047, plain))
  page = changed(inverted(dense(), 0, count), [2304, 3328])
  store.write(at(1), dense())
  expect store.write_near(at(2), page, at(1)) == placement and read_back(store, at(2)) == page
}

test "a blank page that's named is near if 32 bytes differ, and no more" (seed: u64) {
  var store = Store.new(seed)
  (count, placement) = each((32, patched(36)), (33, compressed(45)))
  store.write(at(1), zeros())
  expect store.write_near(at(2), counting(1000, count), at(1)) == placement
  expect read_back(store, at(2)) == counting(1000, count)
}

test "the samples can still find a named page that isn't near" (seed: u64) {
  var store = Store.new(seed)
  page = inverted(dense(), 0, 3072)
  store.write(at(1), dense())
  expect store.write_near(at(2), page, at(1)) == patched(3076)
}

test "twins that name the same near page each repeat a small patch on it" (seed: u64) {
  var named = Store.new(seed), template = zeros()
  template[..500].copy_from(dense()[..500])
  page = inverted(template, 250, 250)
  named.write(at(1), template)
  var unnamed = copy named
  for machine in 2..30 {
    expect named.write_near(at(machine), flipped(page, 260 + machine), at(1)) == patched(254)
    expect unnamed.write(at(machine), flipped(page, 260 + machine)).size <= 6 or machine == 2
  }
}

test "a twin of a page that's patched on a named one is stored whole, if it names none" (
  seed: u64,
) {
  var store = Store.new(seed)
  half = changed(inverted(dense(), 0, 2046), [2304, 3328])
  store.write(at(1), dense())
  expect store.write_near(at(2), half, at(1)) == patched(2056)
  expect store.write(at(3), flipped(half, 100)) == plain
}

test "a named page is tried just when it's near, however full the two pages are" (seed: u32) {
  var rng = random.new(seed), store = Store.new(seed), page = zeros()
  filled = [rng.below(100), rng.below(page_size), page_size][rng.below(3)]
  page[rng.between(0, page_size - filled)..][..filled].copy_from(dense()[..filled])

  // The samples are spoiled first, and then one stretch, up to either side of one of the limits.
  distance = max(4, [32, filled / 2][rng.below(2)] + rng.between(-1, 1))
  var named = shadow(page), offset = rng.below(page_size), differing = 4
  is_cleared = rng.chance(0.5)
  while differing < distance {
    differing += Int(named[offset] == page[offset])
    named[offset] = if is_cleared and page[offset] != 0 { 0 } else { ~page[offset] }
    offset = (offset + 1) % page_size
  }

  // The name may also lead there through a patch, which is often near when its reference isn't.
  store.write(at(1), named)
  store.write_near(at(2), mutated(page, edit rng), at(1))
  if rng.chance(0.5) { _ = store.remove(at(2)) }
  check_write_near(edit store, at(each(2, 3)), page, at(each(1, 2)))
}

test "clones that name their own frames stay one family, whichever pages go" (seed: u32) {
  set_time_limit(120s)
  var rng = random.new(seed), store = Store.new(seed)
  (template, count) = ([noise(seed), prose(seed)][rng.below(2)], rng.between(2, 6))
  store.write(at(0), template)
  for machine in 1..=count { store.clone_machine(0, u32(machine)) }
  for step in 1..=30 {
    if rng.chance(0.15) and store.size() > 2 { _ = store.remove(at(rng.below(count + 1))) }
    address = at(try rng.choice(store.machines()))

    // The samples miss a shadow, so it's the name that has to find a twin.
    page = shadow(if rng.chance(0.5) { blot(template, rng.below(40)) } else { template }, u8(step))
    check_write_near(edit store, address, page, address)
    counts = store.counts()
    expect counts.plain + counts.compressed + counts.hidden == 1
  }
}

test "a clone's address can be named once its source has gone, and the source's can't" (seed: u64) {
  var store = Store.new(seed)
  store.write(at(1), noise(1))
  store.clone_machine(1, 2)
  store.remove_machine(1)
  expect store.write_near(at(3, 0), shadow(noise(1), 1), at(2)) == patched(12)
  expect store.write_near(at(3, 1), shadow(noise(1), 2), at(1)) == plain
  expect store.memory().stored == 8204
}

test "clones that name a template's page each repeat its own small patch" (seed: u64) {
  var store = Store.new(seed)
  template = inverted(noise(1), 1500, 240)
  expect write_all(edit store, [noise(1), template]) == patched(244)
  for machine in 2..=101 {
    expect store.write_near(at(machine), flipped(template, 2000 + machine), at(1)) == patched(247)
  }

  expect store.memory().stored == 29_040
}
