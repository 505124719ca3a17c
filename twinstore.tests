import random
import sim
import ./src/arena
import ./src/examples {
  blot, changed, distant_twin, flipped, hand_picked_seeds, inverted, mutated, noise, original,
  prose, shadow, twins, zeros,
}
import ./tests/helpers {
  at, compressed, has_all, lookalike, patched, plain, read_back, rows, shared, sibling, size_alone,
  store_with_family, stray, top, write_all,
}
import ./tests/model { Model, any_address, check_write_near, expect_same, next_page, remove_from }

// Checks what the records say of each other, and returns the room that they and their cells take.
pub fn audit(store: Store) -> Int {
  var room = 0, stored = 0, users = 0, patches = 0, dependents = 0
  store.pool.records.each((id, record) => {
    room += table.record_bytes + store.pool.records.footprint_of(id)
    stored += store.pool.records.size_of(id)
    users += record.users
    expect record.users > 0 or store.pool.records.dependent_count(id) > 0
    if record.kind is :patched(dependent) {
      patches += 1
      expect store.pool.records.dependents(dependent.reference).has(id)
    } else {
      dependents += store.pool.records.dependent_count(id)
      expect store.pool.records.dependents(id).size == store.pool.records.dependent_count(id)
    }
  })

  expect users == store.size() and patches == dependents and stored == store.memory().stored
  pool.expect_indexed(store.pool)
  counts = store.counts()
  expect counts.shared + counts.patched + counts.compressed + counts.plain == store.size()
  room
}

// How an address's page is stored. That's never `shared`.
pub fn stored_as(store: Store, address: Address) -> Placement? {
  id = (try store.by_address.get(address)).id
  size = store.pool.records.size_of(id)
  if store.pool.records.reference(id) is not none { return patched(size) }
  if size == page_size { plain } else { compressed(size) }
}

pub fn all_records(store: Store) -> List<(RecordId, table.Record)> {
  var all = List<(RecordId, table.Record)>()
  store.pool.records.each((id, record) => all.push((id, record)))
  all
}

// Each plain or compressed page, with its size.
pub fn whole_pages(store: Store) -> List<(List<u8>, Int)> {
  var wholes = List<(List<u8>, Int)>(), canvas = empty_canvas()
  for (id, record) in all_records(store) {
    if record.kind is :patched(_) { continue }
    store.pool.records.read(id, edit canvas)
    wholes.push((page_on(canvas), store.pool.records.size_of(id)))
  }

  wholes
}

// The room that a store has in segments, whether or not it's in use.
pub fn segment_bytes(store: Store) -> Int {
  memory = store.memory()
  var block_bytes = 0
  store.pool.records.each((_, record) => { block_bytes += arena.header_size + record.block.size })
  memory.unused + block_bytes
}

// A page's digest and samples.
pub fn keys_of(store: Store, page: [u8]) -> pool.Keys { store.pool.keys_of(page) }

// The room that a new page would add in its smallest form, if nothing were regrouped.
pub fn room_for_smallest(store: Store, page: [u8]) -> Int {
  pool.room_for_smallest(store.pool, page)
}

// The whole page that a write's name leads to, once the write has given up the old page.
pub fn page_named(store: Store, address: Address, named: Address) -> List<u8>? {
  var rest = copy store, canvas = empty_canvas()
  _ = rest.remove(address)
  id = (try store.by_address.get(named)).id
  var whole = if named == address {
    store.pool.records.base(id)
  } else {
    rest.pool.records.base(id)
  }

  // If that has gone and left any dependents, the one with the smallest patch was its heir.
  kept = all_records(rest).map(((other, _)) => other)
  if not kept.has(whole) {
    left = store.pool.records.dependents(whole).filter(other => kept.has(other))
    whole = try left.min_by(other => store.pool.records.size_of(other))
  }

  rest.pool.records.read(whole, edit canvas)
  page_on(canvas)
}

// The report, worked out a stored page at a time from all of the store's addresses.
pub fn slow_charges(store: Store, all: [Address]) -> List<Charge> {
  var rows = Map<u32, Charge>()
  for Address { machine, .. } in all {
    rows.get_or_insert(machine, Charge { machine, pages: 0, own: 0, share: 0 }).pages += 1
  }

  store.pool.records.each((id, _) => {
    needing = all.filter(address => {
      store.by_address.get(address)?.id is some(had)
        and (had == id or store.pool.records.reference(had) == id)
    })

    machines = Set.of(needing.map(address => address.machine)).keys().sorted()
    size = store.pool.records.size_of(id)
    if machines is [alone] { rows[alone].own += size }
    even = size / machines.size
    for machine in machines { rows[machine].share += even }
    for machine in machines[..size - even * machines.size] { rows[machine].share += 1 }
  })

  rows.values().sorted_by(row => row.machine)
}

// Lets a test reach the store's limit.
pub fn pretend_size(edit store: Store, size: Size) {
  addresses.pretend_size(edit store.by_address, size)
}

// Expects a lookup in any of the store's indexes to be quick.
pub fn expect_spread(store: Store) {
  pool.expect_spread(store.pool)
  addresses.expect_spread(store.by_address)
}

// A review or a promotion allocates for each dependent, so the bytes allocated stand for the work.
test "snapshots of a growing log are cheap to remove, oldest first" {
  var store = Store.new(1), page = noise(1)
  for number in 0..500 {
    page = changed(page, [number])
    store.write(at(number), page)
  }

  allocated = sim.bytes_allocated(() => {
    for number in 0..499 { expect store.remove(at(number)) }
  })

  expect allocated < 500 * page_size and read_back(store, at(499)) == page
}

type Order = oldest_first | newest_first | shuffled

test "the average call does little work, however a family grows and leaves" (seed: u32) {
  set_time_limit(120s)
  var rng = random.new(seed), store = Store.new(seed), pages = List<List<u8>>()
  pages.push(if rng.chance(0.5) { noise(seed) } else { original(edit rng) })

  // A family is a chain, or a narrow or a wide tree. With few places, changes are often undone.
  (reach, places) = (each(1, 3, 400), [12, 400, 400][rng.below(3)])
  while pages.size < 400 {
    parent = pages[pages.size - 1 - rng.below(min(reach, pages.size))]
    pages.push(changed(parent, [rng.below(places)]))
  }

  var leaving = List.filled_by(pages.size, number => at(number))
  match each(Order.all) {
    :oldest_first => {}
    :newest_first => leaving.reverse()
    :shuffled => rng.shuffle(edit leaving)
  }

  blank = zeros()
  allocated = sim.bytes_allocated(() => {
    for number, page in pages { store.write(at(number), page) }
    for address in leaving {
      if rng.chance(0.5) { expect store.remove(address) } else { store.write(address, blank) }
    }
  })

  expect allocated < pages.size * page_size
}

// How the pages of one family keep changing.
type Habit = staying | drifting | alternating | jumping | parting

test "the average write does little work, however a family's pages keep changing" (seed: u32) {
  set_time_limit(120s)
  var rng = random.new(seed), store = Store.new(seed)
  first = [noise(seed), prose(seed)][rng.below(2)]
  (habit, count) = (each(Habit.all), [2, 3, 5, 8, 13, 20, 50][rng.below(7)])
  var center = distant_twin(first, edit rng), other = distant_twin(first, edit rng)
  pages = List.filled_by(200, number => {
    match habit {
      :staying => {}
      :drifting => center = changed(center, List.filled_by(20, _ => rng.below(page_size)))
      :alternating => if number % count == 0 { swap(edit center, edit other) }
      :jumping => if number % count == 0 { center = distant_twin(first, edit rng) }
      :parting => center[..200].copy_from(rng.bytes(200))
    }

    flipped(center, rng.below(page_size))
  })

  store.write(at(count), first)
  allocated = sim.bytes_allocated(() => {
    for number, page in pages { store.write(at(number % count), page) }
  })

  // A family that's tiny or drifts is often promoted, with or without regrouping.
  pages_per_call = if count < 5 or habit == :drifting { 3 } else { 1 }
  expect allocated < pages.size * page_size * pages_per_call
}

test "machines and frames are listed in rising order, for as long as they have pages" (seed: u64) {
  var store = Store.new(seed)
  store.write(Address { machine: 7, frame: top }, noise(1))
  for address in [at(7, 0), at(7, 6), at(7, 5), at(4294967295, 3), at(0, 9)] {
    store.write(address, noise(1))
  }

  expect store.machines() == [0, 7, 4294967295]
  expect store.frames(7) == [0, 5, 6, top] and store.frames(8) == []
  expect store.remove(at(0, 9)) and store.machines() == [7, 4294967295]
}

test "a range of frames or a whole machine is removed, and leaves nothing behind" (seed: u64) {
  var store = Store.new(seed)
  for frame in 0..20 { store.write(at(1, frame), noise(1)) }
  store.write(Address { machine: 1, frame: top }, noise(1))
  store.write(at(2, 5), noise(1))

  expect store.remove_frames(1, 4, 13) == 10 and store.remove_frames(1, 4, 13) == 0
  expect store.remove_frames(1, 3, 2) == 0 and store.remove_frames(1, 19, top) == 2
  expect store.frames(1) == [0, 1, 2, 3, 14, 15, 16, 17, 18]
  expect store.remove_machine(1) == 9 and read_back(store, at(2, 5)) == noise(1)
  expect store.remove_machine(1) == 0 and store.remove_machine(2) == 1
  expect store.machines() == [] and store.charges() == []
  expect store.memory() == Store.new(seed).memory() and store.counts() == Counts {}
}

test "removing a range leaves the store as removing its pages in turn does" (seed: u32) {
  set_time_limit(120s)
  var rng = random.new(seed), store = Store.new(seed), model: Model = Map()
  for _ in 0..6 {
    for _ in 0..15 {
      (address, page) = (any_address(edit rng), next_page(model, edit rng))
      store.write(address, page)
      model[address] = page
    }

    (Address { machine, frame: first }, last) = (any_address(edit rng), any_address(edit rng).frame)
    gone = remove_from(edit model, machine, first, last)
    var in_turn = copy store
    for address in gone { expect in_turn.remove(address) }

    room = audit(store)
    expect store.remove_frames(machine, first, last) == gone.size and audit(store) <= room
    expect store.memory() == in_turn.memory() and store.counts() == in_turn.counts()
    expect_same(store, model)
  }
}

fn three_pages() -> List<List<u8>> { [noise(1), flipped(noise(1), 0), noise(2)] }

fn store_with_three_pages(seed: u64) -> Store {
  var store = Store.new(seed)
  for frame, page in three_pages() { store.write(at(1, frame), page) }
  store
}

fn has_three_pages(store: Store, machine: u32) -> Bool {
  store.frames(machine) == [0, 1, 2]
    and List.filled_by(3, frame => read_back(store, at(machine, frame)) else []) == three_pages()
}

test "a clone shares its source's pages, and outlives them" (seed: u64) {
  var store = store_with_three_pages(seed)
  expect store.memory().stored == 8195 and store.clone_machine(1, 2) == 3
  expect store.memory().stored == 8195 and store.size() == 6
  expect store.counts() == Counts { shared: 3, patched: 1, plain: 2 }

  store.write(at(1, 0), noise(3))
  store.remove_machine(1)
  expect has_three_pages(store, 2) and store.memory().stored == 8195
}

test "cloning back restores a snapshot, and a source with no pages is refused" (seed: u64) {
  var store = store_with_three_pages(seed)
  store.clone_machine(1, 9)
  store.write(at(1, 0), noise(3))
  store.write(at(1, 7), flipped(noise(3), 0))
  expect store.remove(at(1, 2)) and store.memory().stored == 12_294

  expect store.clone_machine(9, 1) == 3 and has_three_pages(store, 1)
  expect store.memory().stored == 8195 and store.counts().hidden == 0

  before = (store.memory(), store.counts())
  expect store.clone_machine(1, 1) == 3
  expect store.clone_machine(5, 1) fails :empty_source
  expect store.clone_machine(5, 5) fails :empty_source
  expect (store.memory(), store.counts()) == before and store.machines() == [1, 9]
  expect has_three_pages(store, 1) and has_three_pages(store, 9)
}

test "a clone is refused as full only if it would leave too many pages" {
  var store = store_with_three_pages(1)
  store.write(at(2, 7), noise(3))
  pretend_size(edit store, max_pages - 1)
  before = store.memory()
  expect store.clone_machine(1, 2) fails :full
  expect store.memory() == before
    and store.frames(2) == [7]
    and read_back(store, at(2, 7)) == noise(3)

  store.write(at(2, 8), noise(3))
  expect store.clone_machine(1, 1) == 3 and store.size() == max_pages
  expect store.clone_machine(1, 2) fails :full
  expect store.clone_machine(5, 2) fails :empty_source

  expect store.remove(at(2, 8)) and store.remove(at(1, 2))
  store.write(at(3), noise(3))
  expect store.clone_machine(1, 2) == 2 and store.size() == max_pages
  expect store.clone_machine(2, 1) == 2 and store.size() == max_pages
}

test "a page is split among the machines that need it, and the lowest get the rest" (seed: u64) {
  var store = Store.new(seed)
  store.write(at(1, 0), noise(1))
  store.write(at(1, 1), noise(1))
  store.write(at(2, 0), flipped(noise(1), 0))
  store.write(at(3, 0), flipped(noise(1), 1))
  store.write(at(3, 1), noise(2))
  expect store.memory().stored == 8198
  expect rows(store) == [(1, 2, 0, 1366), (2, 1, 3, 1368), (3, 2, 4099, 5464)]

  store.clone_machine(3, 0)
  expect rows(store) == [(0, 2, 0, 3074), (1, 2, 0, 1024), (2, 1, 3, 1027), (3, 2, 0, 3073)]
}

test "a hidden reference is charged to the machines that have patches on it" (seed: u64) {
  var store = Store.new(seed)
  store.write(at(1, 0), noise(1))
  for number in 0..=8 { store.write(at(2, number), blot(noise(1), number)) }
  store.write(at(3, 0), blot(noise(1), 9))
  store.remove_machine(1)
  expect store.counts().hidden == 1 and store.memory().stored == 5136
  expect rows(store) == [(2, 9, 936, 2984), (3, 1, 104, 2152)]

  store.remove_machine(3)
  expect store.counts().hidden == 1 and rows(store) == [(2, 9, 5032, 5032)]
}

test "a page with fewer bytes than machines is charged to the lowest of them" {
  var store = Store.new(1)
  for machine in reverse 0..10 { store.write(at(machine), zeros()) }
  expect store.charges().map(row => row.share) == [1, 1, 1, 1, 1, 1, 0, 0, 0, 0]
}

test "a twin that the samples miss is found by its name, which isn't remembered" (seed: u64) {
  var store = Store.new(seed)
  store.write(at(1, 0), noise(1))
  var unnamed = copy store
  expect unnamed.write(at(2, 7), shadow(noise(1))) == plain and unnamed.memory().stored == 8192

  expect store.write_near(at(2, 7), shadow(noise(1)), at(1, 0)) == patched(12)
  expect store.memory().stored == 4108
  expect read_back(store, at(1, 0)) == noise(1) and read_back(store, at(2, 7)) == shadow(noise(1))
  expect store.write(at(2, 7), shadow(noise(1), 2)) == plain
}

test "naming an unrelated page, or an address that has none, is an ordinary write" (seed: u64) {
  var store = Store.new(seed)
  store.write(at(1, 0), noise(1))
  store.write(at(1, 1), noise(2))
  expect store.write_near(at(2, 0), flipped(noise(1), 0), at(1, 1)) == patched(3)
  expect store.write_near(at(2, 1), shadow(noise(1)), at(9, 9)) == plain
  expect store.memory().stored == 12_291 and store.machines() == [1, 2]
}

test "a nearer twin or an identical page wins over the named one" (seed: u64) {
  var store = Store.new(seed)
  store.write(at(1, 0), noise(1))
  store.write(at(1, 1), shadow(noise(1)))
  expect store.write_near(at(2, 0), flipped(shadow(noise(1)), 0), at(1, 0)) == patched(3)
  expect store.write_near(at(2, 1), shadow(noise(1)), at(1, 0)) == shared
  expect store.memory().stored == 8195
}

test "a write can name its own address, whose old page another machine has" (seed: u64) {
  var store = Store.new(seed)
  store.write(at(1, 0), noise(1))
  store.clone_machine(1, 2)
  expect store.write_near(at(2, 0), shadow(noise(1)), at(2, 0)) == patched(12)
  expect rows(store) == [(1, 1, 0, 2048), (2, 1, 12, 2060)]

  store.remove_machine(1)
  expect read_back(store, at(2, 0)) == shadow(noise(1))
  expect store.memory().stored == 4096 and store.counts().hidden == 0
}

test "an old page isn't kept just because its own rewrite names it" (seed: u64) {
  var store = Store.new(seed)
  store.write(at(1, 0), noise(1))
  expect store.write_near(at(1, 0), shadow(noise(1)), at(1, 0)) == plain
  expect store.memory().stored == 4096 and store.counts().hidden == 0

  before = store.memory()
  expect store.write_near(at(2, 0), noise(1)[..4095], at(1, 0)) fails :wrong_size(4095)
  expect store.memory() == before and store.machines() == [1]
  expect read_back(store, at(1, 0)) == shadow(noise(1))
}

fn ramp() -> List<u8> { List.filled_by(page_size, offset => u8(offset % 251)) }

test "a named twin can be compressed, and loses to compressing if that's smaller" (seed: u64) {
  var store = Store.new(seed)
  expect store.write(at(1, 0), ramp()).form == :compressed
  expect store.write_near(at(2, 0), shadow(ramp()), at(1, 0)) == patched(12)
  expect store.write_near(at(2, 1), zeros(), at(1, 0)) == compressed(size_alone(zeros()))

  // This one is near, and the patch on it would take 24 bytes.
  store.write(at(1, 1), counting(1000, 21))
  expect store.write_near(at(2, 2), counting(1000, 1), at(1, 1))
    == compressed(size_alone(counting(1000, 1)))
}

test "a named page that's a patch has its reference tried in its place" (seed: u64) {
  var store = Store.new(seed)
  write_all(edit store, [noise(1), flipped(noise(1), 0), stray()])
  expect store.write_near(at(3), shadow(flipped(noise(1), 0)), at(1)) == patched(15)

  // One of the shadow's four bytes is in the stretch that the named page's patch has.
  expect store.write_near(at(4), shadow(stray()), at(2)) == patched(1004 + 9)
  expect has_all(store, [shadow(flipped(noise(1), 0)), shadow(stray())], 3)
  expect store.counts() == Counts { plain: 1, patched: 4 }
}

test "a named twin loses a tie with one that a sample finds" (seed: u64) {
  var store = Store.new(seed)
  sampled = changed(noise(1), [10, 20, 30, 40])
  write_all(edit store, [shadow(noise(1)), sampled])
  expect store.write_near(at(2), noise(1), at(0)) == patched(12)

  // The rows show that it's patched on machine 1's page.
  expect rows(store) == [(0, 1, 4096, 4096), (1, 1, 0, 2048), (2, 1, 12, 2060)]
}

test "twins of a distant page that only its name finds are regrouped" (seed: u64) {
  var store = Store.new(seed)
  store.write(at(0), noise(1))
  family = twins(shadow(stray()), 40)
  sizes = List.filled_by(40, number => store.write_near(at(1 + number), family[number], at(0)).size)
  expect sizes[0] == 1016 and sizes[39] == 6 and has_all(store, family, 1)
  expect store.counts() == Counts { plain: 2, patched: 39 }
}

test "a small patch on a named twin isn't moved to a regrouped family, as a large one is" {
  var store = Store.new(1)
  write_all(edit store, [noise(1), lookalike()] + twins(lookalike(), 20))
  expect store.write(at(100), shadow(lookalike())) == plain
  var unnamed = copy store
  expect unnamed.write(at(101), flipped(lookalike(), 100)) == patched(3)
  expect store.write_near(at(101), flipped(lookalike(), 100), at(100)) == patched(15)
}

test "a clone that keeps naming its own address stays patched on the template" (seed: u64) {
  var store = Store.new(seed)
  store.write(at(1), noise(1))
  store.clone_machine(1, 2)
  for mask in 1..5 {
    expect store.write_near(at(2), shadow(noise(1), u8(mask)), at(2)) == patched(12)
    expect read_back(store, at(2)) == shadow(noise(1), u8(mask)) and store.memory().stored == 4108
  }
}

test "a named old page is tried if it stays hidden for its dependents" {
  var store = store_with_family(6)
  expect store.write_near(at(0), shadow(noise(1)), at(0)) == patched(12)
  expect store.counts() == Counts { patched: 7, hidden: 1 }
    and read_back(store, at(0)) == shadow(noise(1))
}

test "a rewrite that promotes a dependent can name that, or the page whose place it takes" {
  var store = store_with_family(1)
  expect store.write_near(at(0), shadow(sibling(1)), at(each(0, 1))) == patched(12)
  expect has_all(store, [shadow(sibling(1)), sibling(1)]) and store.counts().hidden == 0
}

test "it's the heir that has to be near, and not the page whose place it takes" (seed: u64) {
  var store = Store.new(seed)
  (count, placement) = each((2046, patched(2056)), (2047, plain))
  write_all(edit store, [dense(), inverted(dense(), 0, count)])
  page = changed(dense(), [2304, 3328])
  expect store.write_near(at(0), page, at(0)) == placement
  expect read_back(store, at(0)) == page and store.counts().hidden == 0
}

test "either clone that names its own frame stays patched once the template has gone" (seed: u64) {
  var store = Store.new(seed)
  store.write(at(1), noise(1))
  for machine in 2..=3 {
    store.write_near(at(machine), shadow(noise(1), u8(machine)), at(1))
  }

  store.remove_machine(1)

  (own, other) = each((3, 2), (2, 3))
  expect store.write_near(at(own), shadow(noise(1), 4), at(own)) == patched(12)
  expect store.memory().stored == 4108 and read_back(store, at(own)) == shadow(noise(1), 4)
  expect read_back(store, at(other)) == shadow(noise(1), u8(other))
}

test "a patch that names its own frame is patched on the heir of its reference" (seed: u64) {
  var store = Store.new(seed)
  store.write(at(1), noise(1))
  for number in [4, 6, 8] { store.write(at(2, number), blot(noise(1), number)) }
  expect store.remove(at(1)) and store.counts().hidden == 1 and store.memory().stored == 4408

  page = shadow(blot(noise(1), 4))
  expect store.write_near(at(2, 4), page, at(2, 4)) == patched(220)
  expect store.memory().stored == 4524 and store.counts().hidden == 0
  expect read_back(store, at(2, 4)) == page
  for number in [6, 8] {
    expect read_back(store, at(2, number)) == blot(noise(1), number)
  }
}

test "a rewrite can name its own address when giving up the old page empties the store" {
  // Scattered bytes cost less as a patch than they do compressed, so the reference stays hidden.
  var store = Store.new(1), rng = random.new(1)
  speckled = changed(ramp(), List.filled_by(100, _ => rng.below(page_size)))
  write_all(edit store, [ramp(), speckled])
  expect store.remove(at(0)) and store.counts() == Counts { patched: 1, hidden: 1 }
  expect store.write_near(at(1), shadow(ramp()), at(1)).form == :compressed
  expect read_back(store, at(1)) == shadow(ramp()) and store.counts() == Counts { compressed: 1 }
}

// A page that has the bytes 1 to `count` from `start` on, and zeros elsewhere.
fn counting(start: Int, count: Int) -> List<u8> {
  var page = zeros()
  for number in 0..count { page[start + number] = u8(number + 1) }
  page
}

test "clones that fill a blank page alike find each other, though they name it" (seed: u64) {
  var store = Store.new(seed), page = counting(0, 250)
  store.write(at(1), zeros())
  for machine in 2..=8 {
    page[3] = u8(machine + 10)
    expect store.write_near(at(machine), page, at(1))
      == if machine == 2 { compressed(256) } else { patched(3) }
  }

  expect store.memory().stored == 280
}

test "a page isn't patched on a named one that only has its header" (seed: u64) {
  var store = Store.new(seed)
  page = concat([noise(1)[..8], noise(2)[8..]])
  store.write(at(1), noise(1))
  expect store.write_near(at(2), page, at(1)) == plain
  expect store.write(at(3), flipped(page, 100)) == patched(3) and store.memory().stored == 8195
}

// A page that doesn't compress, and has no byte that's zero or would be if it were inverted.
fn dense() -> List<u8> {
  var rng = random.new(1)
  List.filled_by(page_size, _ => u8(1 + rng.below(254)))
}

test "a named page is near if half of the new page's bytes differ, and no more" (seed: u64) {
  var store = Store.new(seed)
  (count, placement) = each((2046, patched(2056)), (2047, plain))
  page = changed(inverted(dense(), 0, count), [2304, 3328])
  store.write(at(1), dense())
  expect store.write_near(at(2), page, at(1)) == placement and read_back(store, at(2)) == page
}

test "a blank page that's named is near if 32 bytes differ, and no more" (seed: u64) {
  var store = Store.new(seed)
  (count, placement) = each((32, patched(36)), (33, compressed(45)))
  store.write(at(1), zeros())
  expect store.write_near(at(2), counting(1000, count), at(1)) == placement
  expect read_back(store, at(2)) == counting(1000, count)
}

test "the samples can still find a named page that isn't near" (seed: u64) {
  var store = Store.new(seed)
  page = inverted(dense(), 0, 3072)
  store.write(at(1), dense())
  expect store.write_near(at(2), page, at(1)) == patched(3076)
}

test "twins that name the same near page each repeat a small patch on it" (seed: u64) {
  var named = Store.new(seed), template = zeros()
  template[..500].copy_from(dense()[..500])
  page = inverted(template, 250, 250)
  named.write(at(1), template)
  var unnamed = copy named
  for machine in 2..30 {
    expect named.write_near(at(machine), flipped(page, 260 + machine), at(1)) == patched(254)
    expect unnamed.write(at(machine), flipped(page, 260 + machine)).size <= 6 or machine == 2
  }
}

test "a twin of a page that's patched on a named one is stored whole, if it names none" (
  seed: u64,
) {
  var store = Store.new(seed)
  half = changed(inverted(dense(), 0, 2046), [2304, 3328])
  store.write(at(1), dense())
  expect store.write_near(at(2), half, at(1)) == patched(2056)
  expect store.write(at(3), flipped(half, 100)) == plain
}

test "a named page is tried just when it's near, however full the two pages are" (seed: u32) {
  var rng = random.new(seed), store = Store.new(seed), page = zeros()
  filled = [rng.below(100), rng.below(page_size), page_size][rng.below(3)]
  page[rng.between(0, page_size - filled)..][..filled].copy_from(dense()[..filled])

  // The samples are spoiled first, and then one stretch, up to either side of one of the limits.
  distance = max(4, [32, filled / 2][rng.below(2)] + rng.between(-1, 1))
  var named = shadow(page), offset = rng.below(page_size), differing = 4
  is_cleared = rng.chance(0.5)
  while differing < distance {
    differing += Int(named[offset] == page[offset])
    named[offset] = if is_cleared and page[offset] != 0 { 0 } else { ~page[offset] }
    offset = (offset + 1) % page_size
  }

  // The name may also lead there through a patch, which is often near when its reference isn't.
  store.write(at(1), named)
  store.write_near(at(2), mutated(page, edit rng), at(1))
  if rng.chance(0.5) { _ = store.remove(at(2)) }
  check_write_near(edit store, at(each(2, 3)), page, at(each(1, 2)))
}

test "clones that name their own frames stay one family, whichever pages go" (seed: u32) {
  set_time_limit(120s)
  var rng = random.new(seed), store = Store.new(seed)
  (template, count) = ([noise(seed), prose(seed)][rng.below(2)], rng.between(2, 6))
  store.write(at(0), template)
  for machine in 1..=count { store.clone_machine(0, u32(machine)) }
  for step in 1..=30 {
    if rng.chance(0.15) and store.size() > 2 { _ = store.remove(at(rng.below(count + 1))) }
    address = at(try rng.choice(store.machines()))

    // The samples miss a shadow, so it's the name that has to find a twin.
    page = shadow(if rng.chance(0.5) { blot(template, rng.below(40)) } else { template }, u8(step))
    check_write_near(edit store, address, page, address)
    counts = store.counts()
    expect counts.plain + counts.compressed + counts.hidden == 1
  }
}

// Writes pages that differ in a counter. It checks as it goes, so that a slow store fails soon.
fn expect_quick_counters(seed: u64, offset: Int, count: Int, step: u64 = 1, base: [u8] = zeros()) {
  var store = Store.new(seed), page = copy base
  for number in 1..=count {
    page.store_le64(offset, step * u64(number))
    store.write(at(1, number), page)
    if number % 1000 == 0 { expect_spread(store) }
  }
}

test "60,000 counters are as quick to look up with a well-known seed as with the seed 1" {
  set_time_limit(120s)
  (seed, offset) = each((u64(1), 0), (0x61c8_8646_80b5_83eb, 0), (0x4ab3_25a7_0441_1782, 40))
  expect_quick_counters(seed, offset, 60_000)
}

test "60,000 counters are as quick to look up with a small seed, by their samples too" {
  set_time_limit(120s)
  expect_quick_counters(each(6066, 18_910), 0, 60_000)
}

test "with any hand-picked seed, pages that differ in a counter are quick to look up" (draw: u32) {
  set_time_limit(120s)
  var rng = random.new(draw)
  seed = try rng.choice(hand_picked_seeds())
  base = [zeros(), zeros(), List.filled(page_size, u8(255)), prose(draw)][rng.below(4)]
  step = [u64(1), 1, 48, 4096, u64(1) << 32][rng.below(5)]
  expect_quick_counters(seed, 4 * rng.below(page_size / 4 - 1), 2000, step, base)
}

test "a clone is charged for a hidden reference too, until that gives way" (seed: u64) {
  var store = Store.new(seed)
  store.write(at(1), noise(1))
  for number in 0..=8 { store.write(at(2, number), blot(noise(1), number)) }
  store.remove_machine(1)
  expect store.clone_machine(2, 3) == 9 and store.memory().stored == 5032
  expect store.counts() == Counts { shared: 9, patched: 9, hidden: 1 }
  expect rows(store) == [(2, 9, 0, 2516), (3, 9, 0, 2516)]

  store.remove_machine(2)
  expect rows(store) == [(3, 9, 5032, 5032)]

  expect store.remove_frames(3, 0, 7) == 8
  expect store.memory().stored == 4096 and store.counts().hidden == 0
  expect read_back(store, at(3, 8)) == blot(noise(1), 8)
}

test "a clone's address can be named once its source has gone, and the source's can't" (seed: u64) {
  var store = Store.new(seed)
  store.write(at(1), noise(1))
  store.clone_machine(1, 2)
  store.remove_machine(1)
  expect store.write_near(at(3, 0), shadow(noise(1), 1), at(2)) == patched(12)
  expect store.write_near(at(3, 1), shadow(noise(1), 2), at(1)) == plain
  expect store.memory().stored == 8204
}

test "clones that name a template's page each repeat its own small patch" (seed: u64) {
  var store = Store.new(seed)
  template = inverted(noise(1), 1500, 240)
  expect write_all(edit store, [noise(1), template]) == patched(244)
  for machine in 2..=101 {
    expect store.write_near(at(machine), flipped(template, 2000 + machine), at(1)) == patched(247)
  }

  expect store.memory().stored == 29_040
}
