// A hash table from small keys to plain values. Unlike a Map, it can hold a key several times, it
// shrinks, and it knows how much memory it holds. It probes linearly, and closes the gap after a
// removal, so there are no tombstones.

part proofs/index

pub trait IndexKey {
  // Only the high bits choose a slot, so those have to be well mixed.
  hash(self, seed: u64) -> u64
}

const smallest_capacity = 8

type Slot<K: Plain, V: Plain> { key: K, value: V }

// A slot that has the key of `blank` is vacant. At least a quarter of them are, so a probe ends.
pub type Index<K: IndexKey + Plain + Equal, V: Plain> {
  slots: List<Slot<K, V>>,
  pub readonly size: Size,
  seed: u64,
  blank: Slot<K, V>,
}
  claim is_table(@slots, @blank.key, @seed)
  claim @size == used_count(@slots, @blank.key) and 4 * @size <= 3 * @slots.size

pub spec fn Index.has(self, key: K, value: V) -> Bool {
  key != @blank.key and has_slot(@slots, Slot { key, value })
}

// Whether no key has two values.
pub spec fn Index.is_map(self) -> Bool {
  every key: K, first: V, second: V {
    if @has(key, first) and @has(key, second) { identical(first, second) }
  }
}

// The blank key can never be added.
pub fn Index.new(seed: u64, blank_key: K, blank_value: V) -> Index<K, V> {
  claim every key: K, value: V { not result.has(key, value) }

  Index { slots: [], size: 0, seed, blank: Slot { key: blank_key, value: blank_value } }
}

// The number of slots that it holds memory for.
pub fn Index.capacity(self) -> Size { @slots.size }

pub fn Index.is_empty(self) -> Bool {
  claim result == every key: K, value: V { not @has(key, value) }

  prove every slot in @slots { slot.key == @blank.key or @has(slot.key, slot.value) }
  @size == 0
}

// Starts to load the first few slots that a key's probe will visit.
pub inline fn Index.prefetch(self, key: K) {
  home = home_of(key, @seed, @slots.size)
  for step in 0..3 { @slots.prefetch(home + step) }
}

pub inline fn Index.get(self, key: K) -> V? {
  claim if result is some(value) {
    @has(key, value)
  } else {
    every value: V { not @has(key, value) }
  }

  @slots[try @position(key, _ => true)].value
}

// Returns one of the key's values that passes a test. It doesn't use `position`, whose claim is
// only of use for a test that can't panic.
pub inline fn Index.find(self, key: K, accepts: fn(V) -> Bool) -> V? {
  if @size == 0 { return none }
  var at = home_of(key, @seed, @slots.size)
  while @slots[at].key != @blank.key {
    if @slots[at].key == key and accepts(@slots[at].value) { return @slots[at].value }
    at = after(at, @slots.size)
  }

  none
}

// Visits each of the key's values.
pub inline fn Index.each(self, key: K, visit: fn(V)) {
  _ = @find(key, value => {
    visit(value)
    false
  })
}

pub fn Index.count(self, key: K) -> Int {
  var count = 0
  @each(key, _ => { count += 1 })
  count
}

// The key of each entry, in no useful order. It visits up to eight slots for each.
pub fn Index.keys(self) -> List<K> {
  claim every key: K {
    result.has(key) == any value: V { @has(key, value) }
  }

  claim if @is_map() { result.all_distinct(key => key) }

  var keys = List<K>()
  for at, slot in @slots {
    invariant every key: K {
      keys.has(key) == (key != @blank.key and any done in 0..at { @slots[done].key == key })
    }

    if slot.key == @blank.key { continue }
    prove every done in 0..=at {
      @slots[done].key != slot.key or @has(slot.key, @slots[done].value)
    }

    keys.push(slot.key)
  }

  keys
}

// Adds a value, beside any others that the key already has.
pub fn Index.add(edit self, key: K, value: V) {
  require key != @blank.key
  proved require not @has(key, value)
  claim every k: K, v: V {
    @has(k, v) == ((old self).has(k, v) or (k == key and identical(v, value)))
  }

  if 4 * (@size + 1) > 3 * @slots.size { @resize(@size + 1) }
  place(edit @slots, @blank.key, @seed, Slot { key, value })
  @size += 1
}

// Replaces the key's value, or adds the key.
pub fn Index.put(edit self, key: K, value: V) {
  proved require @is_map()
  claim every k: K, v: V {
    @has(k, v) == if k == key { identical(v, value) } else { (old self).has(k, v) }
  }

  at = @position(key, _ => true) else return @add(key, value)
  prove every other in 0..@slots.size { other == at or @slots[other].key != key } by {
    prove @has(key, @slots[at].value)
    prove if @slots[other].key == key { @has(key, @slots[other].value) }
  }

  @slots[at].value = value
}

// Removes the key's value that passes a test, if there is one.
pub fn Index.remove(edit self, key: K, accepts: fn(V) -> Bool) {
  proved require every first: V, second: V {
    if @has(key, first) and @has(key, second) and accepts(first) and accepts(second) {
      identical(first, second)
    }
  }

  claim every k: K, v: V {
    @has(k, v) == ((old self).has(k, v) and not (k == key and accepts(v)))
  }

  at = @position(key, accepts) else return
  prove @has(key, @slots[at].value)
  close_gap(edit @slots, @blank, @seed, at)
  @size -= 1
  if 8 * @size < @slots.size { @resize(@size) }
}

inline fn Index.position(self, key: K, accepts: fn(V) -> Bool) -> Int? {
  claim if result is some(at) {
    0 <= at < @slots.size
      and @slots[at].key == key
      and key != @blank.key
      and accepts(@slots[at].value)
  } else {
    every slot in @slots {
      slot.key == @blank.key or slot.key != key or not accepts(slot.value)
    }
  }

  if @size == 0 { return none }
  var at = home_of(key, @seed, @slots.size)
  spec home = at
  spec vacant = @slots.find_where(slot => slot.key == @blank.key) else 0
  while @slots[at].key != @blank.key {
    decreases if at <= vacant { vacant - at } else { vacant + @slots.size - at }
    invariant every passed in 0..@slots.size {
      not is_between(home, passed, at)
        or @slots[passed].key != key
        or not accepts(@slots[passed].value)
    }

    if @slots[at].key == key and accepts(@slots[at].value) { return at }
    at = after(at, @slots.size)
  }

  none
}

// Moves to a table that `count` entries fill half of.
fn Index.resize(edit self, count: Int) {
  proved require @size <= count
  claim 2 * count <= @slots.size
  claim every k: K, v: V { @has(k, v) == (old self).has(k, v) }

  capacity = if count == 0 { 0 } else { max(count * 2, smallest_capacity) }
  previous = replace(edit @slots, List.filled(capacity, @blank))
  for at, slot in previous {
    invariant every entry: Slot<K, V> {
      entry.key == @blank.key
        or has_slot(@slots, entry) == any done in 0..at { identical(previous[done], entry) }
    }

    if slot.key == @blank.key { continue }

    place(edit @slots, @blank.key, @seed, slot)
  }
}

fn place<K: IndexKey + Plain + Equal, V: Plain>(
  edit slots: [Slot<K, V>],
  blank: K,
  seed: u64,
  slot: Slot<K, V>,
) {
  proved require is_table(slots, blank, seed) and slot.key != blank and not has_slot(slots, slot)
  claim is_table(slots, blank, seed)
    and used_count(slots, blank) == used_count(old slots, blank) + 1
  claim every entry: Slot<K, V> {
    entry.key == blank
      or has_slot(slots, entry) == (has_slot(old slots, entry) or identical(entry, slot))
  }

  var at = home_of(slot.key, seed, slots.size)
  while slots[at].key != blank { at = after(at, slots.size) }

  slots[at] = slot
}

// Vacates a slot, and moves back the entries that a probe would otherwise no longer reach.
fn close_gap<K: IndexKey + Plain + Equal, V: Plain>(
  edit slots: [Slot<K, V>],
  blank: Slot<K, V>,
  seed: u64,
  first: Int,
) {
  proved require is_table(slots, blank.key, seed) and used_count(slots, blank.key) < slots.size
  proved require 0 <= first < slots.size and slots[first].key != blank.key
  claim is_table(slots, blank.key, seed)
  claim used_count(slots, blank.key) == used_count(old slots, blank.key) - 1
  claim every entry: Slot<K, V> {
    entry.key == blank.key
      or has_slot(slots, entry)
        == (has_slot(old slots, entry) and not identical(entry, (old slots)[first]))
  }

  spec vacant = slots.find_where(slot => slot.key == blank.key) else 0
  var gap = first, at = after(gap, slots.size)

  while slots[at].key != blank.key {
    invariant is_closing(old slots, slots, blank.key, seed, first, gap, at)
    invariant slots[vacant].key == blank.key and not is_between(gap, vacant, at)
    invariant used_count(slots, blank.key) == used_count(old slots, blank.key)

    // An entry can move back into the gap unless that would put it before its home.
    home = home_of(slots[at].key, seed, slots.size)
    if distance(home, at, slots.size) >= distance(gap, at, slots.size) {
      slots[gap] = slots[at]
      gap = at
    }

    at = after(at, slots.size)
  }

  slots[gap] = blank
}

inline fn home_of<K: IndexKey>(key: K, seed: u64, capacity: Size) -> Int {
  claim 0 <= result and (result < capacity or capacity == 0)

  Int(key.hash(seed).mul_high(u64(capacity)))
}

fn after(at: Int, capacity: Size) -> Int {
  if at + 1 == capacity { 0 } else { at + 1 }
}

// How many steps a probe takes to get from one slot to another.
fn distance(from: Int, to: Int, capacity: Size) -> Int {
  if from <= to { to - from } else { to + capacity - from }
}
