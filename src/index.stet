// A hash table from small keys to plain values. Unlike a Map, it can hold a key several times, it
// shrinks, and it knows how much memory it holds. It probes linearly, and closes the gap after a
// removal, so there are no tombstones.

pub trait IndexKey {
  // Only the high bits choose a slot, so those have to be well mixed.
  hash(self, seed: u64) -> u64
}

const smallest_capacity = 8

type Slot<K: Plain, V: Plain> { key: K, value: V }

// A slot that has the key of `blank` is vacant. At least a quarter of them are, so a probe ends.
pub type Index<K: IndexKey + Plain + Equal, V: Plain> {
  slots: List<Slot<K, V>>,
  pub readonly size: Size,
  seed: u64,
  blank: Slot<K, V>,
}

// The blank key can never be added.
pub fn Index.new(seed: u64, blank_key: K, blank_value: V) -> Index<K, V> {
  Index { slots: [], size: 0, seed, blank: Slot { key: blank_key, value: blank_value } }
}

// The number of slots that it holds memory for.
pub fn Index.capacity(self) -> Size { @slots.size }

// Starts to load the first few slots that a key's probe will visit.
pub inline fn Index.prefetch(self, key: K) {
  home = @home(key)
  for step in 0..3 { @slots.prefetch(home + step) }
}

pub inline fn Index.get(self, key: K) -> edit V? { @find(key, _ => true) }

// Returns one of the key's values that passes a test.
pub inline fn Index.find(self, key: K, accepts: fn(V) -> Bool) -> edit V? {
  @slots[try @position(key, accepts)].value
}

// Adds a value, beside any that the key already has.
pub fn Index.add(edit self, key: K, value: V) {
  require key != @blank.key

  if 4 * (@size + 1) > 3 * @slots.size { @resize(@size + 1) }
  @place(Slot { key, value })
  @size += 1
}

// Replaces the key's value, or adds the key.
pub fn Index.put(edit self, key: K, value: V) {
  if @position(key, _ => true) is some(at) { @slots[at].value = value } else { @add(key, value) }
}

// Removes one of the key's values that passes a test, if there is one.
pub fn Index.remove(edit self, key: K, accepts: fn(V) -> Bool) {
  var gap = @position(key, accepts) else return
  var at = @after(gap)
  while @slots[at].key != @blank.key {
    // An entry can move back into the gap unless that would put it before its home.
    if @distance(@home(@slots[at].key), at) >= @distance(gap, at) {
      @slots[gap] = @slots[at]
      gap = at
    }

    at = @after(at)
  }

  @slots[gap] = @blank
  @size -= 1
  if 8 * @size < @slots.size { @resize(@size) }
}

inline fn Index.position(self, key: K, accepts: fn(V) -> Bool) -> Int? {
  if @size == 0 { return none }
  var at = @home(key)
  while @slots[at].key != @blank.key {
    if @slots[at].key == key and accepts(@slots[at].value) { return at }
    at = @after(at)
  }

  none
}

fn Index.place(edit self, slot: Slot<K, V>) {
  var at = @home(slot.key)
  while @slots[at].key != @blank.key { at = @after(at) }
  @slots[at] = slot
}

// Moves to a table that `count` entries fill half of.
fn Index.resize(edit self, count: Int) {
  capacity = if count == 0 { 0 } else { max(count * 2, smallest_capacity) }
  previous = replace(edit @slots, List.filled(capacity, @blank))
  for slot in previous {
    if slot.key != @blank.key { @place(slot) }
  }
}

inline fn Index.home(self, key: K) -> Int { Int(key.hash(@seed).mul_high(u64(@slots.size))) }

fn Index.after(self, at: Int) -> Int {
  if at + 1 == @slots.size { 0 } else { at + 1 }
}

// How many steps a probe takes to get from one slot to another.
fn Index.distance(self, from: Int, to: Int) -> Int {
  if from <= to { to - from } else { to + @slots.size - from }
}
