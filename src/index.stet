// A hash table from small keys to record numbers. Unlike a Map, it can hold a key several times, it
// shrinks, and it knows how much memory it holds. It probes linearly, and closes the gap after a
// removal, so there are no tombstones.

pub trait IndexKey {
  // Only the high bits choose a slot, so those have to be well mixed.
  hash(self, seed: u64) -> u64
}

const smallest_capacity = 8
const vacant: u32 = 0xffff_ffff

type Slot<K: Plain> { key: K, value: u32 }

// A vacant slot has the key `blank`. At least a quarter of the slots are vacant, so a probe ends.
pub type Index<K: IndexKey + Plain + Equal> {
  slots: List<Slot<K>>,
  pub readonly size: Size,
  seed: u64,
  blank: K,
}

pub fn Index.new(seed: u64, blank: K) -> Index<K> { Index { slots: [], size: 0, seed, blank } }

// The number of slots that it holds memory for.
pub fn Index.capacity(self) -> Size { @slots.size }

pub fn Index.get(self, key: K) -> u32? { @find(key, _ => true) }

// Returns one of the key's values that passes a test.
pub fn Index.find(self, key: K, accepts: fn(u32) -> Bool) -> u32? {
  @slots[try @position(key, accepts)].value
}

// Adds a value, beside any that the key already has.
pub fn Index.add(edit self, key: K, value: u32) {
  require value != vacant

  if 4 * (@size + 1) > 3 * @slots.size { @resize(@size + 1) }
  @place(Slot { key, value })
  @size += 1
}

// Replaces the key's value, or adds the key.
pub fn Index.put(edit self, key: K, value: u32) {
  require value != vacant

  if @position(key, _ => true) is some(at) { @slots[at].value = value } else { @add(key, value) }
}

// Removes the key if it has this value.
pub fn Index.remove(edit self, key: K, value: u32) {
  var gap = @position(key, found => found == value) else return
  var at = @after(gap)
  while @slots[at].value != vacant {
    // An entry can move back into the gap unless that would put it before its home.
    if @distance(@home(@slots[at].key), at) >= @distance(gap, at) {
      @slots[gap] = @slots[at]
      gap = at
    }

    at = @after(at)
  }

  @slots[gap] = Slot { key: @blank, value: vacant }
  @size -= 1
  if 8 * @size < @slots.size { @resize(@size) }
}

fn Index.position(self, key: K, accepts: fn(u32) -> Bool) -> Int? {
  if @size == 0 { return none }
  var at = @home(key)
  while @slots[at].value != vacant {
    if @slots[at].key == key and accepts(@slots[at].value) { return at }
    at = @after(at)
  }

  none
}

fn Index.place(edit self, slot: Slot<K>) {
  var at = @home(slot.key)
  while @slots[at].value != vacant { at = @after(at) }
  @slots[at] = slot
}

// Moves to a table that `count` entries fill two fifths of.
fn Index.resize(edit self, count: Int) {
  capacity = if count == 0 { 0 } else { max(count * 5 / 2, smallest_capacity) }
  previous = replace(edit @slots, List.filled(capacity, Slot { key: @blank, value: vacant }))
  for slot in previous {
    if slot.value != vacant { @place(slot) }
  }
}

fn Index.home(self, key: K) -> Int { Int(key.hash(@seed).mul_high(u64(@slots.size))) }

fn Index.after(self, at: Int) -> Int {
  if at + 1 == @slots.size { 0 } else { at + 1 }
}

// How many steps a probe takes to get from one slot to another.
fn Index.distance(self, from: Int, to: Int) -> Int {
  if from <= to { to - from } else { to + @slots.size - from }
}
