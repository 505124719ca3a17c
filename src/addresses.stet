// The names that callers give to pages, and the record that each has.
import ./hashing
import ./index { Index, IndexKey }
import ./records { Handle }

// A page's place: which virtual machine it belongs to, and its page frame number there.
pub data Address { machine: u32, frame: u64 }

// Neighboring frames share a slot of the index, which then fills one line of the processor's cache.
// The tests compare its size with the heap.
const frames_per_group = 6
const slot_bytes = 64

// The machine is widened so that a slot has no padding, which builds lay out differently.
type GroupKey { machine: u64, group: u64 }

GroupKey is IndexKey {
  fn hash(self, seed: u64) -> u64 {
    hashing.mix(hashing.mix(@group ^ seed, 0x9e37_79b9_7f4a_7c15) ^ @machine, 0xbf58_476d_1ce4_e5b9)
  }
}

// No frame's number is large enough to be in this group.
const blank_key = GroupKey { machine: 0, group: u64.max_value() }

fn Address.key(self) -> GroupKey {
  GroupKey { machine: @machine, group: @frame / frames_per_group }
}

fn Address.place(self) -> Int { Int(@frame % frames_per_group) }

// A group is only kept while one of its frames has a page.
type Group = [Handle; frames_per_group]

const empty_group: Group = [Handle.blank(); frames_per_group]

pub type Addresses { groups: Index<GroupKey, Group>, pub readonly size: Size }

pub fn Addresses.new(seed: u64) -> Addresses {
  Addresses { groups: Index.new(seed, blank_key, empty_group), size: 0 }
}

pub fn Addresses.table_bytes(self) -> Int { @groups.capacity() * slot_bytes }

pub inline fn Addresses.prefetch(self, address: Address) { @groups.prefetch(address.key()) }

pub inline fn Addresses.get(self, address: Address) -> Handle? {
  handle = (try @groups.get(address.key()))[address.place()]
  if handle.is_blank() { none } else { handle }
}

// Gives an address a handle, in place of any that it had.
pub fn Addresses.put(edit self, address: Address, handle: Handle) {
  require not handle.is_blank()

  if edit @groups.get(address.key()) is some(group) {
    if replace(edit group[address.place()], handle).is_blank() { @size += 1 }
    return
  }

  var group = empty_group
  group[address.place()] = handle
  @groups.add(address.key(), group)
  @size += 1
}

// Removes an address, and returns the handle that it had.
pub fn Addresses.remove(edit self, address: Address) -> Handle? {
  edit group = try @groups.get(address.key())
  handle = replace(edit group[address.place()], Handle.blank())
  if handle.is_blank() { return none }
  if group.all(other => other.is_blank()) { @groups.remove(address.key(), _ => true) }
  @size -= 1
  handle
}
