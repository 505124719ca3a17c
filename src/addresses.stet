// The names that callers give to pages, and the record that each has.
import ./hashing
import ./index { Index, IndexKey }
import ./records { Handle }
import ./rosters { Rosters }
import ./table { RecordId }

// A page's place: which virtual machine it belongs to, and its page frame number there.
pub data Address { machine: u32, frame: u64 }

// Neighboring frames share a slot of the index, which then fills one line of the processor's cache.
// The tests compare its size with the heap.
const frames_per_group = 6
const slot_bytes = 64

// The machine is widened so that a slot has no padding, which builds lay out differently.
type GroupKey { machine: u64, group: u64 }

GroupKey is IndexKey {
  fn hash(self, seed: u64) -> u64 {
    hashing.mix(hashing.mix(@group ^ seed, 0x9e37_79b9_7f4a_7c15) ^ @machine, 0xbf58_476d_1ce4_e5b9)
  }
}

// No frame's number is large enough to be in this group.
const blank_key = GroupKey { machine: 0, group: u64.max_value() }

fn Address.key(self) -> GroupKey {
  GroupKey { machine: @machine, group: @frame / frames_per_group }
}

fn Address.place(self) -> Int { Int(@frame % frames_per_group) }

// A group is only kept while one of its frames has a page.
type Group = [Handle; frames_per_group]

const empty_group: Group = [Handle.blank(); frames_per_group]

spec fn id_in(group: Group, address: Address) -> RecordId? {
  if group[address.place()].is_blank() { none } else { group[address.place()].id }
}

// `rosters` has the same addresses by machine, and a read never looks there. `ids` has the record
// of each address, for proofs.
pub type Addresses {
  pub readonly groups: Index<GroupKey, Group>,
  pub readonly rosters: Rosters,
  pub readonly size: Size,
  pub readonly ids: ProofOnly<SpecMap<Address, RecordId>>,
}
  claim @size == @ids.size() and @groups.is_map()
  claim every address: Address, group: Group {
    if @groups.has(address.key(), group) { id_in(group, address) == @ids.get(address) }
  }
  claim every address, _ in @ids {
    any group: Group { @groups.has(address.key(), group) }
  }
  claim every machine: u32, frame: u64 {
    @rosters.has(machine, frame) == @ids.has(Address { machine, frame })
  }

// How many addresses have a record.
pub spec fn Addresses.users_of(self, id: RecordId) -> Int {
  opaque

  claim result >= 0

  count_of(@ids, id)
}

spec fn count_of(ids: SpecMap<Address, RecordId>, id: RecordId) -> Int {
  ids.entry_list().count(entry => entry.value == id)
}

// An address is one of its record's users, besides any other that has the same record.
pub proof fn are_users(addresses: Addresses, address: Address) {
  spec ids = addresses.ids
  claim every other, id in ids {
    addresses.users_of(id) > Int(other != address and ids.get(address) == id)
  }
}

pub proof fn has_user(addresses: Addresses, id: RecordId) {
  claim addresses.users_of(id) == 0 or any _, had in addresses.ids { had == id }
}

pub fn Addresses.new(seed: u64) -> Addresses {
  claim result.ids.is_empty() and every id: RecordId { result.users_of(id) == 0 }

  Addresses {
    groups: Index.new(seed, blank_key, empty_group),
    rosters: Rosters.new(seed),
    size: 0,
    ids: proof_only(SpecMap<Address, RecordId>()),
  }
}

pub fn Addresses.group_bytes(self) -> Int { @groups.capacity() * slot_bytes }

pub fn Addresses.table_bytes(self) -> Int { @group_bytes() + @rosters.table_bytes() }

pub inline fn Addresses.prefetch(self, address: Address) { @groups.prefetch(address.key()) }

pub inline fn Addresses.get(self, address: Address) -> Handle? {
  claim result?.id == @ids.get(address)

  handle = (try @groups.get(address.key()))[address.place()]
  if handle.is_blank() { none } else { handle }
}

// Gives an address a handle, in place of any that it had.
pub fn Addresses.put(edit self, address: Address, handle: Handle) {
  require not handle.is_blank()
  claim identical(@ids, (old @ids).with_entry(address, handle.id))
  claim every id: RecordId {
    @users_of(id)
      == (old self).users_of(id) - Int((old @ids).get(address) == id) + Int(handle.id == id)
  }

  var group = @groups.get(address.key()) else empty_group
  if replace(edit group[address.place()], handle).is_blank() {
    @rosters.add(address.machine, address.frame)
    @size += 1
  }

  @groups.put(address.key(), group)
  @ids = proof_only(@ids.with_entry(address, handle.id))
}

// Removes an address, and returns the handle that it had.
pub fn Addresses.remove(edit self, address: Address) -> Handle? {
  claim result?.id == (old @ids).get(address)
  claim identical(@ids, if result is none { old @ids } else { (old @ids).without(address) })
  claim every id: RecordId {
    @users_of(id) == (old self).users_of(id) - Int((old @ids).get(address) == id)
  }

  var group = try @groups.get(address.key())
  handle = replace(edit group[address.place()], Handle.blank())
  if handle.is_blank() { return none }
  if group.all(other => other.is_blank()) {
    prove every other, _ in @ids { other == address or other.key() != address.key() }

    @groups.remove(address.key(), _ => true)
  } else {
    @groups.put(address.key(), group)
  }

  @rosters.remove(address.machine, address.frame)
  @size -= 1
  @ids = proof_only(@ids.without(address))
  handle
}
