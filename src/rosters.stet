// Which machines have pages, and at which frames.
import ./exact_list { ExactList }
import ./frame_set { FrameSet, are_rising }
import ./hashing
import ./index { Index, IndexKey }

// The bytes of a slot of `positions`, and of a Roster in a list. The tests compare these with the
// heap.
const slot_bytes = 16
pub const roster_bytes = 64

// The machine is widened so that neither a slot nor a Roster has padding, which builds lay out
// differently.
type MachineKey { machine: u64 }

MachineKey is IndexKey {
  fn hash(self, seed: u64) -> u64 { hashing.of_number(@machine, seed) }
}

const blank_key = MachineKey { machine: u64.max_value() }

pub type Roster { key: MachineKey, frames: FrameSet }

pub fn Roster.blank() -> Roster { Roster { key: blank_key, frames: FrameSet.new(0) } }

// A machine only has a roster while it has a frame.
pub type Rosters {
  seed: u64,
  list: ExactList<Roster>,
  positions: Index<MachineKey, Int>,  // Where each machine is in the list.
  set_bytes: Int,                     // The memory that all of the sets of frames hold.
}
  claim every key: MachineKey, at: Int {
    @positions.has(key, at) == (0 <= at < @list.size and @list.at(at).key == key)
  }
  claim @positions.is_map() and every at in 0..@list.size {
    @list.at(at).key.machine <= u32.max_value()
      and any frame: u64 { @list.at(at).frames.has(frame) }
  }
  claim @set_bytes == @list.all().sum(roster => roster.frames.table_bytes())

pub spec fn Rosters.has(self, machine: u32, frame: u64) -> Bool {
  opaque
  any at in 0..@list.size {
    @list.at(at).key.machine == machine and @list.at(at).frames.has(frame)
  }
}

pub fn Rosters.new(seed: u64) -> Rosters {
  claim every machine: u32, frame: u64 { not result.has(machine, frame) }

  Rosters {
    seed,
    list: ExactList.new(Roster.blank()),
    positions: Index.new(seed, blank_key, 0),
    set_bytes: 0,
  }
}

// The memory that it holds.
pub fn Rosters.table_bytes(self) -> Int {
  @positions.capacity() * slot_bytes + @list.capacity() * roster_bytes + @set_bytes
}

// The machines that have a frame, in rising order.
pub fn Rosters.machines(self) -> List<u32> {
  claim are_rising(result)
  claim every machine: u32 {
    result.has(machine) == any frame: u64 { @has(machine, frame) }
  }

  var machines = List.filled_by(@list.size, at => u32(@list.at(at).key.machine))
  prove every at in 0..@list.size { @positions.has(@list.at(at).key, at) }
  prove every machine: u32 {
    machines.has(machine) == any frame: u64 { @has(machine, frame) }
  }

  machines.sort()
  machines
}

// A machine's frames from `first` to `last`, in rising order.
pub fn Rosters.frames(self, machine: u32, first: u64, last: u64) -> List<u64> {
  claim are_rising(result)
  claim every frame: u64 {
    result.has(frame) == (first <= frame <= last and @has(machine, frame))
  }

  at = @positions.get(MachineKey { machine }) else return []
  @list.at(at).frames.between(first, last)
}

pub fn Rosters.add(edit self, machine: u32, frame: u64) {
  claim every m: u32, f: u64 {
    @has(m, f) == ((m, f) == (machine, frame) or (old self).has(m, f))
  }

  prove every at in 0..@list.size { @positions.has(@list.at(at).key, at) }
  key = MachineKey { machine }
  at = @positions.get(key) else @list.size
  if at == @list.size {
    @list.push(Roster { key, frames: FrameSet.new(@seed) })
    @positions.add(key, at)
  }

  edit frames = @list.at(at).frames
  @set_bytes -= frames.table_bytes()
  frames.add(frame)
  @set_bytes += frames.table_bytes()
}

pub fn Rosters.remove(edit self, machine: u32, frame: u64) {
  claim every m: u32, f: u64 {
    @has(m, f) == ((m, f) != (machine, frame) and (old self).has(m, f))
  }

  prove every at in 0..@list.size { @positions.has(@list.at(at).key, at) }
  key = MachineKey { machine }
  at = @positions.get(key) else return
  edit frames = @list.at(at).frames
  @set_bytes -= frames.table_bytes()
  frames.remove(frame)
  if not frames.is_empty() {
    @set_bytes += frames.table_bytes()
    return
  }

  // The last roster takes the place of the empty one.
  @positions.remove(key, _ => true)
  last = @list.pop()
  if at < @list.size {
    @positions.put(last.key, at)
    @list.at(at) = last
  }
}
