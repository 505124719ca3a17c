// Which machines have pages, and at which frames.
import ./exact_list { ExactList }
import ./frame_set { FrameSet }
import ./hashing
import ./index { Index, IndexKey }

// The bytes of a slot of `positions`, and of a Roster in a list. The tests compare these with the
// heap.
const slot_bytes = 16
pub const roster_bytes = 64

// The machine is widened so that neither a slot nor a Roster has padding, which builds lay out
// differently.
type MachineKey { machine: u64 }

MachineKey is IndexKey {
  fn hash(self, seed: u64) -> u64 { hashing.of_number(@machine, seed) }
}

const blank_key = MachineKey { machine: u64.max_value() }

pub type Roster { key: MachineKey, frames: FrameSet }

pub fn Roster.blank() -> Roster { Roster { key: blank_key, frames: FrameSet.new(0) } }

// A machine only has a roster while it has a frame.
pub type Rosters {
  seed: u64,
  list: ExactList<Roster>,
  positions: Index<MachineKey, Int>,  // Where each machine is in the list.
  set_bytes: Int,                     // The memory that all of the sets of frames hold.
}

pub fn Rosters.new(seed: u64) -> Rosters {
  Rosters {
    seed,
    list: ExactList.new(Roster.blank()),
    positions: Index.new(seed, blank_key, 0),
    set_bytes: 0,
  }
}

// The memory that it holds.
pub fn Rosters.table_bytes(self) -> Int {
  @positions.capacity() * slot_bytes + @list.capacity() * roster_bytes + @set_bytes
}

// The machines that have a frame, in rising order.
pub fn Rosters.machines(self) -> List<u32> {
  var machines = List.filled_by(@list.size, at => u32(@list.at(at).key.machine))
  machines.sort()
  machines
}

// A machine's frames from `first` to `last`, in rising order.
pub fn Rosters.frames(self, machine: u32, first: u64, last: u64) -> List<u64> {
  at = @positions.get(MachineKey { machine }) else return []
  @list.at(at).frames.between(first, last)
}

pub fn Rosters.add(edit self, machine: u32, frame: u64) {
  key = MachineKey { machine }
  at = @positions.get(key) else @list.size
  if at == @list.size {
    @list.push(Roster { key, frames: FrameSet.new(@seed) })
    @positions.add(key, at)
  }

  edit frames = @list.at(at).frames
  @set_bytes -= frames.table_bytes()
  frames.add(frame)
  @set_bytes += frames.table_bytes()
}

pub fn Rosters.remove(edit self, machine: u32, frame: u64) {
  key = MachineKey { machine }
  at = @positions.get(key) else return
  edit frames = @list.at(at).frames
  @set_bytes -= frames.table_bytes()
  frames.remove(frame)
  if not frames.is_empty() {
    @set_bytes += frames.table_bytes()
    return
  }

  // The last roster takes the place of the empty one.
  @positions.remove(key, _ => true)
  last = @list.pop()
  if at < @list.size {
    @positions.put(last.key, at)
    @list.at(at) = last
  }
}
