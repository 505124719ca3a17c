// Holds byte strings of about a page or less, in cells that are cut from large segments.
//
// A freed cell becomes a hole, which a later string fills. Once holes take too much room, the
// segment with the most of them is emptied into the others, and given back.
import ./exact_list { ExactList }
import ./pages { page_size, stride }

pub const largest_block = page_size + 16

// A cell starts with its string's size in 16 bits and its owner in 32, and is whole granules long.
pub const header_size = 6
const granule = 16
const most_granules = (header_size + largest_block + granule - 1) / granule

// A hole has this plus its granules where a size would be, and then the next hole of its size, in
// 48 bits. Its second word is the previous one, unless it's the first.
const hole_mark = 0x8000

// A few large segments keep their table in the processor's cache. A small store gets small ones.
const smallest_segment = 32 * 1024
const largest_segment = granule << 16

// Holes may take one byte for every this many that are in use, and a small segment besides.
const bytes_per_hole_byte = 8

// How many segments are compared before one is emptied, if there are that many.
const segments_to_compare = 1024

// The bytes that a Segment and its number take in a list. The tests compare these with the heap.
const segment_entry_bytes = 32
const segment_number_bytes = 4

// Where a byte string is. `cell` counts granules from the start of the segment.
pub data Block { segment: u32, cell: u16, size: u16 } where 1 <= size <= largest_block

// A segment's number, and then a cell's in the low 16 bits.
type Place = Int where 0 <= it < 1 << 48

const nowhere: Place = (1 << 48) - 1

// Its cells and holes come one after another, up to `filled`. A vacant one has no bytes.
type Segment { bytes: List<u8> = [], filled: u32 = 0, hole_bytes: u32 = 0 }

// Each block has an owner, which is a number that tells the caller whose block has moved.
pub type Arena {
  segments: ExactList<Segment>,
  vacant: ExactList<u32>,
  open: u32?,  // The segment that takes new cells when there's no hole for them.
  last_compared: Size,
  first_hole: [Place; most_granules + 1],  // By their granules.
  hole_bytes: Int,
  pub readonly cell_bytes: Int,   // The sum of the blocks' footprints.
  pub readonly block_bytes: Int,  // The sum of their sizes and headers.
  pub readonly segment_bytes: Int,
}

// The room that a block takes.
pub fn footprint(size: Int) -> Int { (header_size + size + granule - 1) & -granule }

fn place_of(segment: u32, start: Int) -> Place { (Int(segment) << 16) | (start / granule) }

fn Block.start(self) -> Int { Int(@cell) * granule }

pub fn Arena.new() -> Arena {
  Arena {
    segments: ExactList.new(Segment {}),
    vacant: ExactList.new(u32(0)),
    open: none,
    last_compared: 0,
    first_hole: [nowhere; most_granules + 1],
    hole_bytes: 0,
    cell_bytes: 0,
    block_bytes: 0,
    segment_bytes: 0,
  }
}

pub fn Arena.bytes(self, block: Block) -> edit [u8] {
  start = block.start() + header_size
  @segments.at(block.segment).bytes[start..start + block.size]
}

// A block's bytes, and then a stride of any others, for a reader that runs past the end.
pub fn Arena.padded_bytes(self, block: Block) -> [u8] {
  start = block.start() + header_size
  @segments.at(block.segment).bytes[start..start + block.size + stride]
}

// Roughly where a block is, or once was. From the lowest, its bits are the size in steps of 256,
// the start in steps of 128, and the segment's number. That's cut short in an arena of over 32 GiB.
pub type Hint { bits: u32 }

pub const no_hint = Hint { bits: 0 }

pub fn Block.hint(self) -> Hint {
  Hint { bits: (@segment <<% 17) | (u32(@cell >> 3) << 4) | u32(min(@size >> 8, 15)) }
}

// Starts to load the bytes that a hint points at, whatever they are now.
pub inline fn Arena.prefetch_hinted(self, hint: Hint) {
  number = Int(hint.bits >> 17)
  if number >= @segments.size { return }
  start = Int((hint.bits >> 4) & 0x1fff) * 128
  prefetch_range(@segments.at(number).bytes, start, Int(hint.bits & 15) * 256 + 256)
}

pub inline fn Arena.prefetch(self, block: Block) {
  prefetch_range(@segments.at(block.segment).bytes, block.start(), Int(block.size) + 64)
}

// Starts to load a block's header and its last bytes.
pub inline fn Arena.prefetch_ends(self, block: Block) {
  bytes = @segments.at(block.segment).bytes[..]
  bytes.prefetch(block.start())
  bytes.prefetch(block.start() + block.size)
}

inline fn prefetch_range(bytes: [u8], start: Int, size: Int) {
  for at in start..start + size by 128 {
    bytes.prefetch(at)
    bytes.prefetch(at + 64)
  }
}

// Makes a block for the caller to fill.
pub fn Arena.add(edit self, size: Int, owner: u32) -> Block {
  require 1 <= size <= largest_block

  room = footprint(size)
  place = @take_hole(room) else @take_new_cell(room)
  edit header = @words_at(place)
  header.store_le16(0, u16(size))
  header.store_le32(2, owner)
  @cell_bytes += room
  @block_bytes += header_size + size
  Block { segment: u32(place >> 16), cell: u16.wrap(place), size: u16(size) }
}

// Frees a block. Others may move, and `moved` is told the owner and the new block of each.
pub fn Arena.remove(edit self, block: Block, moved: fn(u32, Block)) {
  @cell_bytes -= footprint(block.size)
  @block_bytes -= header_size + block.size
  if @cell_bytes == 0 {
    self = Arena.new()
    return
  }

  @add_hole(place_of(block.segment, block.start()), footprint(block.size))
  while (@hole_bytes - smallest_segment) * bytes_per_hole_byte > @cell_bytes {
    @empty_segment(@sparse_segment(), moved)
  }
}

// The memory that it holds apart from its segments.
pub fn Arena.table_bytes(self) -> Int {
  @segments.capacity() * segment_entry_bytes + @vacant.capacity() * segment_number_bytes
}

// The first granule of a cell or a hole.
inline fn Arena.words_at(self, place: Place) -> edit [u8] {
  @segments.at(place >> 16).bytes.chunk(place & 0xffff, granule)
}

fn Arena.take_new_cell(edit self, room: Int) -> Place {
  number = if @open is some(open) and @segments.at(open).has_room(room) {
    open
  } else {
    @open_segment()
  }

  edit segment = @segments.at(number)
  start = Int(segment.filled)
  segment.filled = u32(start + room)
  place_of(number, start)
}

fn Segment.has_room(self, room: Int) -> Bool { @filled + room + stride <= @bytes.size }

fn Arena.open_segment(edit self) -> u32 {
  if @vacant.size == 0 {
    @vacant.push(u32(@segments.size))
    @segments.push(Segment {})
  }

  number = @vacant.pop()
  size = (1 << (@cell_bytes / 64).bit_width()).clamp(smallest_segment, largest_segment)
  @segments.at(number).bytes = List.filled(size, u8(0))
  @segment_bytes += size
  @open = number
  number
}

fn Arena.add_hole(edit self, place: Place, room: Int) {
  next = replace(edit @first_hole[room / granule], place)
  @set_next_hole(place, room, next)
  if next != nowhere { @words_at(next).store_le64(8, u64(place)) }
  @segments.at(place >> 16).hole_bytes += u32(room)
  @hole_bytes += room
}

fn Arena.set_next_hole(edit self, place: Place, room: Int, next: Place) {
  @words_at(place).store_le64(0, (u64(next) << 16) | u64(hole_mark + room / granule))
}

// Takes the smallest hole that has room. While there are few holes, larger ones are left whole.
fn Arena.take_hole(edit self, room: Int) -> Place? {
  wanted = room / granule
  largest = if @hole_bytes > @cell_bytes / 128 { most_granules } else { wanted }
  granules = wanted + try @first_hole[wanted..largest + 1].find_where(place => place != nowhere)
  place = @first_hole[granules]
  @unlink_hole(place, granules * granule)
  if granules > wanted { @add_hole(place + wanted, (granules - wanted) * granule) }
  place
}

fn Arena.unlink_hole(edit self, place: Place, room: Int) {
  next = Int(@words_at(place).load_le64(0) >> 16)
  if @first_hole[room / granule] == place {
    @first_hole[room / granule] = next
  } else {
    previous = @words_at(place).load_le64(8)
    @set_next_hole(Int(previous), room, next)
    if next != nowhere { @words_at(next).store_le64(8, previous) }
  }

  @segments.at(place >> 16).hole_bytes -= u32(room)
  @hole_bytes -= room
}

// Finds a segment with more than its share of holes, as there must be when the whole arena has.
fn Arena.sparse_segment(edit self) -> u32 {
  var best = @last_compared, compared = 0
  while compared < min(@segments.size, segments_to_compare) or not @segments.at(best).is_sparse() {
    @last_compared = if @last_compared + 1 < @segments.size { @last_compared + 1 } else { 0 }
    if @segments.at(@last_compared).is_sparser_than(@segments.at(best)) { best = @last_compared }
    compared += 1
  }

  u32(best)
}

fn Segment.is_sparse(self) -> Bool {
  Int(@hole_bytes) * bytes_per_hole_byte > @filled - @hole_bytes
}

fn Segment.is_sparser_than(self, other: Segment) -> Bool {
  if other.filled == 0 { return true }
  Int(@hole_bytes) * other.filled > Int(other.hole_bytes) * @filled
}

fn Arena.empty_segment(edit self, number: u32, moved: fn(u32, Block)) {
  // Its holes are taken off their lists first, so that no block moves into one of them.
  var starts = List<u32>(), at = 0
  while at < @segments.at(number).filled {
    size = Int(@segments.at(number).bytes.load_le16(at))
    if size >= hole_mark {
      @unlink_hole(place_of(number, at), (size - hole_mark) * granule)
      at += (size - hole_mark) * granule
    } else {
      starts.push(u32(at))
      @segments.at(number).bytes.prefetch(at + footprint(size))
      prefetch_range(@segments.at(number).bytes, at, size)
      at += footprint(size)
    }
  }

  bytes = replace(edit @segments.at(number), Segment {}).bytes
  @segment_bytes -= bytes.size
  @vacant.push(number)
  if @open == number { @open = none }
  for start in starts {
    (size, owner) = (Int(bytes.load_le16(start)), bytes.load_le32(start + 2))
    @cell_bytes -= footprint(size)
    @block_bytes -= header_size + size
    block = @add(size, owner)
    @bytes(block).copy_from(bytes[start + header_size..][..size])
    moved(owner, block)
  }
}
