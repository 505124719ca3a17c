// Large blocks of memory that are cut into cells. A write to one cell never reaches another.
part proofs/segments

import ./exact_list { ExactList }
import ./pages { stride }

// A cell is whole granules long.
pub const granule = 16

// A few large segments keep their table in the processor's cache. A small store gets small ones.
pub const smallest_segment = 32 * 1024
const largest_segment = granule * places_per_segment

// Holes may take one byte for every this many that are in use, and a small segment besides.
pub const bytes_per_hole_byte = 8

// How many segments are compared before one is emptied, if there are that many.
const segments_to_compare = 1024

// The bytes that a Segment and its number take in a list. The tests compare these with the heap.
const segment_entry_bytes = 32
const segment_number_bytes = 4

// Where a cell is: a segment's number, and then a count of granules in the low 16 bits.
pub type Place = Int where 0 <= it < 1 << 48

const granule_bits = 16
pub const places_per_segment = 1 << granule_bits

pub const nowhere: Place = (1 << 48) - 1

// A place's segment, and the byte at which it starts there, for proofs.
pub spec fn segment_of(place: Int) -> Int { place / places_per_segment }

pub spec fn start_of(place: Int) -> Int { place % places_per_segment * granule }

pub inline fn place_of(segment: u32, start: Int) -> Place {
  proved require 0 <= start < largest_segment
  claim result == places_per_segment * Int(segment) + start / granule

  (Int(segment) << granule_bits) | (start / granule)
}

pub inline fn segment_number(place: Place) -> u32 {
  claim result == segment_of(place)

  u32(place >> granule_bits)
}

pub inline fn byte_offset(place: Place) -> Int {
  claim result == start_of(place)

  (place & (places_per_segment - 1)) * granule
}

// The bytes of each cell, by its place.
pub type Cells = SpecMap<Int, List<u8>>

// Whether a segment's bytes have a cell in its place.
pub spec fn has_cell(bytes: [u8], place: Int, cell: [u8]) -> Bool {
  0 <= place
    and start_of(place) + cell.size + stride <= bytes.size <= largest_segment
    and every at in 0..cell.size { cell[at] == bytes[start_of(place) + at] }
}

// Its cells come one after another, up to `filled`. A vacant one has no bytes.
type Segment { bytes: List<u8> = [], filled: u32 = 0, hole_bytes: u32 = 0 }

pub type Segments {
  list: ExactList<Segment>,
  vacant: ExactList<u32>,
  open: u32?,  // The segment that new cells are cut from.
  last_compared: Size,
  pub readonly total_bytes: Int,
  pub readonly cells: ProofOnly<Cells>,
}
  claim are_stored(@list, @cells) and are_tiled(@list, @cells) and are_apart(@cells)
  claim are_vacant(@list, @vacant)
  claim @total_bytes == size_of_all(@list)

// The heap memory that it holds, given the sizes of its lists' entries.
pub spec fn Segments.held_bytes(self) -> Int {
  size_of_all(@list)
    + @list.capacity() * segment_entry_bytes
    + @vacant.capacity() * segment_number_bytes
}

spec fn size_of_all(list: ExactList<Segment>) -> Int {
  list.all().sum(segment => segment.bytes.size)
}

pub fn Segments.new() -> Segments {
  claim result.cells.is_empty()

  Segments {
    list: ExactList.new(Segment {}),
    vacant: ExactList.new(u32(0)),
    open: none,
    last_compared: 0,
    total_bytes: 0,
    cells: proof_only(SpecMap<Int, List<u8>>()),
  }
}

// How many numbers are in use, for segments or vacant ones.
pub inline fn Segments.count(self) -> Size { @list.size }

// The memory that it holds apart from the segments themselves.
pub fn Segments.table_bytes(self) -> Int {
  @list.capacity() * segment_entry_bytes + @vacant.capacity() * segment_number_bytes
}

pub inline fn Segments.bytes(self, number: Int) -> [u8] {
  claim every place, cell in @cells { segment_of(place) != number or has_cell(result, place, cell) }

  @list.at(number).bytes
}

// The first granule of a cell.
pub inline fn Segments.head(self, place: Place) -> [u8] {
  proved require @cells.has(place)
  claim result.size == granule and every at in 0..granule { result[at] == @cells[place][at] }

  @list.at(segment_number(place)).bytes[byte_offset(place)..][..granule]
}

// Overwrites some of a cell's bytes. It's the type's claim that ties `cells` to the real ones.
pub inline fn Segments.write(edit self, place: Place, at: Size, bytes: [u8]) {
  proved require @cells.has(place) and at + bytes.size <= @cells[place].size
  spec cell = (old @cells)[place]
  claim identical(
    @cells,
    (old @cells).with_entry(place, cell[..at] + bytes + cell[at + bytes.size..]),
  )

  start = byte_offset(place) + at
  @list.at(segment_number(place)).bytes[start..start + bytes.size].copy_from(bytes)
  @cells = proof_only(@cells.with_entry(place, cell[..at] + bytes + cell[at + bytes.size..]))
  proof written(old @list, @list, old @cells, @cells, place)
}

// Cuts a cell that's never been used. If that takes another segment, its size suits `used_bytes`.
pub fn Segments.cut(edit self, room: Int, used_bytes: Int) -> Place {
  proved require 0 < room <= smallest_segment - stride and room % granule == 0
  claim not (old @cells).has(result) and @cells.has(result) and @cells[result].size == room
  claim identical(@cells, (old @cells).with_entry(result, @cells[result]))

  number = if @open is some(open) and @list.at(open).has_room(room) {
    open
  } else {
    @open_segment(used_bytes)
  }

  spec before = @list
  edit segment = @list.at(number)
  start = Int(segment.filled)
  segment.filled = u32(start + room)
  place = place_of(number, start)
  @cells = proof_only(@cells.with_entry(place, @list.at(number).bytes[start..start + room]))
  proof was_cut(before, @list, old @cells, @cells, place)
  place
}

fn Segment.has_room(self, room: Int) -> Bool { @filled + room + stride <= @bytes.size }

fn Segments.open_segment(edit self, used_bytes: Int) -> u32 {
  claim result < @list.size and @list.at(result).filled == 0
  claim @list.at(result).bytes.size >= smallest_segment

  var number = u32(@list.size)
  if @vacant.size == 0 { @list.push(Segment {}) } else { number = @vacant.pop() }
  size = (1 << (used_bytes / 64).bit_width()).clamp(smallest_segment, largest_segment)
  @list.at(number).bytes = List.filled(size, u8(0))
  @total_bytes += size
  @open = number
  number
}

// Makes two cells of one, and returns the second. No bytes change, so this is only for proofs.
pub inline fn Segments.split(edit self, place: Place, room: Int) -> Place {
  proved require @cells.has(place) and 0 < room < @cells[place].size and room % granule == 0
  spec cell = (old @cells)[place]
  claim not (old @cells).has(result)
  claim identical(
    @cells,
    (old @cells).with_entry(place, cell[..room]).with_entry(result, cell[room..]),
  )

  rest = place + room / granule
  @cells = proof_only(@cells.with_entry(place, cell[..room]).with_entry(rest, cell[room..]))
  proof was_split(@list, old @cells, @cells, place, room)
  rest
}

// The cell that follows one in its segment, given that one's size.
pub inline fn Segments.after(self, place: Place, room: Int) -> Place? {
  proved require @cells.has(place) and @cells[place].size == room
  claim if result is some(next) {
    @cells.has(next) and place < next and segment_of(next) == segment_of(place)
  }

  claim every other, _ in @cells {
    other <= place
      or segment_of(other) != segment_of(place)
      or (result is some(next) and next <= other)
  }

  if byte_offset(place) + room == @list.at(segment_number(place)).filled { return none }
  place + room / granule
}

// Notes that a cell has become a hole, or with a negative size that it's stopped being one.
pub inline fn Segments.count_hole(edit self, place: Place, size: Int) {
  edit segment = @list.at(segment_number(place))
  segment.hole_bytes = u32(segment.hole_bytes + size)
  proof recounted(old @list, @list, @cells)
}

// Finds a segment with more than its share of holes, as there must be when the whole arena has.
// It returns that segment's first cell.
pub fn Segments.find_sparse(edit self) -> Place {
  claim @cells.has(result) and start_of(result) == 0

  var best = @last_compared, compared = 0
  while compared < min(@list.size, segments_to_compare) or not @list.at(best).is_sparse() {
    @last_compared = if @last_compared + 1 < @list.size { @last_compared + 1 } else { 0 }
    if @list.at(@last_compared).is_sparser_than(@list.at(best)) { best = @last_compared }
    compared += 1
  }

  place_of(u32(best), 0)
}

fn Segment.is_sparse(self) -> Bool {
  Int(@hole_bytes) * bytes_per_hole_byte > @filled - @hole_bytes
}

fn Segment.is_sparser_than(self, other: Segment) -> Bool {
  if other.filled == 0 { return true }
  Int(@hole_bytes) * other.filled > Int(other.hole_bytes) * @filled
}

// Takes away the segment that a cell is in, with all of its cells, and returns its bytes.
pub fn Segments.take_out(edit self, place: Place) -> List<u8> {
  proved require @cells.has(place)
  claim every other: Int {
    @cells.get(other)
      == if segment_of(other) == segment_of(place) { none } else { (old @cells).get(other) }
  }

  claim every other, cell in old @cells {
    segment_of(other) != segment_of(place) or has_cell(result, other, cell)
  }

  number = segment_number(place)
  bytes = replace(edit @list.at(number), Segment {}).bytes
  @total_bytes -= bytes.size
  @vacant.push(number)
  if @open == number { @open = none }
  @cells = proof_only(@cells.filter((other, _) => segment_of(other) != number))
  proof taken_out(old @list, @list, old @cells, @cells, number)
  bytes
}
