// Holds byte strings of about a page or less, in cells that are cut from large segments.
//
// A freed cell becomes a hole, which a later string fills. Once holes take too much room, the
// segment with the most of them is emptied into the others, and given back.
part proofs/arena

import ./holes { Holes, are_marked, differ_only_at, unaffected, hole_mark, mark_of }
import ./pages { page_size, stride }
import ./segments {
  Cells, Place, Segments, byte_offset, bytes_per_hole_byte, granule, has_cell, is_whole_granules,
  place_of, places_per_segment, segment_number, segment_of, smallest_segment, start_of,
}

pub const largest_block = page_size + 16

// A cell starts with its string's size in 16 bits and its owner in 32.
pub const header_size = 6

// Where a byte string is. `cell` counts granules from the start of the segment.
pub data Block { segment: u32, cell: u16, size: u16 } where 1 <= size <= largest_block

// A block that's now somewhere else.
pub data Relocation { owner: u32, block: Block }

// Each block has an owner, which is a number that tells the caller whose block has moved. For
// proofs, it keeps each owner's block and the bytes that were put there.
pub type Arena {
  segments: Segments,
  holes: Holes,
  pub readonly cell_bytes: Int,
  pub readonly block_bytes: Int,
  pub readonly blocks: ProofOnly<SpecMap<u32, Block>>,
  pub readonly contents: ProofOnly<SpecMap<u32, List<u8>>>,
}
  claim every owner: u32 {
    @blocks.get(owner) is some(block) and @contents.get(owner)?.size == block.size
      or (not @blocks.has(owner) and not @contents.has(owner))
  }
  claim @holes.fit(@segments.cells) and are_held(@holes, @segments.cells, @blocks, @contents)
  claim @cell_bytes == @contents.entry_list().sum(entry => room_for(entry.value.size))
  claim @block_bytes == @contents.entry_list().sum(entry => header_size + entry.value.size)

// The room that a block takes.
pub fn footprint(size: Int) -> Int {
  claim if size >= 0 { result == room_for(size) }

  (header_size + size + granule - 1) & -granule
}

pub spec fn room_for(size: Int) -> Int { (header_size + size + granule - 1) / granule * granule }

fn Block.start(self) -> Int { Int(@cell) * granule }

spec fn Block.place(self) -> Int { places_per_segment * Int(@segment) + @cell }

pub fn Arena.new() -> Arena {
  claim result.blocks.is_empty() and result.contents.is_empty()

  Arena {
    segments: Segments.new(),
    holes: Holes.new(),
    cell_bytes: 0,
    block_bytes: 0,
    blocks: proof_only(SpecMap<u32, Block>()),
    contents: proof_only(SpecMap<u32, List<u8>>()),
  }
}

pub spec fn Arena.held_bytes(self) -> Int { @segments.held_bytes() }

pub fn Arena.segment_bytes(self) -> Int { @segments.total_bytes }

// The memory that it holds apart from its segments.
pub fn Arena.table_bytes(self) -> Int { @segments.table_bytes() }

pub spec fn Arena.has(self, block: Block) -> Bool {
  any _, held in @blocks { held == block }
}

pub fn Arena.bytes(self, block: Block) -> [u8] {
  proved require @has(block)
  claim every owner, held in @blocks { held != block or result == @contents[owner] }

  @padded_bytes(block)[..block.size]
}

// A block's bytes, and then a stride of any others, for a reader that runs past the end.
pub fn Arena.padded_bytes(self, block: Block) -> [u8] {
  proved require @has(block)
  claim never panics
  claim result.size == block.size + stride
  claim every owner, held in @blocks {
    held != block or result[..block.size] == @contents[owner]
  } by {
    if held == block {
      prove is_held(@holes, @segments.cells, owner, block, @contents[owner])
    }
  }

  proof has_cell_for(self, block)
  start = block.start() + header_size
  @segments.bytes(block.segment)[start..start + block.size + stride]
}

// Roughly where a block is, or once was. From the lowest, its bits are the size in steps of 256,
// the start in steps of 128, and the segment's number. That's cut short in an arena of over 32 GiB.
pub type Hint { bits: u32 }

pub const no_hint = Hint { bits: 0 }

pub fn Block.hint(self) -> Hint {
  Hint { bits: (@segment <<% 17) | (u32(@cell >> 3) << 4) | u32(min(@size >> 8, 15)) }
}

// Starts to load the bytes that a hint points at, whatever they are now.
pub inline fn Arena.prefetch_hinted(self, hint: Hint) {
  number = Int(hint.bits >> 17)
  if number >= @segments.count() { return }
  start = Int((hint.bits >> 4) & 0x1fff) * 128
  prefetch_range(@segments.bytes(number), start, Int(hint.bits & 15) * 256 + 256)
}

pub inline fn Arena.prefetch(self, block: Block) {
  proved require @has(block)
  claim never panics

  proof has_cell_for(self, block)
  prefetch_range(@segments.bytes(block.segment), block.start(), Int(block.size) + 64)
}

// Starts to load a block's header and its last bytes.
pub inline fn Arena.prefetch_ends(self, block: Block) {
  bytes = @segments.bytes(block.segment)
  bytes.prefetch(block.start())
  bytes.prefetch(block.start() + block.size)
}

inline fn prefetch_range(bytes: [u8], start: Int, size: Int) {
  for at in start..start + size by 128 {
    bytes.prefetch(at)
    bytes.prefetch(at + 64)
  }
}

// Gives an owner that has no block one with `bytes` and then `more`.
pub fn Arena.add(edit self, owner: u32, bytes: [u8], more: [u8]) -> Block {
  require 1 <= bytes.size + more.size <= largest_block
  proved require not @blocks.has(owner)
  claim identical(@blocks, (old @blocks).with_entry(owner, result))
  claim identical(@contents, (old @contents).with_entry(owner, bytes + more))
  claim @cell_bytes == old @cell_bytes + room_for(bytes.size + more.size)

  block = fill_cell(edit @segments, edit @holes, @cell_bytes, owner, bytes, more)
  @cell_bytes += footprint(block.size)
  @block_bytes += header_size + block.size
  @blocks = proof_only(@blocks.with_entry(owner, block))
  @contents = proof_only(@contents.with_entry(owner, bytes + more))
  proof one_more_held(
    old @holes,
    old @segments.cells,
    old @blocks,
    old @contents,
    @holes,
    @segments.cells,
    @contents,
    owner,
    block,
  )
  block
}

// Frees an owner's block. The caller should then empty segments while `has_too_many_holes`.
pub fn Arena.remove(edit self, owner: u32, block: Block) {
  proved require @blocks.get(owner) == block
  claim every other: u32 {
    @blocks.get(other) == (if other == owner { none } else { (old @blocks).get(other) })
      and @contents.get(other) == (if other == owner { none } else { (old @contents).get(other) })
  }

  claim @cell_bytes == old @cell_bytes - room_for(block.size)

  prove is_held(@holes, @segments.cells, owner, block, @contents[owner])
  @cell_bytes -= footprint(block.size)
  @block_bytes -= header_size + block.size
  @blocks = proof_only(@blocks.without(owner))
  @contents = proof_only(@contents.without(owner))
  if @cell_bytes == 0 {
    proof none_take_no_room(@contents)
    self = Arena.new()
    return
  }

  @holes.add(edit @segments, place_of(block.segment, block.start()), footprint(block.size))
  proof one_fewer_held(
    old @holes,
    old @segments.cells,
    old @blocks,
    old @contents,
    @holes,
    @segments.cells,
    owner,
  )
}

pub fn Arena.has_too_many_holes(self) -> Bool {
  (@holes.total_bytes - smallest_segment) * bytes_per_hole_byte > @cell_bytes
}

// Moves the blocks out of a segment that has many holes, and gives it back.
pub fn Arena.empty_a_segment(edit self) -> List<Relocation> {
  require @has_too_many_holes()
  claim every relocation in result { @blocks.get(relocation.owner) == relocation.block }
  claim every owner, block in old @blocks {
    @blocks.get(owner) == block or any relocation in result { relocation.owner == owner }
  }

  proof all_held(@holes, @segments.cells, @blocks, @contents)
  first = @segments.find_sparse()
  places = list_blocks(edit @segments, edit @holes, first)
  spec listed = @segments.cells
  bytes = @segments.take_out(first)
  proof unaffected(@holes, listed, @segments.cells)
  @blocks = proof_only(@blocks.filter((_, block) => block.segment != segment_of(first)))
  proof segment_not_held(
    old @holes,
    old @segments.cells,
    old @blocks,
    @contents,
    @holes,
    @segments.cells,
    @blocks,
    segment_of(first),
  )

  var relocations = List<Relocation>()
  for number, place in places {
    // The arena stays sound, and the list says where each block that has moved is now.
    invariant @holes.fit(@segments.cells) and are_held(@holes, @segments.cells, @blocks, @contents)
    invariant every relocation in relocations { @blocks.get(relocation.owner) == relocation.block }
    invariant every owner, block in old @blocks {
      if block.segment != segment_of(first) {
        @blocks.get(owner) == block
      } else if number < places.size and block.place() >= places[number] {
        not @blocks.has(owner)
      } else {
        any relocation in relocations { relocation.owner == owner }
      }
    }

    start = byte_offset(place)
    (size, owner) = (Int(bytes.load_le16(start)), bytes.load_le32(start + 2))
    proof read_cell(old @holes, old @segments.cells, old @blocks, @contents, bytes, place)
    spec before = (@holes, @segments.cells, @blocks)
    block = fill_cell(
      edit @segments,
      edit @holes,
      @cell_bytes,
      owner,
      bytes[start + header_size..][..size],
      [],
    )
    proof one_more_held(
      before.0, before.1, before.2, @contents, @holes, @segments.cells, @contents, owner, block,
    )
    @blocks = proof_only(@blocks.with_entry(owner, block))
    relocations.push(Relocation { owner, block })
    prove every other, was in old @blocks {
      was.segment != segment_of(first)
        or (places.has(was.place()) and (was.place() == place) == (other == owner))
    } by {
      prove is_held(old @holes, old @segments.cells, other, was, @contents[other])
    }
  }

  proof all_held(@holes, @segments.cells, @blocks, @contents)
  relocations
}

// Puts a block in a hole, or else in a new cell.
inline fn fill_cell(
  edit segments: Segments,
  edit holes: Holes,
  used_bytes: Int,
  owner: u32,
  bytes: [u8],
  more: [u8],
) -> Block {
  proved require holes.fit(segments.cells) and 1 <= bytes.size + more.size <= largest_block
  claim holes.fit(segments.cells) and is_held(holes, segments.cells, owner, result, bytes + more)
  claim (old holes).used(old segments.cells, result.place()) is none
  claim every place: Int {
    place == result.place()
      or holes.used(segments.cells, place) == (old holes).used(old segments.cells, place)
  }

  size = bytes.size + more.size
  hole = holes.take(edit segments, footprint(size), used_bytes)
  place = hole else segments.cut(footprint(size), used_bytes)
  spec blank = segments.cells
  segments.write(place, 0, u16(size).le_bytes())
  segments.write(place, 2, owner.le_bytes())
  segments.write(place, header_size, bytes)
  segments.write(place, header_size + bytes.size, more)
  proof unaffected(holes, blank, segments.cells)
  prove is_cell_of(segments.cells[place], owner, bytes + more)
  Block { segment: segment_number(place), cell: u16(byte_offset(place) / granule), size: u16(size) }
}

// Lists the blocks of the segment that starts at `first`, and takes its holes off their lists so
// that no block moves into one of those.
fn list_blocks(edit segments: Segments, edit holes: Holes, first: Place) -> List<Place> {
  proved require holes.fit(segments.cells) and are_sized(holes, segments.cells)
  proved require segments.cells.has(first) and start_of(first) == 0
  claim holes.fit(segments.cells)
    and differ_only_at(old holes.places, old segments.cells, segments.cells)
  claim has_passed(old holes, old segments.cells, holes, result, first, first + places_per_segment)

  var places = List<Place>(), upcoming: Place? = first
  while upcoming is some(place) {
    invariant holes.fit(segments.cells)
      and differ_only_at(old holes.places, old segments.cells, segments.cells)
    invariant if upcoming is some(next) {
      segments.cells.has(next) and segment_of(next) == segment_of(first)
    }

    invariant has_passed(
      old holes,
      old segments.cells,
      holes,
      places,
      first,
      upcoming else first + places_per_segment,
    )

    mark = Int(segments.head(place).load_le16(0))
    prove mark == mark_of(segments.cells[place])
    proof are_marked(holes, segments.cells)
    prove holes.places.has(place)
      or (old holes).used(old segments.cells, place) == segments.cells[place]
    prove (mark >= hole_mark) == holes.places.has(place)
    room = if mark >= hole_mark { (mark - hole_mark) * granule } else { footprint(mark) }
    upcoming = segments.after(place, room)
    if mark >= hole_mark {
      holes.remove(edit segments, place, room)
    } else {
      places.push(place)
      (bytes, start) = (segments.bytes(segment_number(place)), byte_offset(place))
      bytes.prefetch(start + room)
      prefetch_range(bytes, start, mark)
    }
  }

  places
}
