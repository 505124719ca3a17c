// Shows that each block has a cell of its own, and that each cell that isn't a hole has a block.
part of arena

spec fn owner_of(cell: List<u8>) -> u32 {
  if cell.size >= header_size { cell.load_le32(2) } else { 0 }
}

spec fn is_cell_of(cell: List<u8>, owner: u32, content: [u8]) -> Bool {
  cell.size == room_for(content.size)
    and mark_of(cell) == content.size
    and owner_of(cell) == owner
    and cell[header_size..header_size + content.size] == content
}

spec fn is_held(holes: Holes, cells: Cells, owner: u32, block: Block, content: [u8]) -> Bool {
  content.size == block.size
    and holes.used(cells, block.place()) is some(cell)
    and is_cell_of(cell, owner, content)
}

spec fn are_held(
  holes: Holes,
  cells: Cells,
  blocks: SpecMap<u32, Block>,
  contents: SpecMap<u32, List<u8>>,
) -> Bool {
  opaque
  (every owner, block in blocks {
    contents.has(owner) and is_held(holes, cells, owner, block, contents[owner])
  })
    and every place, cell in cells {
      holes.places.has(place)
        or (blocks.get(owner_of(cell)) is some(block) and block.place() == place)
    }
}

// Whether the first 16 bits of each cell that's in use tell its size, and that it isn't a hole.
spec fn are_sized(holes: Holes, cells: Cells) -> Bool {
  every place, cell in cells {
    holes.places.has(place)
      or (mark_of(cell) <= largest_block and cell.size == room_for(mark_of(cell)))
  }
}

proof fn all_held(
  holes: Holes,
  cells: Cells,
  blocks: SpecMap<u32, Block>,
  contents: SpecMap<u32, List<u8>>,
) {
  require are_held(holes, cells, blocks, contents)
  claim are_sized(holes, cells)
  claim every owner, block in blocks {
    contents.get(owner)?.size == block.size and holes.used(cells, block.place()) is not none
  }
}

proof fn has_cell_for(arena: Arena, block: Block) {
  require arena.has(block)
  claim arena.segments.cells.get(block.place())?.size == room_for(block.size)
  claim block.segment < arena.segments.count()
}

proof fn one_more_held(
  holes_before: Holes,
  cells_before: Cells,
  blocks: SpecMap<u32, Block>,
  contents_before: SpecMap<u32, List<u8>>,
  holes: Holes,
  cells: Cells,
  contents: SpecMap<u32, List<u8>>,
  owner: u32,
  block: Block,
) {
  require are_held(holes_before, cells_before, blocks, contents_before), not blocks.has(owner)
  require contents.has(owner), is_held(holes, cells, owner, block, contents[owner])
  require every other: u32 {
    other == owner or contents.get(other) == contents_before.get(other)
  }

  require holes_before.used(cells_before, block.place()) is none
  require every place: Int {
    place == block.place() or holes.used(cells, place) == holes_before.used(cells_before, place)
  }

  claim are_held(holes, cells, blocks.with_entry(owner, block), contents)
}

proof fn one_fewer_held(
  holes_before: Holes,
  cells_before: Cells,
  blocks: SpecMap<u32, Block>,
  contents: SpecMap<u32, List<u8>>,
  holes: Holes,
  cells: Cells,
  owner: u32,
) {
  require are_held(holes_before, cells_before, blocks, contents), blocks.has(owner)
  require every place: Int {
    holes.used(cells, place)
      == if place == blocks[owner].place() { none } else { holes_before.used(cells_before, place) }
  }

  claim are_held(holes, cells, blocks.without(owner), contents.without(owner))
}

proof fn segment_not_held(
  holes_before: Holes,
  cells_before: Cells,
  blocks_before: SpecMap<u32, Block>,
  contents: SpecMap<u32, List<u8>>,
  holes: Holes,
  cells: Cells,
  blocks: SpecMap<u32, Block>,
  segment: Int,
) {
  require are_held(holes_before, cells_before, blocks_before, contents)
  require every owner: u32 {
    blocks.get(owner)
      == if blocks_before.get(owner) is some(block) and block.segment != segment {
        some(block)
      } else {
        none
      }
  }

  require every place: Int {
    holes.used(cells, place)
      == if segment_of(place) == segment { none } else { holes_before.used(cells_before, place) }
  }

  claim are_held(holes, cells, blocks, contents)
}

// A cell's header tells whose block it has, and where that block's bytes end.
proof fn read_cell(
  holes: Holes,
  cells: Cells,
  blocks: SpecMap<u32, Block>,
  contents: SpecMap<u32, List<u8>>,
  bytes: [u8],
  place: Place,
) {
  require are_held(holes, cells, blocks, contents), cells.has(place), not holes.places.has(place)
  require has_cell(bytes, place, cells[place])

  spec start = start_of(place)
  spec owner = bytes.load_le32(start + 2)
  claim blocks.get(owner) is some(block)
    and block.place() == place
    and block.size == bytes.load_le16(start)
  claim contents.get(owner) == bytes[start + header_size..][..bytes.load_le16(start)]
}

proof fn none_take_no_room(contents: SpecMap<u32, List<u8>>) {
  require contents.entry_list().sum(entry => room_for(entry.value.size)) == 0
  claim contents.is_empty()
}

// Whether the holes from `first` up to `end` have gone, and `places` has the other cells in order.
spec fn has_passed(
  earlier: Holes,
  cells: Cells,
  holes: Holes,
  places: [Place],
  first: Int,
  end: Int,
) -> Bool {
  (every place: Int {
    holes.places.has(place) == (earlier.places.has(place) and not first <= place < end)
  })
    and (every place in places {
      first <= place < end and earlier.used(cells, place) is not none
    })
    and (every place, _ in cells {
      earlier.places.has(place)
        or not first <= place < end
        or any listed in places { listed == place }
    })
    and every later in 0..places.size {
      every at in 0..later { places[at] < places[later] }
    }
}
