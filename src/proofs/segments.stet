// Shows that the cells are in the segments' bytes, and fill those without overlapping.
part of segments

spec fn are_stored(list: ExactList<Segment>, cells: Cells) -> Bool {
  opaque
  every place, cell in cells {
    0 <= place < 1 << 48
      and segment_of(place) < list.size
      and has_cell(list.at(segment_of(place)).bytes, place, cell)
  }
}

// A segment's first cell is at its start, and each ends where the next starts or the last ends.
spec fn are_tiled(list: ExactList<Segment>, cells: Cells) -> Bool {
  opaque
  (every number in 0..list.size { is_started(list.at(number), number, cells) })
    and every place, cell in cells {
      0 <= place
        and segment_of(place) < list.size
        and is_followed(list.at(segment_of(place)).filled, place, cell.size, cells)
    }
}

spec fn is_started(segment: Segment, number: Int, cells: Cells) -> Bool {
  segment.bytes.size <= largest_segment
    and segment.filled % granule == 0
    and (segment.filled == 0
      or (segment.filled + stride <= segment.bytes.size and cells.has(places_per_segment * number)))
}

spec fn is_followed(filled: Int, place: Int, size: Int, cells: Cells) -> Bool {
  end = start_of(place) + size
  size > 0
    and size % granule == 0
    and (end == filled or (end < filled and cells.has(place + size / granule)))
}

spec fn are_apart(cells: Cells) -> Bool {
  opaque
  every place, cell in cells {
    every other, _ in cells {
      other <= place or granule * place + cell.size <= granule * other
    }
  }
}

spec fn are_vacant(list: ExactList<Segment>, vacant: ExactList<u32>) -> Bool {
  every at in 0..vacant.size {
    vacant.at(at) < list.size
      and list.at(vacant.at(at)).bytes.size == 0
      and every earlier in 0..at { vacant.at(earlier) != vacant.at(at) }
  }
}

spec fn is_laid_out(list: ExactList<Segment>, cells: Cells) -> Bool {
  are_stored(list, cells) and are_tiled(list, cells) and are_apart(cells)
}

spec fn are_alike(before: Segment, after: Segment) -> Bool {
  after.bytes == before.bytes and after.filled == before.filled
}

spec fn others_are_alike(
  before: ExactList<Segment>,
  list: ExactList<Segment>,
  number: Int,
) -> Bool {
  list.size == before.size and every other in 0..list.size {
    other == number or are_alike(before.at(other), list.at(other))
  }
}

proof fn recounted(before: ExactList<Segment>, list: ExactList<Segment>, cells: Cells) {
  require is_laid_out(before, cells), others_are_alike(before, list, -1)
  claim is_laid_out(list, cells)
}

proof fn written(
  before: ExactList<Segment>,
  list: ExactList<Segment>,
  earlier: Cells,
  cells: Cells,
  place: Int,
) {
  spec number = segment_of(place)

  require is_laid_out(before, earlier),
    others_are_alike(before, list, number),
    0 <= number < list.size
  require earlier.has(place), cells.has(place), cells[place].size == earlier[place].size
  require identical(cells, earlier.with_entry(place, cells[place]))
  require list.at(number).filled == before.at(number).filled
  require list.at(number).bytes.size == before.at(number).bytes.size
  require has_cell(list.at(number).bytes, place, cells[place])
  require every at in 0..list.at(number).bytes.size {
    start_of(place) <= at < start_of(place) + cells[place].size
      or list.at(number).bytes[at] == before.at(number).bytes[at]
  }

  claim is_laid_out(list, cells)

  prove are_apart(cells)

  prove are_tiled(list, cells)

  prove are_stored(list, cells) by { unfold are_stored(before, earlier) }
}

proof fn was_cut(
  before: ExactList<Segment>,
  list: ExactList<Segment>,
  earlier: Cells,
  cells: Cells,
  place: Int,
) {
  spec number = segment_of(place)

  require is_laid_out(before, earlier), others_are_alike(before, list, number)
  require 0 <= place < 1 << 48, number < list.size, cells.has(place)
  require identical(cells, earlier.with_entry(place, cells[place]))
  require cells[place].size > 0, cells[place].size % granule == 0
  require before.at(number).filled == start_of(place)
  require list.at(number).filled == start_of(place) + cells[place].size
  require list.at(number).bytes == before.at(number).bytes,
    has_cell(list.at(number).bytes, place, cells[place])

  claim not earlier.has(place) and is_laid_out(list, cells)

  prove are_apart(cells)
}

proof fn was_split(list: ExactList<Segment>, earlier: Cells, cells: Cells, place: Int, room: Int) {
  spec rest = place + room / granule

  require is_laid_out(list, earlier),
    earlier.has(place),
    0 < room < earlier[place].size,
    room % granule == 0
  require 0 <= rest < 1 << 48
  require identical(
    cells,
    earlier.with_entry(place, earlier[place][..room]).with_entry(rest, earlier[place][room..]),
  )

  claim not earlier.has(rest) and is_laid_out(list, cells)

  prove are_apart(cells)
  prove are_tiled(list, cells)
}

proof fn taken_out(
  before: ExactList<Segment>,
  list: ExactList<Segment>,
  earlier: Cells,
  cells: Cells,
  number: Int,
) {
  require is_laid_out(before, earlier),
    others_are_alike(before, list, number),
    0 <= number < list.size
  require list.at(number).filled == 0, list.at(number).bytes.size == 0
  require every place: Int {
    cells.get(place) == if segment_of(place) == number { none } else { earlier.get(place) }
  }

  claim is_laid_out(list, cells)
}

pub proof fn is_whole_granules(segments: Segments, place: Int) {
  require segments.cells.has(place)
  claim segments.cells[place].size >= granule and segments.cells[place].size % granule == 0
  claim 0 <= place < nowhere and segment_of(place) < segments.count()
}
