// Shows that a hole's links only lead to holes, so that following them never spoils a cell in use.
part of holes

spec fn next_of(cell: List<u8>) -> Int {
  opaque

  claim 0 <= result < 1 << 48

  if cell.size >= granule { Int(cell.load_le64(0) >> 16) } else { 0 }
}

spec fn previous_of(cell: List<u8>) -> Int {
  opaque
  if cell.size >= granule { cell.load_le64(8) } else { 0 }
}

spec fn is_hole(places: SpecSet<Int>, cells: Cells, place: Int, size: Int) -> Bool {
  places.has(place) and 0 <= place < nowhere and cells.has(place) and cells[place].size == size
}

spec fn is_linked(
  first: [Place; most_granules + 1],
  places: SpecSet<Int>,
  cells: Cells,
  place: Int,
) -> Bool {
  cell = cells.get(place) else return false
  (size, next, previous) = (cell.size, next_of(cell), previous_of(cell))
  0 <= place < nowhere
    and 0 < size <= most_granules * granule
    and size % granule == 0
    and mark_of(cell) == hole_mark + size / granule
    and (next == nowhere
      or (is_hole(places, cells, next, size)
        and previous_of(cells[next]) == place
        and first[size / granule] != next))
    and (first[size / granule] == place
      or (is_hole(places, cells, previous, size) and next_of(cells[previous]) == place))
}

spec fn are_linked(first: [Place; most_granules + 1], places: SpecSet<Int>, cells: Cells) -> Bool {
  opaque
  (every granules, place in first {
    place == nowhere or is_hole(places, cells, place, granules * granule)
  })
    and every place: Int {
      not places.has(place) or is_linked(first, places, cells, place)
    }
}

pub proof fn are_marked(holes: Holes, cells: Cells) {
  require holes.fit(cells)
  claim every place: Int {
    if holes.places.has(place) {
      cells.has(place) and granule * (mark_of(cells[place]) - hole_mark) == cells[place].size > 0
    }
  }
}

// What happens to other cells doesn't matter to the holes.
pub proof fn unaffected(holes: Holes, before: Cells, cells: Cells) {
  require holes.fit(before)
  require every place: Int {
    not (holes.places.has(place) and before.has(place)) or cells.get(place) == before.get(place)
  }

  claim holes.fit(cells) and every place: Int { not holes.places.has(place) or before.has(place) }
}

proof fn first_is_hole(
  first: [Place; most_granules + 1],
  places: SpecSet<Int>,
  cells: Cells,
  granules: Int,
) {
  require are_linked(first, places, cells)
  claim if 0 <= granules <= most_granules and first[granules] != nowhere {
    is_hole(places, cells, first[granules], granules * granule)
  }
}

proof fn wrote_next(before: List<u8>, cell: List<u8>, word: u64, next: Place, mark: Int) {
  require before.size >= granule, cell == word.le_bytes() + before[8..]
  require 0 <= mark < 65536, word == (u64(next) << 16) | u64(mark)
  claim mark_of(cell) == mark and next_of(cell) == next and previous_of(cell) == previous_of(before)
}

// Whether the cells are as they were, except that `from` now leads on to `to`, and `to` back to it.
spec fn are_joined(before: Cells, cells: Cells, from: Int, to: Int) -> Bool {
  every place, was in before {
    cells.get(place) is some(cell)
      and cell.size == was.size
      and mark_of(cell)
        == (if place == from { hole_mark + was.size / granule } else { mark_of(was) })
      and next_of(cell) == (if place == from { to } else { next_of(was) })
      and previous_of(cell) == (if place == to and to != nowhere { from } else { previous_of(was) })
  }
}

proof fn added(earlier: Holes, holes: Holes, before: Cells, cells: Cells, place: Place) {
  require earlier.fit(before), before.has(place), not earlier.places.has(place), place != nowhere

  spec size = before[place].size

  require 0 < size <= most_granules * granule, size % granule == 0
  require are_joined(before, cells, place, earlier.first[size / granule])
  require holes.first == earlier.first.with_item_at(size / granule, place)
  require every other: Int {
    holes.places.has(other) == (other == place or earlier.places.has(other))
  }

  claim holes.fit(cells)
}

proof fn removed(earlier: Holes, holes: Holes, before: Cells, cells: Cells, place: Place) {
  require earlier.fit(before), before.has(place), earlier.places.has(place)

  spec cell = before[place]

  require cell.size <= most_granules * granule
  require if earlier.first[cell.size / granule] == place {
    identical(cells, before)
      and holes.first == earlier.first.with_item_at(cell.size / granule, next_of(cell))
  } else {
    are_joined(before, cells, previous_of(cell), next_of(cell)) and holes.first == earlier.first
  }

  require every other: Int {
    holes.places.has(other) == (other != place and earlier.places.has(other))
  }

  claim holes.fit(cells)

  unfold are_linked(earlier.first, earlier.places, before)
  prove is_linked(earlier.first, earlier.places, before, place)
  prove every other: Int {
    not holes.places.has(other) or is_linked(holes.first, holes.places, cells, other)
  }

  unfold are_linked(holes.first, holes.places, cells)
}
