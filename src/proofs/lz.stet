// Shows that the compressor only writes repeats that hold, and that a reader follows them.
part of lz

// Compressing.

spec fn key_of(unit: Int) -> Int { first_key + unit_size * unit }

// Whether each bit of `found` is for a unit that was found, and that no repeat has covered.
spec fn are_left(repeats: Repeats, found: u64, first_unit: Int, done: Int) -> Bool {
  every k in 0..64 {
    not has_bit(found, k) or (repeats.is_found(first_unit + k) and done <= key_of(first_unit + k))
  }
}

proof fn loaded_found(repeats: Repeats, first_unit: Int) {
  require 0 <= first_unit < unit_count

  spec word = repeats.found.load_le64(first_unit >> 3)
  claim are_left(repeats, word >> (first_unit & 7), first_unit, key_of(first_unit))

  loaded_word_has_bytes(repeats.found, first_unit >> 3)
}

proof fn first_left(repeats: Repeats, found: u64, first_unit: Int, done: Int) {
  require are_left(repeats, found, first_unit, done), found != 0

  spec unit = first_unit + found.trailing_zeros()
  claim found.trailing_zeros() < 64 and repeats.is_found(unit) and done <= key_of(unit)
}

spec fn equal_ahead(different: u32) -> Int {
  ((different >> unit_size) | (1 << reach)).trailing_zeros()
}

proof fn equal_around(different: u32, before: Int) {
  require before == equal_before[Int(different & 15)]
  claim 0 <= before <= unit_size and equal_ahead(different) <= reach
  claim every k in 0..32 {
    not has_bit(different, k) or k < unit_size - before or k >= unit_size + equal_ahead(different)
  }

  low = different & 15
  prove before
      == if low >= 8 { 0 } else if low >= 4 { 1 } else if low >= 2 { 2 } else { 4 - Int(low) } by {
    cases low
  }
}

// The bytes that one comparison finds equal around a key are the same as those around its source.
proof fn matched(canvas: Canvas, key: Int, source: Int, different: u32, start: Int) {
  require has_margin(canvas), first_key <= key < page_end, unit_size <= source <= key
  require every k in 0..stride {
    has_bit(different, k) == (canvas[key - unit_size + k] != canvas[source - unit_size + k])
  }

  require key - equal_before[Int(different & 15)] <= start <= key

  spec ahead = equal_ahead(different)
  claim key - unit_size <= start and ahead <= reach
  claim every at in start..key + ahead { canvas[at] == canvas[at - key + source] }
  claim sequences.repeats(canvas, start, source - key + start, key + ahead - start)

  equal_around(different, equal_before[Int(different & 15)])
}

// Expanding.

// Whether a canvas is finished up to `end`.
spec fn agree(canvas: Canvas, model: [u8], end: Int) -> Bool {
  has_margin(model) and end <= page_end and every at in 0..end { canvas[at] == model[at] }
}
