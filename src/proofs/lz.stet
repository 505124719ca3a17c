// Shows that the compressor only writes repeats that hold, and that a reader follows them.
part of lz

// Compressing.

spec fn key_of(unit: Int) -> Int { first_key + unit_size * unit }

// Whether each bit of `found` is for a unit that was found, and that no repeat has covered.
spec fn are_left(repeats: Repeats, found: u64, first_unit: Int, done: Int) -> Bool {
  every k in 0..64 {
    not has_bit(found, k) or (repeats.is_found(first_unit + k) and done <= key_of(first_unit + k))
  }
}

proof fn shifted_bit(word: u64, shift: Int, k: Int) {
  require 0 <= shift < 8, 0 <= k < 64
  claim has_bit(word >> shift, k) == has_bit(word, shift + k) by bits
}

proof fn bit_of_byte(word: u64, byte: Int, k: Int) {
  require 0 <= byte < 8, 0 <= k < 8
  claim has_bit(word, 8 * byte + k) == has_bit(byte_of(word, byte), k) by bits
}

proof fn loaded_found(repeats: Repeats, first_unit: Int) {
  require 0 <= first_unit < unit_count

  spec word = repeats.found.load_le64(first_unit >> 3)
  claim are_left(repeats, word >> (first_unit & 7), first_unit, key_of(first_unit))

  loaded_word_has_bytes(repeats.found, first_unit >> 3)
  prove every k in 0..64 {
    not has_bit(word >> (first_unit & 7), k) or repeats.is_found(first_unit + k)
  } by {
    bit = (first_unit & 7) + k
    shifted_bit(word, first_unit & 7, k)
    if bit < 64 {
      bit_of_byte(word, bit / 8, bit % 8)
      prove (first_unit + k) / 8 == (first_unit >> 3) + bit / 8 and (first_unit + k) % 8 == bit % 8
    }
  }
}

proof fn lowest_bit(word: u64) {
  require word != 0
  claim has_bit(word, word.trailing_zeros()) by bits
}

proof fn first_left(repeats: Repeats, found: u64, first_unit: Int, done: Int) {
  require are_left(repeats, found, first_unit, done), found != 0

  spec unit = first_unit + found.trailing_zeros()
  claim found.trailing_zeros() < 64 and repeats.is_found(unit) and done <= key_of(unit)

  lowest_bit(found)
}

proof fn masked_bits(found: u64, first: Int, more: Int) {
  require 0 <= first < 64, 0 <= more < 64
  claim every k in 0..64 {
    has_bit(found & ((u64.max_value() <<% first) <<% more), k)
      == (has_bit(found, k) and k >= first + more)
  } by bits

  claim ((u64.max_value() <<% first) <<% 0) == (u64.max_value() <<% first) by bits
}

proof fn left_after_short(
  repeats: Repeats,
  found: u64,
  first_unit: Int,
  skipped: Int,
  units: Int,
  done: Int,
) {
  require are_left(repeats, found, first_unit, 0), 0 <= skipped < 64, 0 <= units < 64
  require done <= key_of(first_unit + skipped + units)
  claim are_left(repeats, found & ((u64.max_value() <<% skipped) <<% units), first_unit, done)

  masked_bits(found, skipped, units)
}

proof fn left_after_long(repeats: Repeats, found: u64, first_unit: Int, covered: Int, done: Int) {
  require are_left(repeats, found, first_unit, 0),
    0 <= covered,
    done <= key_of(first_unit + covered)
  claim are_left(
    repeats,
    if covered < 64 { found & (u64.max_value() <<% covered) } else { 0 },
    first_unit,
    done,
  )

  zero_has_no_bits()
  if covered < 64 { masked_bits(found, covered, 0) }
}

spec fn equal_ahead(different: u32) -> Int {
  ((different >> unit_size) | (1 << reach)).trailing_zeros()
}

proof fn equal_around(different: u32, before: Int) {
  require before == equal_before[Int(different & 15)]
  claim 0 <= before <= unit_size and equal_ahead(different) <= reach
  claim every k in 0..32 {
    not has_bit(different, k) or k < unit_size - before or k >= unit_size + equal_ahead(different)
  }

  low = different & 15
  prove before
      == if low >= 8 { 0 } else if low >= 4 { 1 } else if low >= 2 { 2 } else { 4 - Int(low) } by {
    cases low
  }

  prove equal_ahead(different) <= reach by bits
  prove every k in 0..32 {
    not has_bit(different, k) or k < unit_size - before or k >= unit_size + equal_ahead(different)
  } by bits
}

// The bytes that one comparison finds equal around a key are the same as those around its source.
proof fn matched(canvas: Canvas, key: Int, source: Int, different: u32, start: Int) {
  require has_margin(canvas), first_key <= key < page_end, unit_size <= source <= key
  require every k in 0..stride {
    has_bit(different, k) == (canvas[key - unit_size + k] != canvas[source - unit_size + k])
  }

  require key - equal_before[Int(different & 15)] <= start <= key

  spec ahead = equal_ahead(different)
  claim key - unit_size <= start and ahead <= reach
  claim every at in start..key + ahead { canvas[at] == canvas[at - key + source] }
  claim sequences.repeats(canvas, start, source - key + start, key + ahead - start)

  equal_around(different, equal_before[Int(different & 15)])
  prove every at in start..key + ahead { canvas[at] == canvas[at - key + source] } by {
    prove not has_bit(different, at - key + unit_size)
  }
}

// A repeat that's followed on from a key also has the bytes just before it.
proof fn joined(canvas: Canvas, key: Int, source: Int, start: Int, end: Int) {
  require has_margin(canvas),
    page_start <= start,
    key - unit_size <= start <= key <= end <= page_end
  require unit_size <= source <= key,
    every at in start..key { canvas[at] == canvas[at - key + source] }
  require sequences.repeats(canvas, key, if source == zeros_source { 0 } else { source }, end - key)
  claim sequences.repeats(
    canvas,
    start,
    if source == zeros_source { 0 } else { source - key + start },
    end - start,
  )
}

// Expanding.

// Whether a canvas is finished up to `end`.
spec fn agree(canvas: Canvas, model: [u8], end: Int) -> Bool {
  has_margin(model) and end <= page_end and every at in 0..end { canvas[at] == model[at] }
}

proof fn repeated_short(
  before: Canvas,
  canvas: Canvas,
  model: [u8],
  start: Int,
  source: Int,
  length: Int,
) {
  require agree(before, model, start), is_repeat(model, start, source, length), length <= stride
  require every at in 0..start { canvas[at] == before[at] }
  require every at in start..start + stride { canvas[at] == before[at - start + source] }
  claim agree(canvas, model, start + length)
}

proof fn doubled(model: [u8], at: Int, source: Int, end: Int, count: Int) {
  require sequences.repeats(model, at, source, end - at),
    0 < source < at,
    count == min(at - source, end - at)
  claim sequences.repeats(model, at + count, source, end - at - count)

  prove every i in at + count..end { model.get(i) == model.get(i - at - count + source) } by {
    prove model.get(i) == model.get(i - count)
  }
}
