// Compresses one page by itself, and expands it again. sequences.stet has the format.
import ./lower_bound
import ./pages { Buffer, Canvas, StoredSize, empty_canvas, page_end, page_size, page_start, stride }
import ./repeats { Repeats, first_key, unit_count, unit_size, zeros_source }
import ./revision
import ./sequences { Gap, Sequence, Token, differences, repeat_end, token_size }

// One comparison covers the unit before a key, and this many bytes from the key on.
const reach = stride - unit_size

// How many bytes are equal just before a key, given which of the four there differ.
const equal_before: [u8; 16] = [4, 3, 2, 2, 1, 1, 1, 1, 0, 0, 0, 0, 0, 0, 0, 0]

// What `compress` wrote. The bytes go on for at least a stride after `size`, and those can be any.
pub data Compressed { bytes: [u8], size: StoredSize } where size + stride <= bytes.size

// Compresses a page into `out`, and returns the size. It returns none if that would be more than
// `limit`, and the smaller the limit, the sooner it finds out. It's quicker still if it's given a
// page that this one was made from by a few changes, though the result may then be a little larger.
pub simd fn compress(
  page: [u8],
  edit out: Buffer,
  limit: Int,
  earlier: Compressed? = none,
) -> StoredSize? {
  require page.size == page_size, limit <= page_size
  claim if result is some(size) { size <= limit }

  if lower_bound.exceeds(page, limit) { return none }
  var canvas = empty_canvas()
  canvas[page_start..page_end].copy_from(page)
  revised = if earlier is some(model) {
    revision.write(canvas, model.bytes, model.size, edit out)
  } else {
    none
  }

  gap = revised else try write_afresh(canvas, edit out)
  size = gap.size_outside()
  if size > limit { return none }
  gap.close(edit out)
  size
}

// Takes each repeat that starts after the last one has ended. It returns none if `out` fills up.
simd fn write_afresh(canvas: Canvas, edit out: Buffer) -> Gap? {
  var repeats = Repeats.none_found(), gap = Gap.new(), done = page_start, first_unit = 0
  repeats.find(canvas)
  while first_unit < unit_count {
    // This has a bit for each of up to 64 units, and loses those that a repeat covers.
    var found = repeats.found.load_le64(first_unit >> 3) >> (first_unit & 7)
    while found != 0 {
      skipped = found.trailing_zeros()
      key = first_key + unit_size * (first_unit + skipped)
      source = Int(repeats.sources[first_unit + skipped])
      different = differences(canvas, key - unit_size, canvas, source - unit_size)
      ahead = ((different >> unit_size) | (1 << reach)).trailing_zeros()
      start = max(key - equal_before[Int(different & 15)], done)
      var sequence = Sequence {
        start: done,
        literals: start - done,
        source: source - key + start,
        length: key + ahead - start,
      }

      if ahead < reach and sequence.literals <= stride and key + ahead <= page_end {
        gap = try gap.put_short(canvas, sequence, edit out)
        done = key + ahead
        found &= (u64.max_value() <<% skipped) <<% units_in(ahead)
        continue
      }

      if source == zeros_source { sequence.source = 0 }
      done = repeat_end(canvas, key, if source == zeros_source { 0 } else { source }, page_end)
      sequence.length = done - start
      gap = try gap.put(canvas, sequence, edit out)
      covered = skipped + units_in(done - key)
      found = if covered < 64 { found & (u64.max_value() <<% covered) } else { 0 }
    }

    first_unit = max((first_unit & ~7) + 64, units_in(done - first_key))
  }

  if done == page_end { return gap }
  gap.put(
    canvas,
    Sequence { start: done, literals: page_end - done, source: 0, length: 0 },
    edit out,
  )
}

inline fn units_in(size: Int) -> Int { (size + unit_size - 1) >> 2 }

// Restores a page. Compressed ones never leave the store, so a malformed one can only come from a
// bug, and it panics.
pub simd fn expand(compressed: Compressed, edit canvas: Canvas) {
  Compressed { bytes, size } = compressed
  var literals_at = 0, token_at = size, filled = page_start
  while filled < page_end {
    token_at -= token_size
    if token_at < literals_at { panic("a compressed page ends too soon") }
    token = Token.of(bytes.load_le32(token_at))
    if not token.is_long() {
      canvas[filled..filled + stride].copy_from(bytes[literals_at..literals_at + stride])
      literals_at += token.literals
      filled += token.literals
      canvas.copy32(token.source, filled)
      filled += token.length
      continue
    }

    token_at -= token_size
    if token_at < literals_at { panic("a compressed page ends inside a long sequence") }
    Token { source, literals, length } = token.widened(bytes.load_le32(token_at))
    if literals_at + literals > token_at or filled + literals + length > page_end {
      panic("a long sequence is too long")
    }

    canvas[filled..filled + literals].copy_from(bytes[literals_at..literals_at + literals])
    literals_at += literals
    filled += literals
    put_long_repeat(source, filled, length, edit canvas)
    filled += length
  }
}

inline fn put_long_repeat(source: Int, start: Int, length: Int, edit canvas: Canvas) {
  if source == 0 {
    canvas[start..start + length].fill(0)
    return
  }

  if source >= start { panic("a repeat comes from after itself") }

  // Each pass doubles the stretch that the next one can copy.
  var at = start
  while at < start + length {
    count = min(at - source, start + length - at)
    canvas.copy_items(source, at, count)
    at += count
  }
}
