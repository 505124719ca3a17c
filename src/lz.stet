// Compresses one page by itself. Like LZ4, it makes sequences that each give some literal bytes and
// then repeat earlier ones. Here nearly every sequence is expanded by two moves and no branch.
//
// The literals come first. After them are tokens of 24 bits, from the last to the first. From the
// lowest, a token's bits are:
//
//     12 bits  where on the canvas the repeat comes from, or 0 for zeros
//      6 bits  the number of literals, up to a stride
//      6 bits  the repeat's length, up to a stride
//
// A repeat comes from at least a stride before it. A token with 63 literals starts a long sequence,
// and its length counts whole pages. The next token has 12 bits of literals and 12 more of length.
import hint
import masks
import ./lower_bound
import ./pages {
  Buffer, Canvas, StoredSize, buffer_size, empty_canvas, page_end, page_size, page_start, stride,
}
import ./repeats { Repeats, first_key, unit_count, unit_size, zeros_source }

const token_size = 3
const long_marker = 63

// A sequence with parts up to this long is split, since a long one costs `expand` a wrong guess.
const longest_to_split = 3 * stride

// One comparison covers the unit before a key, and this many bytes from the key on.
const reach = stride - unit_size

// The literals that start at `start` on the canvas, and then a repeat.
type Sequence { start: Int, literals: Int, source: Int, length: Int }

// While a page is compressed, its literals fill a buffer from the start and its tokens from the
// end.
type Gap { start: Int, end: Int }

// Compresses a page into `out`, and returns the size. It returns none if that would be more than
// `limit`, and the smaller the limit, the sooner it finds out.
pub simd fn compress(page: [u8], edit out: Buffer, limit: Int) -> StoredSize? {
  require page.size == page_size, limit <= page_size
  claim if result is some(size) { size <= limit }

  if lower_bound.exceeds(page, limit) { return none }
  var canvas = empty_canvas(), repeats = Repeats.none_found()
  canvas[page_start..page_end].copy_from(page)
  repeats.find(canvas)
  gap = try write_sequences(canvas, repeats, edit out)
  size = gap.start + buffer_size - gap.end
  if size > limit { return none }
  out.copy_items(gap.end, gap.start, buffer_size - gap.end)
  size
}

// Takes each repeat that starts after the last one has ended. It returns none if `out` fills up.
simd fn write_sequences(canvas: Canvas, repeats: Repeats, edit out: Buffer) -> Gap? {
  var gap = Gap { start: 0, end: buffer_size }, done = page_start, first_unit = 0
  while first_unit < unit_count {
    // This has a bit for each of 64 units, and loses those that a repeat covers.
    var found = repeats.found.load_le64(first_unit >> 3) >> (first_unit & 7)
    while found != 0 {
      skipped = found.trailing_zeros()
      key = first_key + unit_size * (first_unit + skipped)
      source = Int(repeats.sources[first_unit + skipped])
      different = differences(canvas, key - unit_size, source - unit_size)
      ahead = ((different >> unit_size) | (1 << reach)).trailing_zeros()
      start = max(key - equal_before[Int(different & 15)], done)
      if ahead == reach or start - done > stride or key + ahead > page_end {
        end = repeat_end(canvas, key, source)
        from = if source == zeros_source { 0 } else { source - key + start }
        sequence = Sequence {
          start: done,
          literals: start - done,
          source: from,
          length: end - start,
        }

        gap = try put_any(canvas, sequence, gap, edit out)
        done = end
        covered = skipped + units_in(end - key)
        found = if covered < 64 { found & (u64.max_value() <<% covered) } else { 0 }
        continue
      }

      sequence = Sequence {
        start: done,
        literals: start - done,
        source: source - key + start,
        length: key + ahead - start,
      }

      gap = try put_short(canvas, sequence, gap, edit out)
      done = key + ahead
      found &= (u64.max_value() <<% skipped) <<% units_in(ahead)
    }

    first_unit = max((first_unit | 7) + 57, units_in(done - first_key))
  }

  if done == page_start { return none }
  if done == page_end { return gap }
  put_any(
    canvas,
    Sequence { start: done, literals: page_end - done, source: 0, length: 0 },
    gap,
    edit out,
  )
}

inline fn units_in(size: Int) -> Int { (size + unit_size - 1) >> 2 }

// How many bytes are equal just before a key, given which of the four there differ.
const equal_before: [u8; 16] = [4, 3, 2, 2, 1, 1, 1, 1, 0, 0, 0, 0, 0, 0, 0, 0]

// Which of a stride of bytes differ between two places.
inline fn differences(canvas: Canvas, first: Int, second: Int) -> u32 {
  (ours, theirs) = (canvas[first..first + stride], canvas[second..second + stride])
  ~masks.bitmask_x32(k => ours[k] == theirs[k])
}

inline fn repeat_end(canvas: Canvas, key: Int, source: Int) -> Int {
  var at = key
  while at < page_end {
    different = differences(canvas, at, if source == zeros_source { 0 } else { source + at - key })
    if different != 0 { return min(at + different.trailing_zeros(), page_end) }
    at += stride
  }

  page_end
}

inline fn token_of(source: Int, literals: Int, length: Int) -> u32 {
  u32.wrap((source << 8) | (literals << 20) | (length << 26))
}

// Writes a sequence that fits in one token, and returns the gap that's left.
inline fn put_short(canvas: Canvas, sequence: Sequence, gap: Gap, edit out: Buffer) -> Gap? {
  Sequence { start, literals, source, length } = sequence
  if gap.end - gap.start < stride + 4 { return none }
  out[gap.start..gap.start + stride].copy_from(canvas[start..start + stride])
  out.store_le32(gap.end - 4, token_of(source, literals, length))
  Gap { start: gap.start + literals, end: gap.end - token_size }
}

inline fn put_any(canvas: Canvas, sequence: Sequence, gap: Gap, edit out: Buffer) -> Gap? {
  if max(sequence.literals, sequence.length) > longest_to_split {
    return put_long(canvas, sequence, gap, edit out)
  }

  var rest = sequence, left = gap
  while rest.literals > stride {
    left = try put_short(
      canvas,
      Sequence { ..rest, literals: stride, source: 0, length: 0 },
      left,
      edit out,
    )
    rest.start += stride
    rest.literals -= stride
  }

  while rest.length > stride {
    left = try put_short(canvas, Sequence { ..rest, length: stride }, left, edit out)
    rest.literals = 0
    rest.length -= stride
    if rest.source != 0 { rest.source += stride }
  }

  put_short(canvas, rest, left, edit out)
}

inline fn put_long(canvas: Canvas, sequence: Sequence, gap: Gap, edit out: Buffer) -> Gap? {
  Sequence { start, literals, source, length } = sequence
  if gap.end - gap.start < literals + token_size + 4 { return none }
  out[gap.start..gap.start + literals].copy_from(canvas[start..start + literals])
  out.store_le32(gap.end - 4, token_of(source, long_marker, length / page_size))
  out.store_le32(gap.end - token_size - 4, u32((literals << 8) | ((length % page_size) << 20)))
  Gap { start: gap.start + literals, end: gap.end - 2 * token_size }
}

// Restores a page from the `size` bytes that `compress` wrote, which have a stride of any bytes
// after them. They never leave the store, so malformed ones can only come from a bug, and it
// panics.
pub simd fn expand(compressed: [u8], size: StoredSize, edit canvas: Canvas) {
  require size + stride <= compressed.size

  var literals_at = 0, token_at = size, filled = page_start
  while filled < page_end {
    invariant 0 <= literals_at and token_at <= size and 0 <= filled

    token_at -= token_size
    if token_at < literals_at { panic("a compressed page ends too soon") }
    token = Int(compressed.load_le32(token_at))
    (source, literals, length) = (token & 0xfff, (token >> 12) & 63, (token >> 18) & 63)
    if literals != long_marker {
      canvas[filled..filled + stride].copy_from(compressed[literals_at..literals_at + stride])
      literals_at += literals
      filled += literals
      canvas.copy32(source, filled)
      filled += length
      continue
    }

    hint.cold_path()
    token_at -= token_size
    counts = Int(compressed.load_le32(token_at))
    (long_literals, long_length) = (counts & 0xfff, length * page_size + ((counts >> 12) & 0xfff))
    canvas[filled..filled + long_literals].copy_from(
      compressed[literals_at..literals_at + long_literals]
    )
    literals_at += long_literals
    filled += long_literals
    if source == 0 {
      canvas[filled..filled + long_length].fill(0)
    } else {
      for offset in 0..long_length by stride { canvas.copy32(source + offset, filled + offset) }
    }

    filled += long_length
  }
}
