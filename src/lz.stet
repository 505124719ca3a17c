// Compresses one page by itself, and expands it again. sequences.stet has the format.
part proofs/lz

import ./lower_bound
import ./pages {
  Buffer, Canvas, StoredSize, empty_buffer, empty_canvas, framed, has_margin, page_end, page_size,
  page_start, stride,
}
import ./repeats { Repeats, first_key, unit_count, unit_size, zeros_source }
import ./sequences {
  Cursor, Gap, Sequence, Token, differences, gives_rest, is_form_of, is_repeat, repeat_end,
  token_size,
}

// One comparison covers the unit before a key, and this many bytes from the key on.
const reach = stride - unit_size

// How many bytes are equal just before a key, given which of the four there differ.
const equal_before: [u8; 16] = [4, 3, 2, 2, 1, 1, 1, 1, 0, 0, 0, 0, 0, 0, 0, 0]

// A compressed page, as `expand` reads it. The bytes go on for at least a stride after `size`, and
// those can be any. `page` is what it was made from.
pub data Compressed { bytes: [u8], size: StoredSize, page: ProofOnly<List<u8>> = proof_only([]) }
  where size + stride <= bytes.size

pub spec fn Compressed.is_right(self) -> Bool { is_form_of(@bytes[..@size], @page) }

// The size that a page compresses to, whatever has been compressed before.
pub spec fn compressed_size(page: [u8]) -> Int? {
  opaque
  if page.size == page_size and pack(page) is some((_, size)) { size } else { none }
}

// Compresses a page into `out`, and returns the size. It returns none if that would be more than
// `limit`, and the smaller the limit, the sooner it finds out.
pub fn compress(page: [u8], edit out: Buffer, limit: Int) -> StoredSize? {
  require page.size == page_size, limit <= page_size
  claim if result is some(size) {
    size <= limit and is_form_of(out[..size], page) and compressed_size(page) == size
  } else {
    out == old out
  }

  claim before lower_bound.exceeds(page: bounded, limit: bound) {
    bounded == page and bound == limit
  }

  if lower_bound.exceeds(page, limit) { return none }
  (bytes, size) = try pack(page)
  if size > limit { return none }
  out[..size].copy_from(bytes[..size])
  size
}

// Returns a buffer that starts with the compressed page, and its size. It's given nothing but the
// page, so nothing else can change the result.
simd fn pack(page: [u8]) -> (Buffer, Size)? {
  require page.size == page_size
  claim never panics
  claim terminates
  claim if result is some((bytes, size)) { size <= bytes.size and is_form_of(bytes[..size], page) }

  var canvas = empty_canvas(), bytes = empty_buffer()
  canvas[page_start..page_end].copy_from(page)
  gap = try write_sequences(canvas, edit bytes)
  gap.close(edit bytes, proof_only(canvas))
  (bytes, gap.size_outside())
}

// Takes each repeat that starts after the last one has ended. It returns none if `out` fills up.
simd fn write_sequences(canvas: Canvas, edit out: Buffer) -> Gap? {
  proved require has_margin(canvas)
  claim never panics
  claim terminates
  claim if result is some(gap) { gap.gives(out, canvas, page_end) }

  repeats = Repeats.find(canvas)
  var gap = Gap.new(), done = page_start, first_unit = 0
  while first_unit < unit_count {
    decreases unit_count - first_unit
    invariant gap.gives(out, canvas, done)
    invariant 0 <= first_unit and page_start <= done <= min(page_end, key_of(first_unit))

    // This has a bit for each of up to 64 units, and loses those that a repeat covers.
    var found = repeats.found.load_le64(first_unit >> 3) >> (first_unit & 7)
    proof loaded_found(repeats, first_unit)
    while found != 0 {
      decreases 64 - found.trailing_zeros()
      invariant page_start <= done <= page_end and are_left(repeats, found, first_unit, done)

      skipped = found.trailing_zeros()
      proof first_left(repeats, found, first_unit, done)
      key = first_key + unit_size * (first_unit + skipped)
      source = Int(repeats.sources[first_unit + skipped])
      different = differences(canvas, key - unit_size, source - unit_size)
      ahead = ((different >> unit_size) | (1 << reach)).trailing_zeros()
      start = max(key - equal_before[Int(different & 15)], done)
      var sequence = Sequence {
        start: done,
        literals: start - done,
        source: source - key + start,
        length: key + ahead - start,
      }

      proof matched(canvas, key, source, different, start)
      if ahead < reach and sequence.literals <= stride and key + ahead <= page_end {
        gap = try gap.put_short(canvas, sequence, edit out)
        done = key + ahead
        found &= (u64.max_value() <<% skipped) <<% units_in(ahead)
        continue
      }

      if source == zeros_source { sequence.source = 0 }
      done = repeat_end(canvas, key, if source == zeros_source { 0 } else { source })
      sequence.length = done - start
      gap = try gap.put(canvas, sequence, edit out)
      covered = skipped + units_in(done - key)
      found = if covered < 64 { found & (u64.max_value() <<% covered) } else { 0 }
    }

    first_unit = max((first_unit & ~7) + 64, units_in(done - first_key))
  }

  if done == page_end { return gap }
  gap.put(
    canvas,
    Sequence { start: done, literals: page_end - done, source: 0, length: 0 },
    edit out,
  )
}

inline fn units_in(size: Int) -> Int { (size + unit_size - 1) >> 2 }

// Restores a page. It would panic on a malformed one, which its callers prove that they never pass.
pub simd fn expand(compressed: Compressed, edit canvas: Canvas) {
  proved require compressed.is_right() and has_margin(canvas)
  claim never panics
  claim terminates
  claim canvas[page_start..page_end] == compressed.page and has_margin(canvas)

  Compressed { bytes, size, .. } = compressed
  var literals_at = 0, token_at = size, filled = page_start
  spec model = framed(compressed.page)

  while filled < page_end {
    decreases token_at

    // The canvas is right so far, and the sequences that are left give the rest.
    invariant gives_rest(
      bytes[..size],
      Cursor { literal: literals_at, token: token_at, at: filled },
      model,
    )
    invariant page_start <= filled <= page_end and agree(canvas, model, filled)

    proof sequences.read_token(
      bytes,
      size,
      Cursor { literal: literals_at, token: token_at, at: filled },
      model,
    )
    token_at -= token_size
    if token_at < literals_at { panic("a compressed page ends too soon") }
    token = Token.of(bytes.load_le32(token_at))
    if not token.is_long() {
      canvas[filled..filled + stride].copy_from(bytes[literals_at..literals_at + stride])
      literals_at += token.literals
      filled += token.literals
      canvas.copy32(token.source, filled)
      filled += token.length
      continue
    }

    token_at -= token_size
    if token_at < literals_at { panic("a compressed page ends inside a long sequence") }
    Token { source, literals, length } = token.widened(bytes.load_le32(token_at))
    if literals_at + literals > token_at or filled + literals + length > page_end {
      panic("a long sequence is too long")
    }

    canvas[filled..filled + literals].copy_from(bytes[literals_at..literals_at + literals])
    literals_at += literals
    filled += literals
    put_long_repeat(source, filled, length, edit canvas, proof_only(model))
    filled += length
  }
}

inline fn put_long_repeat(
  source: Int,
  start: Int,
  length: Int,
  edit canvas: Canvas,
  model: ProofOnly<List<u8>>,
) {
  proved require agree(canvas, model, start)
    and is_repeat(model, start, source, length)
    and source < start
  claim never panics
  claim terminates
  claim agree(canvas, model, start + length)

  if source == 0 {
    canvas[start..start + length].fill(0)
    return
  }

  if source >= start { panic("a repeat comes from after itself") }

  // Each pass doubles the stretch that the next one can copy.
  var at = start
  while at < start + length {
    decreases start + length - at
    invariant sequences.repeats(model, at, source, start + length - at)

    count = min(at - source, start + length - at)
    canvas.copy_items(source, at, count)
    at += count
  }
}
