// The format of a compressed page. Like LZ4's, it's a series of sequences that each give some
// literal bytes and then repeat earlier ones. Here nearly all are expanded by two moves and no
// branch.
//
// The literals come first. After them are tokens of 24 bits, from the last to the first. From the
// lowest, a token's bits are:
//
//     12 bits  where on the canvas the repeat comes from, or 0 for zeros
//      6 bits  the number of literals, up to a stride
//      6 bits  the repeat's length, up to a stride
//
// A repeat comes from at least a stride before it. A token with 63 literals starts a long sequence,
// and its length counts whole pages. The next token has 12 bits of literals and 12 more of length.
part proofs/sequences

import masks
import ./pages {
  Buffer, Canvas, buffer_size, canvas_size, framed, has_margin, page_end, page_size, page_start,
  stride,
}

pub const token_size = 3
const long_marker = 63

// A sequence with parts up to this long is split, since a long one costs a reader a wrong guess.
const longest_to_split = 3 * stride

// The literals that start at `start` on the canvas, and then a repeat.
pub data Sequence { start: Int, literals: Int, source: Int, length: Int }

// Whether some bytes are a compressed form of a page. This and the next few define the format.
pub spec fn is_form_of(bytes: [u8], page: [u8]) -> Bool {
  opaque
  page.size == page_size
    and gives_rest(bytes, Cursor { literal: 0, token: bytes.size, at: page_start }, framed(page))
}

// Where a reader has got to: its next literal, the end of its next token, and its place on a
// canvas.
pub spec data Cursor { literal: Int, token: Int, at: Int }

// Whether the sequences from a cursor on give the rest of the page on a canvas.
pub spec fn gives_rest(bytes: [u8], from: Cursor, canvas: [u8]) -> Bool {
  decreases from.token

  if from.at == page_end { return 0 <= from.literal <= from.token <= bytes.size }
  is_right_at(bytes, from, canvas) and gives_rest(bytes, next_cursor(bytes, from), canvas)
}

// Whether the sequence at a cursor gives the next bytes of a canvas.
pub spec fn is_right_at(bytes: [u8], from: Cursor, canvas: [u8]) -> Bool {
  step = step_at(bytes, from.token)
  0 <= from.literal
    and from.literal + step.literals + step.size <= from.token <= bytes.size
    and step.fits(from.at)
    and page_start <= from.at
    and is_repeat(canvas, from.at + step.literals, step.source, step.length)
    and every k in 0..step.literals { canvas[from.at + k] == bytes[from.literal + k] }
}

// Whether a canvas has a repeat that the format allows.
pub spec fn is_repeat(canvas: [u8], start: Int, source: Int, length: Int) -> Bool {
  canvas.size == canvas_size
    and page_start <= start <= start + length <= page_end
    and 0 <= source < 4096
    and (length == 0 or source + stride <= start or source + length <= page_start)
    and repeats(canvas, start, source, length)
}

pub spec fn repeats(canvas: [u8], start: Int, source: Int, length: Int) -> Bool {
  every at in start..start + length {
    canvas.get(at) == if source == 0 { some(u8(0)) } else { canvas.get(at - start + source) }
  }
}

pub spec fn next_cursor(bytes: [u8], from: Cursor) -> Cursor {
  step = step_at(bytes, from.token)
  Cursor {
    literal: from.literal + step.literals,
    token: from.token - step.size,
    at: from.at + step.literals + step.length,
  }
}

// A sequence's fields, and the size of its one or two tokens.
pub spec data Step { source: Int, literals: Int, length: Int, size: Int }

// Whether its tokens may hold it, when it starts at this place on the canvas.
pub spec fn Step.fits(self, at: Int) -> Bool {
  if @size == token_size { max(@literals, @length) <= stride } else { @source < at + @literals }
}

pub spec fn step_at(bytes: [u8], end: Int) -> Step {
  opaque

  claim 0 <= result.source < 4096 and 0 <= result.literals and 0 <= result.length
  claim result.size == token_size or result.size == 2 * token_size

  (bits, more) = (bits_before(bytes, end), bits_before(bytes, end - token_size))
  (source, literals, length) = (bits % 4096, bits / 4096 % 64, bits / (4096 * 64))
  if literals != long_marker { return Step { source, literals, length, size: token_size } }
  Step {
    source,
    literals: more % 4096,
    length: length * page_size + more / 4096,
    size: 2 * token_size,
  }
}

pub spec fn bits_before(bytes: [u8], end: Int) -> Int {
  claim 0 <= result < 1 << 24

  if end < token_size or end > bytes.size { return 0 }
  bytes[end - 3] + 256 * Int(bytes[end - 2]) + 65536 * Int(bytes[end - 1])
}

// A token's three fields.
pub data Token { source: Int, literals: Int, length: Int }

pub inline fn Token.of(bits: u32) -> Token {
  Token { source: bits & 0xfff, literals: (bits >> 12) & 63, length: (bits >> 18) & 63 }
}

pub inline fn Token.is_long(self) -> Bool { @literals == long_marker }

// The whole counts of a long sequence, given the token that follows this one.
pub inline fn Token.widened(self, next: u32) -> Token {
  Token {
    source: @source,
    literals: next & 0xfff,
    length: @length * page_size + ((next >> 12) & 0xfff),
  }
}

// Which of a stride of bytes differ between two places on a canvas.
pub inline fn differences(canvas: Canvas, first: Int, second: Int) -> u32 {
  claim 0 <= first <= canvas_size - stride and 0 <= second <= canvas_size - stride
  claim every k in 0..stride {
    has_bit(result, k) == (canvas[first + k] != canvas[second + k])
  }

  (left, right) = (canvas[first..first + stride], canvas[second..second + stride])
  ~masks.bitmask_x32(k => left[k] == right[k])
}

// Where a repeat that starts at `start` stops holding, or the page's end if it gets that far.
pub inline fn repeat_end(canvas: Canvas, start: Int, source: Int) -> Int {
  proved require has_margin(canvas) and 0 <= source <= start <= page_end
  claim never panics
  claim start <= result <= page_end and repeats(canvas, start, source, result - start)
  claim if start < page_end and canvas[start] == canvas[source] { result > start }

  var at = start
  while at < page_end {
    different = differences(canvas, at, if source == 0 { 0 } else { source + at - start })
    if different != 0 { return min(at + different.trailing_zeros(), page_end) }
    at += stride
  }

  page_end
}

// While a page is compressed, its literals fill a buffer from the start and its tokens from the
// end. Each way to add a sequence returns the gap that's left, or none if the buffer is full.
pub type Gap { start: Int, end: Int }

// Whether the sequences around a gap give the page on a canvas, up to `done`.
pub spec fn Gap.gives(self, out: Buffer, canvas: Canvas, done: Int) -> Bool {
  0 <= @start <= @end <= buffer_size
    and leads(
      out,
      Cursor { literal: 0, token: buffer_size, at: page_start },
      Cursor { literal: @start, token: @end, at: done },
      canvas,
    )
}

pub spec fn Sequence.is_on(self, canvas: Canvas) -> Bool {
  page_start <= @start
    and 0 <= @literals
    and is_repeat(canvas, @start + @literals, @source, @length)
}

pub spec fn Sequence.end(self) -> Int { @start + @literals + @length }

pub inline fn Gap.new() -> Gap { Gap { start: 0, end: buffer_size } }

// Adds a sequence that fits in one token.
pub inline fn Gap.put_short(self, canvas: Canvas, sequence: Sequence, edit out: Buffer) -> Gap? {
  proved require @gives(out, canvas, sequence.start) and sequence.is_on(canvas)
  proved require max(sequence.literals, sequence.length) <= stride
  claim if result is some(gap) { gap.gives(out, canvas, sequence.end()) }

  Sequence { start, literals, source, length } = sequence
  if @end - @start < stride + 4 { return none }
  out[@start..@start + stride].copy_from(canvas[start..start + stride])
  put_token(source | (literals << 12) | (length << 18), @end, edit out)
  proof short_bits(source, literals, length)

  proof added_sequence(self, old out, out, canvas, sequence)
  Gap { start: @start + literals, end: @end - token_size }
}

pub inline fn Gap.put(self, canvas: Canvas, sequence: Sequence, edit out: Buffer) -> Gap? {
  proved require sequence.source < sequence.start + sequence.literals
  proved require @gives(out, canvas, sequence.start) and sequence.is_on(canvas)
  claim if result is some(gap) { gap.gives(out, canvas, sequence.end()) }

  if max(sequence.literals, sequence.length) > longest_to_split {
    return @put_long(canvas, sequence, edit out)
  }

  var rest = sequence, gap = self
  while rest.literals > stride {
    gap = try gap.put_short(
      canvas,
      Sequence { ..rest, literals: stride, source: 0, length: 0 },
      edit out,
    )
    rest.start += stride
    rest.literals -= stride
  }

  while rest.length > stride {
    invariant rest.is_on(canvas) and rest.end() == sequence.end()

    gap = try gap.put_short(canvas, Sequence { ..rest, length: stride }, edit out)
    rest.start += rest.literals + stride
    rest.literals = 0
    rest.length -= stride
    if rest.source != 0 { rest.source += stride }
  }

  gap.put_short(canvas, rest, edit out)
}

inline fn Gap.put_long(self, canvas: Canvas, sequence: Sequence, edit out: Buffer) -> Gap? {
  proved require sequence.source < sequence.start + sequence.literals
  proved require @gives(out, canvas, sequence.start) and sequence.is_on(canvas)
  claim if result is some(gap) { gap.gives(out, canvas, sequence.end()) }

  Sequence { start, literals, source, length } = sequence
  if literals == page_size or @end - @start < literals + token_size + 4 { return none }
  out[@start..@start + literals].copy_from(canvas[start..start + literals])
  put_token(source | (long_marker << 12) | ((length / page_size) << 18), @end, edit out)
  put_token(literals | ((length % page_size) << 12), @end - token_size, edit out)
  proof short_bits(source, long_marker, length / page_size)
  proof long_bits(literals, length % page_size)
  prove bits_before(out, @end) == source + 4096 * long_marker + 4096 * 64 * (length / page_size)

  proof added_sequence(self, old out, out, canvas, sequence)
  Gap { start: @start + literals, end: @end - 2 * token_size }
}

// It spoils the byte before the token.
inline fn put_token(bits: Int, end: Int, edit out: Buffer) {
  claim 4 <= end <= buffer_size and bits_before(out, end) == bits
  claim every at in 0..buffer_size { end - 4 <= at < end or out[at] == (old out)[at] }

  out.store_le32(end - 4, u32(bits << 8))
}

// The size of what has been added.
pub inline fn Gap.size_outside(self) -> Int { @start + buffer_size - @end }

// Moves the tokens up to the literals.
pub inline fn Gap.close(self, edit out: Buffer, canvas: ProofOnly<Canvas>) {
  proved require @gives(out, canvas, page_end)
  spec size = @size_outside()
  claim gives_rest(out[..size], Cursor { literal: 0, token: size, at: page_start }, canvas)

  out.copy_items(@end, @start, buffer_size - @end)
  proof closed(
    old out,
    out[..size],
    Cursor { literal: 0, token: buffer_size, at: page_start },
    Cursor { literal: @start, token: @end, at: page_end },
    canvas,
  )
}
