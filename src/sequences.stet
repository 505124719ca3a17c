// The format of a compressed page. Like LZ4's, it's a series of sequences that each give some
// literal bytes and then repeat earlier ones. Here nearly all are expanded by two moves and no
// branch.
//
// The literals come first. After them are tokens of 24 bits, from the last to the first. From the
// lowest, a token's bits are:
//
//     12 bits  where on the canvas the repeat comes from, or 0 for zeros
//      6 bits  the number of literals, up to a stride
//      6 bits  the repeat's length, up to a stride
//
// A repeat comes from at least a stride before it. A token with 63 literals starts a long sequence,
// and its length counts whole pages. The next token has 12 bits of literals and 12 more of length.
import masks
import ./pages { Buffer, Canvas, buffer_size, page_size, stride }

pub const token_size = 3
const long_marker = 63

// A sequence with parts up to this long is split, since a long one costs a reader a wrong guess.
const longest_to_split = 3 * stride

// The literals that start at `start` on the canvas, and then a repeat.
pub data Sequence { start: Int, literals: Int, source: Int, length: Int }

// A token's three fields.
pub data Token { source: Int, literals: Int, length: Int }

pub inline fn Token.of(bits: u32) -> Token {
  Token { source: bits & 0xfff, literals: (bits >> 12) & 63, length: (bits >> 18) & 63 }
}

pub inline fn Token.is_long(self) -> Bool { @literals == long_marker }

// The whole counts of a long sequence, given the token that follows this one.
pub inline fn Token.widened(self, next: u32) -> Token {
  Token {
    source: @source,
    literals: next & 0xfff,
    length: @length * page_size + ((next >> 12) & 0xfff),
  }
}

// Which of a stride of bytes differ between two places.
pub inline fn differences(ours: [u8], our_start: Int, theirs: [u8], their_start: Int) -> u32 {
  (left, right) = (ours[our_start..our_start + stride], theirs[their_start..their_start + stride])
  ~masks.bitmask_x32(k => left[k] == right[k])
}

// Where a repeat that starts at `start` stops holding, or `limit` if it gets that far.
pub inline fn repeat_end(canvas: Canvas, start: Int, source: Int, limit: Int) -> Int {
  var at = start
  while at < limit {
    different = differences(canvas, at, canvas, if source == 0 { 0 } else { source + at - start })
    if different != 0 { return min(at + different.trailing_zeros(), limit) }
    at += stride
  }

  limit
}

// While a page is compressed, its literals fill a buffer from the start and its tokens from the
// end. Each way to add a sequence returns the gap that's left, or none if the buffer is full.
pub type Gap { start: Int, end: Int }

pub inline fn Gap.new() -> Gap { Gap { start: 0, end: buffer_size } }

// Leaves room for `put_first_token`.
pub inline fn Gap.after_first_token() -> Gap { Gap { start: 0, end: buffer_size - token_size } }

// Writes a first token that adds nothing to the page, and has a number of 12 bits for its source.
pub inline fn Gap.put_first_token(number: Int, edit out: Buffer) {
  out.store_le16(buffer_size - token_size, u16(number))
  out[buffer_size - 1] = 0
}

// Adds a sequence that fits in one token.
pub inline fn Gap.put_short(self, canvas: Canvas, sequence: Sequence, edit out: Buffer) -> Gap? {
  Sequence { start, literals, source, length } = sequence
  if @end - @start < stride + 4 { return none }
  out[@start..@start + stride].copy_from(canvas[start..start + stride])
  put_token(source | (literals << 12) | (length << 18), @end, edit out)
  Gap { start: @start + literals, end: @end - token_size }
}

pub inline fn Gap.put(self, canvas: Canvas, sequence: Sequence, edit out: Buffer) -> Gap? {
  if max(sequence.literals, sequence.length) > longest_to_split {
    return @put_long(canvas, sequence, edit out)
  }

  var rest = sequence, gap = self
  while rest.literals > stride {
    gap = try gap.put_short(
      canvas,
      Sequence { ..rest, literals: stride, source: 0, length: 0 },
      edit out,
    )
    rest.start += stride
    rest.literals -= stride
  }

  while rest.length > stride {
    gap = try gap.put_short(canvas, Sequence { ..rest, length: stride }, edit out)
    rest.literals = 0
    rest.length -= stride
    if rest.source != 0 { rest.source += stride }
  }

  gap.put_short(canvas, rest, edit out)
}

inline fn Gap.put_long(self, canvas: Canvas, sequence: Sequence, edit out: Buffer) -> Gap? {
  Sequence { start, literals, source, length } = sequence
  if literals == page_size or @end - @start < literals + token_size + 4 { return none }
  out[@start..@start + literals].copy_from(canvas[start..start + literals])
  put_token(source | (long_marker << 12) | ((length / page_size) << 18), @end, edit out)
  put_token(literals | ((length % page_size) << 12), @end - token_size, edit out)
  Gap { start: @start + literals, end: @end - 2 * token_size }
}

// It spoils the byte before the token.
inline fn put_token(bits: Int, end: Int, edit out: Buffer) {
  out.store_le32(end - 4, u32(bits << 8))
}

// The size of what has been added.
pub inline fn Gap.size_outside(self) -> Int { @start + buffer_size - @end }

// Moves the tokens up to the literals.
pub inline fn Gap.close(self, edit out: Buffer) { out.copy_items(@end, @start, buffer_size - @end) }
