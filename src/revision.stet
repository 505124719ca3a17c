// Compresses a page that differs little from one that's already compressed. It keeps the earlier
// page's repeats wherever they still hold, which is far quicker than looking for new ones.
//
// A change may also have made new repeats, which this misses. So a revised page counts the bytes
// that have changed since repeats were last looked for, in the source of an empty first token. A
// revision adds the bytes that differ, or those that it lost from repeats if they're more.
import ./pages { Buffer, Canvas, framed, has_margin, page_end, page_start, stride }
import ./sequences {
  Cursor, Gap, Sequence, Token, differences, gives_rest, is_form_of, is_repeat, repeat_end,
  token_size,
}

// After more changes than this, a page is compressed afresh.
pub const most_changes = 160

// What's left of a broken repeat is only worth a token if it's this long.
const shortest_piece = 5

// Adds the sequences of the page on a canvas to `out`, given `size` bytes of the earlier one and a
// stride of any after them. The two pages differ in `differing` bytes. It returns none if too much
// has changed, or if `out` fills up. It would panic on a malformed page, which its callers prove
// that they never pass.
pub simd fn write(
  canvas: Canvas,
  earlier: [u8],
  size: Size,
  earlier_page: ProofOnly<List<u8>>,
  differing: Size,
  edit out: Buffer,
) -> Gap? {
  require size + stride <= earlier.size
  proved require has_margin(canvas) and is_form_of(earlier[..size], earlier_page)
  claim if result is some(gap) { gap.gives(out, canvas, page_end) and gap.reserved() == 0 }

  if size < token_size { panic("a compressed page has no token") }
  var literals_at = 0, token_at: Int = size, changes = 0
  first = Token.of(earlier.load_le32(size - token_size))
  spec model = framed(earlier_page)
  spec beginning = Cursor { literal: 0, token: size, at: page_start }
  prove gives_rest(earlier[..size], beginning, model)

  proof sequences.read_token(earlier, size, beginning, model)
  if first.literals == 0 and first.length == 0 {
    (token_at, changes) = (size - token_size, first.source)
  }

  fewest_changes = changes + differing
  if fewest_changes > most_changes { return none }

  // The earlier page has been followed up to `at`, and the new one is written up to `done`.
  var gap = Gap.after_first_token(), at = page_start, done = page_start
  while at < page_end {
    // What's written is right for the new page. The earlier one only supplies repeats to compare.
    invariant gap.gives(out, canvas, done) and gap.reserved() == token_size
    invariant page_start <= done <= at <= page_end and 0 <= changes

    proof sequences.read_token(
      earlier,
      size,
      Cursor { literal: literals_at, token: token_at, at },
      model,
    )
    token_at -= token_size
    if token_at < literals_at { panic("a compressed page ends too soon") }
    var token = Token.of(earlier.load_le32(token_at))
    if not token.is_long() {
      if max(token.literals, token.length) > stride { panic("a short sequence is too long") }
      start = at + token.literals
      if within(differences(canvas, start, canvas, token.source), token.length) == 0
          and done == at {
        sequence = Sequence {
          start: at,
          literals: token.literals,
          source: token.source,
          length: token.length,
        }

        proof clear_within(differences(canvas, start, canvas, token.source), token.length)
        prove every i in start..start + token.length {
          not has_bit(differences(canvas, start, canvas, token.source), i - start)
        }

        prove is_repeat(canvas, start, token.source, token.length)
        gap = try gap.put_short(canvas, sequence, edit out)
        literals_at += token.literals
        at = start + token.length
        done = at
        continue
      }
    } else {
      token_at -= token_size
      if token_at < literals_at { panic("a compressed page ends inside a long sequence") }
      token = token.widened(earlier.load_le32(token_at))
      if literals_at + token.literals > token_at or at + token.literals > page_end {
        panic("a long sequence has too many literals")
      }
    }

    // Each piece of the repeat that still holds becomes a sequence.
    start = at + token.literals
    literals_at += token.literals
    at = start + token.length
    if at > page_end or token.source > start { panic("a repeat is outside the page") }
    var piece = start
    while piece < at {
      invariant gap.gives(out, canvas, done) and gap.reserved() == token_size
      invariant page_start <= done <= at and done <= piece and start <= piece and 0 <= changes

      source = if token.source == 0 { 0 } else { token.source + piece - start }
      end = repeat_end(canvas, piece, source, at)
      if end - piece >= shortest_piece or end - piece == token.length {
        gap = try gap.put(
          canvas,
          Sequence { start: done, literals: piece - done, source, length: end - piece },
          edit out,
        )
        done = end
      } else {
        changes += end - piece
      }

      changes += Int(end < at)
      if changes > most_changes { return none }
      piece = end + 1
    }
  }

  if at > page_end { panic("a compressed page is too long") }
  changes = max(changes, fewest_changes)
  if changes > most_changes { return none }
  gap = gap.put_first_token(changes, edit out, proof_only(canvas), proof_only(done))
  if done == page_end { return gap }
  gap.put(
    canvas,
    Sequence { start: done, literals: page_end - done, source: 0, length: 0 },
    edit out,
  )
}

// The bits for the first `count` bytes.
inline fn within(bits: u32, count: Int) -> u64 { u64(bits) & ((u64(1) << count) - 1) }

proof fn clear_within(bits: u32, count: Int) {
  require 0 <= count <= stride, within(bits, count) == 0
  claim every k in 0..32 { k >= count or not has_bit(bits, k) } by bits
}
