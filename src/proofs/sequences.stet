// Shows that sequences read back as they were written.
part of sequences

// Tokens.

proof fn short_bits(source: Int, literals: Int, length: Int) {
  require 0 <= source < 4096, 0 <= literals < 64, 0 <= length < 64
  claim (source | (literals << 12) | (length << 18))
    == source + 4096 * literals + 4096 * 64 * length by bits
}

proof fn long_bits(literals: Int, length: Int) {
  require 0 <= literals < 4096, 0 <= length < 4096
  claim (literals | (length << 12)) == literals + 4096 * length by bits
}

// What a reader finds at a cursor, in the first `size` of some bytes.
pub proof fn read_token(bytes: [u8], size: Int, from: Cursor, canvas: [u8]) {
  require 0 <= size,
    size + stride <= bytes.size,
    from.at != page_end,
    gives_rest(bytes[..size], from, canvas)

  spec step = step_at(bytes[..size], from.token)
  claim is_right_at(bytes[..size], from, canvas)
  claim gives_rest(bytes[..size], next_cursor(bytes[..size], from), canvas)
  spec first = Token.of(bytes.load_le32(from.token - token_size))
  claim first.is_long() == (step.size > token_size)
  spec token = if step.size > token_size {
    first.widened(bytes.load_le32(from.token - 2 * token_size))
  } else {
    first
  }

  claim token.source == step.source
    and token.literals == step.literals
    and token.length == step.length
}

// Writing.

// Whether the sequences between two cursors are right.
spec fn leads(out: [u8], from: Cursor, to: Cursor, canvas: [u8]) -> Bool {
  decreases from.token
  claim if result {
    from.literal <= to.literal and to.token <= from.token and from.at <= to.at
  }

  from == to or (is_right_at(out, from, canvas) and leads(out, next_cursor(out, from), to, canvas))
}

// What's been written is still right after a change to the gap, or to what's above `from`.
proof fn kept(before: Buffer, out: Buffer, from: Cursor, to: Cursor, canvas: Canvas) {
  require leads(before, from, to, canvas), 0 <= to.literal <= to.token, from.token <= buffer_size
  require every at in 0..to.literal { out[at] == before[at] }
  require every at in to.token..from.token { out[at] == before[at] }
  decreases from.token
  claim leads(out, from, to, canvas)

  if from != to { kept(before, out, next_cursor(before, from), to, canvas) }
}

proof fn led_further(out: Buffer, from: Cursor, to: Cursor, canvas: Canvas) {
  require leads(out, from, to, canvas), is_right_at(out, to, canvas)
  decreases from.token
  claim leads(out, from, next_cursor(out, to), canvas)

  if from != to { led_further(out, next_cursor(out, from), to, canvas) }
}

proof fn added_sequence(gap: Gap, before: Buffer, out: Buffer, canvas: Canvas, sequence: Sequence) {
  spec step = step_at(out, gap.end)

  require gap.gives(before, canvas, sequence.start), sequence.is_on(canvas)
  require step.source == sequence.source,
    step.literals == sequence.literals,
    step.length == sequence.length
  require step.fits(sequence.start)
  require gap.start + step.literals + step.size <= gap.end
  require every at in 0..buffer_size { gap.start <= at < gap.end or out[at] == before[at] }
  require every k in 0..step.literals { canvas[sequence.start + k] == out[gap.start + k] }

  claim leads(
    out,
    Cursor { literal: 0, token: buffer_size, at: page_start },
    Cursor { literal: gap.start + step.literals, token: gap.end - step.size, at: sequence.end() },
    canvas,
  )

  from = Cursor { literal: 0, token: buffer_size, at: page_start }
  to = Cursor { literal: gap.start, token: gap.end, at: sequence.start }
  kept(before, out, from, to, canvas)
  led_further(out, from, to, canvas)
}

proof fn closed(before: Buffer, bytes: [u8], from: Cursor, to: Cursor, canvas: Canvas) {
  spec shift = to.token - to.literal

  require leads(before, from, to, canvas), to.at == page_end, 0 <= shift
  require 0 <= from.literal, from.token <= buffer_size, bytes.size == buffer_size - shift
  require every at in 0..to.literal { bytes[at] == before[at] }
  require every at in to.token..buffer_size { bytes[at - shift] == before[at] }
  decreases from.token

  claim gives_rest(bytes, Cursor { ..from, token: from.token - shift }, canvas)

  if from.at != page_end {
    next = next_cursor(before, from)
    closed(before, bytes, next, to, canvas)
  }
}
