// Shows that a compressed page has a byte for each slot that its fours fall in, apart from one.
part of lower_bound

// The slot of the four bytes before `end`.
spec fn slot_before(canvas: [u8], end: Int) -> Int {
  claim 0 <= result < slot_count

  if end < 4 or end > canvas.size { return 0 }
  slot_of(
    u16(canvas[end - 4]) + 256 * u16(canvas[end - 3]),
    u16(canvas[end - 2]) + 256 * u16(canvas[end - 1]),
  )
}

// Has a 1 for the slot of each four that's before `end`, starting with the margin's zeros.
spec fn slots_before(canvas: [u8], end: Int) -> [u8] {
  decreases end
  claim result.size == slot_count and every flag in result { flag <= 1 }

  earlier = if end > page_start {
    slots_before(canvas, end - 1)
  } else {
    repeated_byte(0, slot_count)
  }

  earlier.with_item_at(slot_before(canvas, max(end, page_start)), 1)
}

spec fn slots_filled(canvas: [u8], end: Int) -> Int { slots_before(canvas, end).sum() }

proof fn has_slot(canvas: [u8], at: Int, end: Int) {
  require has_margin(canvas), 4 <= at <= end, page_start <= end
  decreases end
  claim slots_before(canvas, end)[slot_before(canvas, at)] == 1

  if end > max(at, page_start) { has_slot(canvas, at, end - 1) }
}

proof fn slots_of_page(page: [u8]) {
  require page.size == page_size
  claim every at in 0..page_size - 3 {
    slots_before(framed(page), page_end)[slot_at(page, at)] == 1
  } by {
    has_slot(framed(page), page_start + at + 4, page_end)
  }
}

// Each byte fills at most one more slot.
proof fn any_bytes(canvas: [u8], start: Int, count: Int) {
  require page_start <= start, 0 <= count
  decreases count
  claim slots_filled(canvas, start + count) <= slots_filled(canvas, start) + count

  if count > 0 { any_bytes(canvas, start, count - 1) }
}

// Only the first three bytes of a repeat can end a four that's new.
proof fn repeated_bytes(canvas: [u8], start: Int, source: Int, length: Int, count: Int) {
  require has_margin(canvas), is_repeat(canvas, start, source, length), 0 <= count <= length
  decreases count
  claim slots_filled(canvas, start + count) <= slots_filled(canvas, start) + 3

  if count <= 3 {
    any_bytes(canvas, start, count)
  } else {
    (end, original) = (start + count, if source == 0 { 4 } else { source + count })
    repeated_bytes(canvas, start, source, length, count - 1)
    has_slot(canvas, original, end - 1)
  }
}

proof fn rest_of_page(bytes: [u8], from: Cursor, canvas: [u8]) {
  require has_margin(canvas), gives_rest(bytes, from, canvas)
  decreases from.token
  claim slots_filled(canvas, page_end) <= slots_filled(canvas, from.at) + from.token - from.literal

  if from.at != page_end {
    step = step_at(bytes, from.token)
    any_bytes(canvas, from.at, step.literals)
    repeated_bytes(canvas, from.at + step.literals, step.source, step.length, step.length)
    rest_of_page(bytes, next_cursor(bytes, from), canvas)
  }
}

proof fn no_form_is_smaller(page: [u8], seen: [u8; slot_count]) {
  spec canvas = framed(page)

  require page.size == page_size
  require every slot in 0..slot_count { seen[slot] <= slots_before(canvas, page_end)[slot] }

  claim every bytes: List<u8> { not is_form_of(bytes, page) or bytes.size >= seen.sum() - 1 } by {
    prove slots_filled(canvas, page_start) == 1
    if is_form_of(bytes, page) {
      beginning = Cursor { literal: 0, token: bytes.size, at: page_start }
      rest_of_page(bytes, beginning, canvas)
    }
  }
}
