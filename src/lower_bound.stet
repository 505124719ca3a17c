// Shows, far more quickly than compressing it would, that a page can't be compressed to a size.
//
// Four bytes that haven't appeared before either end in a literal, or straddle the start of a
// repeat, which only three can do for each token of three bytes. So a compressed page has at least
// a byte for each distinct four in the page, apart from the few that it can copy from the canvas's
// margin.
part proofs/lower_bound

import masks
import ./pages { framed, has_margin, page_end, page_size, page_start }
import ./sequences { Cursor, gives_rest, is_form_of, is_repeat, next_cursor, step_at }

const fours_in_margin = 4
const block_size = 64

// Fours that share a slot are counted once, which only makes the bound lower than it might be.
const slot_bits = 11
const slot_count = 1 << slot_bits

type Slot = u16 where it < slot_count

// It's never wrong to return true, but it may return false for a page that won't fit.
pub simd fn exceeds(page: [u8], limit: Int) -> Bool {
  require page.size == page_size
  claim if result {
    every bytes: List<u8> { not is_form_of(bytes, page) or bytes.size > limit }
  }

  if limit < 0 { return true }
  if limit >= slot_count / 2 { return false }
  var seen = [u8(0); slot_count], even = [Slot(0); block_size / 2], odd = [Slot(0); block_size / 2]
  var bytes_until_count = limit + limit / 4
  spec all = slots_before(framed(page), page_end)
  proof slots_of_page(page)
  for start in 0..page_size - block_size by block_size {
    if masks.bitmask_x64(k => page[start + k] == 0) == u64.max_value() { continue }
    for pair in 0..block_size / 2 {
      invariant every done in 0..pair { all[even[done]] == 1 }

      even[pair] = slot_at(page, start + 2 * pair)
    }

    for pair in 0..block_size / 2 {
      invariant every done in 0..pair { all[odd[done]] == 1 }

      odd[pair] = slot_at(page, start + 2 * pair + 1)
    }

    for pair in 0..block_size / 2 {
      invariant every slot in 0..slot_count { seen[slot] <= all[slot] }

      seen[even[pair]] = 1
      seen[odd[pair]] = 1
    }

    bytes_until_count -= block_size
    if bytes_until_count > 0 { continue }
    bound = count_seen(seen) - fours_in_margin
    proof no_form_is_smaller(page, seen)
    if bound > limit { return true }
    bytes_until_count = block_size + 2 * (limit - bound)
  }

  false
}

inline fn slot_at(page: [u8], at: Int) -> Slot {
  slot_of(page.load_le16(at), page.load_le16(at + 2))
}

inline fn slot_of(first: u16, second: u16) -> Slot {
  (first *% 0x9e37 +% second *% 0x79b1) >> (16 - slot_bits)
}

inline fn count_seen(seen: [u8; slot_count]) -> Int {
  claim result == seen.sum()

  var count = 0
  for flag in seen { count += flag }
  count
}
