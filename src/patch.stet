// Describes a page by the runs of bytes in which it differs from a reference.
//
// Each run starts with 16 bits, of which the low 12 are its offset in the page and the high 4 are
// its length. A length of 0 means that the real one follows, in 16 bits. Then come the new bytes.
import masks
import ./pages { page_size }

const header_size = 2
const longest_short_run = 15
const mask_count = page_size / 64

// A bit for each byte of a page.
type Marks = [u64; mask_count]

// Writes the patch that turns `reference` into `page` to `out`, and returns its size. It returns
// none if that would be more than `limit`.
pub simd fn encode(reference: [u8], page: [u8], edit out: [u8], limit: Int) -> Size? {
  require reference.size == page_size, page.size == page_size, out.size == page_size
  require 0 <= limit <= page_size
  claim if result is some(size) { size <= limit }

  var marks: Marks = [0; mask_count], differences = 0
  for word in 0..mask_count {
    marks[word] = masks.bitmask_x64(k => page[64 * word + k] != reference[64 * word + k])
    differences += marks[word].count_ones()
    if differences > limit { return none }
  }

  bridge_gaps(edit marks)
  var size: Size = 0, start = next_marked(marks, 0, 0)
  while start < page_size {
    end = next_marked(marks, start, u64.max_value())
    size = try put_run(edit out, size, limit, start, page[start..end])
    start = next_marked(marks, end, 0)
  }

  size
}

// Marks each lone byte between two marked ones, since it costs less than another run's header.
inline fn bridge_gaps(edit marks: Marks) {
  for word in 0..mask_count {
    before = if word > 0 { marks[word - 1] >> 63 } else { 0 }
    after = if word + 1 < mask_count { marks[word + 1] <<% 63 } else { 0 }
    marks[word] |= ((marks[word] <<% 1) | before) & ((marks[word] >> 1) | after)
  }
}

// Returns the first offset at or after `from` whose bit is set once it's XORed with `flip`, or else
// the size of a page.
inline fn next_marked(marks: Marks, from: Int, flip: u64) -> Int {
  var at = from
  while at < page_size {
    bits = (marks[at >> 6] ^ flip) >> (at & 63)
    if bits != 0 { return at + bits.trailing_zeros() }
    at = (at | 63) + 1
  }

  page_size
}

// Returns where the run ends in `out`, or none if that's past the limit.
inline fn put_run(edit out: [u8], at: Size, limit: Int, offset: Int, bytes: [u8]) -> Size? {
  is_long = bytes.size > longest_short_run
  bytes_at = at + header_size + if is_long { 2 } else { 0 }
  end = bytes_at + bytes.size
  if end > limit { return none }

  out.store_le16(at, u16(offset | if is_long { 0 } else { bytes.size << 12 }))
  if is_long { out.store_le16(at + header_size, u16(bytes.size)) }
  out[bytes_at..end].copy_from(bytes)
  end
}

// Turns a copy of the reference into the page, given what `encode` wrote. Patches never leave the
// store, so a malformed one can only come from a bug, and it panics.
pub fn apply(patch: [u8], edit page: [u8]) {
  require page.size == page_size

  var at = 0
  while at != patch.size {
    header = Int(patch.le16(at) else panic("a patch ends inside a header"))
    at += header_size
    offset = header & 0xfff
    var length = header >> 12
    if length == 0 {
      length = patch.le16(at) else panic("a patch ends inside a length")
      at += 2
    }

    if offset + length > page_size or at + length > patch.size {
      panic("a patch's run is too long")
    }

    page[offset..offset + length].copy_from(patch[at..at + length])
    at += length
  }
}
