// Compresses one page by itself. The format is like LZ4's, with fields that are sized for a page.
//
// It's a series of sequences, each of which gives some literal bytes and then repeats earlier ones.
// A sequence starts with 24 bits, which from the lowest are:
//
//     12 bits  how far back the repeat starts, or 0 in a last sequence that repeats nothing
//      6 bits  the number of literals
//      6 bits  the repeat's length, less 4
//
// A count of 63 means that the whole number follows, in 16 bits. The literals come after that.
import ./pages { StoredSize, page_size }

const header_size = 3
const shortest_repeat = 4
const long_count = 63
const table_bits = 11

// How far a repeat is extended back over literals. Because of this limit, literals that are further
// back are sure to be written, and `compress` can give up early without ever being wrong to.
const longest_lookback = 32

type Sequence { literals: Int, distance: Int, length: Int }

// Compresses a page into `out`, and returns the size. It returns none if that would be more than
// `limit`, and the smaller the limit, the sooner it finds out.
pub fn compress(page: [u8], edit out: [u8], limit: Int) -> StoredSize? {
  require page.size == page_size, out.size == page_size, limit <= page_size
  claim if result is some(size) { size <= limit }

  var last_seen = [u16(0); 1 << table_bits]
  var size = 0, written_to = 0, at = 1
  while at <= page_size - shortest_repeat {
    word = page.load_le32(at)
    slot = Int((word *% 0x9e37_79b1) >> (32 - table_bits))
    earlier = Int(last_seen[slot])
    last_seen[slot] = u16(at)
    if page.load_le32(earlier) != word {
      if size + at - written_to - longest_lookback > limit { return none }

      // The longer it goes without a repeat, the more it skips.
      at += 1 + min((at - written_to) / 32, 15)
      continue
    }

    distance = at - earlier
    end = repeat_end(page, at + shortest_repeat, distance)
    start = repeat_start(page, at, distance, max(written_to, at - longest_lookback))
    sequence = Sequence { literals: start - written_to, distance, length: end - start }
    size = try put_sequence(edit out, size, limit, sequence, page[written_to..])
    written_to = end
    at = end
  }

  if written_to < page_size {
    last = Sequence { literals: page_size - written_to, distance: 0, length: shortest_repeat }
    size = try put_sequence(edit out, size, limit, last, page[written_to..])
  }

  size
}

inline fn repeat_start(page: [u8], from: Int, distance: Int, lowest: Int) -> Int {
  var at = from
  while at > max(lowest, distance) and page[at - 1] == page[at - 1 - distance] { at -= 1 }
  at
}

inline fn repeat_end(page: [u8], from: Int, distance: Int) -> Int {
  var at = from
  while at <= page_size - 8 {
    difference = page.load_le64(at) ^ page.load_le64(at - distance)
    if difference != 0 { return at + difference.trailing_zeros() / 8 }
    at += 8
  }

  while at < page_size and page[at] == page[at - distance] { at += 1 }
  at
}

// Writes a sequence whose literals are at the start of `rest`. It returns where the sequence ends,
// or none if that's past the limit.
inline fn put_sequence(
  edit out: [u8],
  start: Int,
  limit: Int,
  sequence: Sequence,
  rest: [u8],
) -> Int? {
  Sequence { literals, distance, length } = sequence
  literal_count = min(literals, long_count)
  repeat_count = min(length - shortest_repeat, long_count)
  literals_at =
    start + header_size + 2 * Int(literal_count == long_count) + 2 * Int(repeat_count == long_count)
  end = literals_at + literals
  if end > limit { return none }

  header = distance | (literal_count << 12) | (repeat_count << 18)
  out.store_le16(start, u16.wrap(header))
  out[start + 2] = u8(header >> 16)
  if literal_count == long_count { out.store_le16(start + header_size, u16(literals)) }
  if repeat_count == long_count { out.store_le16(literals_at - 2, u16(length)) }
  copy_with_overrun(edit out[literals_at..], rest, literals)
  end
}

// Restores a page from what `compress` wrote. Those bytes never leave the store, so malformed ones
// can only come from a bug, and it panics.
pub simd fn expand(compressed: [u8], edit page: [u8]) {
  require page.size == page_size

  var at = 0, filled = 0
  while filled < page_size {
    if at + header_size > compressed.size { panic("a compressed page ends too soon") }
    header = Int(compressed.load_le16(at)) | (Int(compressed[at + 2]) << 16)
    at += header_size
    distance = header & 0xfff
    var literals = (header >> 12) & long_count, length = (header >> 18) + shortest_repeat
    if literals == long_count {
      literals = compressed.le16(at) else panic("a compressed page ends inside a count")
      at += 2
    }

    if length == long_count + shortest_repeat {
      length = compressed.le16(at) else panic("a compressed page ends inside a count")
      at += 2
    }

    if at + literals > compressed.size or filled + literals > page_size {
      panic("too many literals")
    }

    copy_with_overrun(edit page[filled..], compressed[at..], literals)
    at += literals
    filled += literals
    if filled == page_size { break }
    if not 1 <= distance <= filled or filled + length > page_size {
      panic("a repeat is outside the page")
    }

    repeat(edit page, filled, distance, length)
    filled += length
  }
}

// Copies `count` bytes, and may spoil some after them. One wide move beats a call of memcpy.
inline fn copy_with_overrun(edit to: [u8], from: [u8], count: Int) {
  if count <= 16 and to.size >= 16 and from.size >= 16 {
    to[..16].copy_from(from[..16])
  } else {
    to[..count].copy_from(from[..count])
  }
}

// Writes `length` bytes at `start` that each equal the one `distance` before it. It may spoil some
// bytes after them.
inline fn repeat(edit page: [u8], start: Int, distance: Int, length: Int) {
  from = start - distance
  if length <= min(distance, 32) and start <= page_size - 32 {
    page.copy32(from, start)
  } else if distance == 1 {
    byte = page[from]
    page[start..start + length].fill(byte)
  } else {
    // Each pass doubles the stretch that the next one can copy.
    var at = start
    while at < start + length {
      count = min(at - from, start + length - at)
      page.copy_items(from, at, count)
      at += count
    }
  }
}
