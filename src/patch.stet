// Describes a page by the bytes in which it differs from a reference, in one of two layouts.
//
// The first is a series of runs. Each starts with 16 bits, of which the low 12 are its offset in
// the page and the high 4 are its length. A length of 0 means that the real one follows, in 16
// bits. Then come the new bytes.
//
// The second suits many scattered bytes. After 16 set bits, which no run could start with, it has
// pairs of bytes: how many to pass over, and then a new one. A longer gap restates a byte on the
// way.
import masks
import ./pages { Buffer, Canvas, page_end, page_size, page_start, stride }

const header_size = 2
const longest_short_run = 15

const pairs_header = 0xffff
const pair_size = 2
const longest_gap = 255

const mask_count = page_size / 64

// A bit for each byte of a page.
type Marks = [u64; mask_count]

// Room for the start and end of every run, which take three bytes of the page or more, and for the
// few spare offsets that `list_marked` writes.
const most_offsets = 2 * (page_size / 3 + 1) + 8

type Offsets = [u16; most_offsets]

// Writes the patch that turns `reference` into `page` to `out`, and returns its size. It returns
// none if that would be more than `limit`.
pub simd fn encode(reference: [u8], page: [u8], edit out: Buffer, limit: Int) -> Size? {
  require reference.size == page_size, page.size == page_size
  require 0 <= limit <= page_size
  claim if result is some(size) { size <= limit }

  var marks: Marks = [0; mask_count], differences = 0, runs = 0
  for start in 0..page_size by 64 {
    (ours, theirs) = (page[start..start + 64], reference[start..start + 64])
    bits = ~masks.bitmask_x64(k => ours[k] == theirs[k])
    marks[start / 64] = bits
    differences += bits.count_ones()
    runs += (bits & ~(bits <<% 1)).count_ones()
  }

  if differences > limit { return none }
  size = if suits_pairs(differences, runs) {
    put_pairs(page, marks, edit out)
  } else {
    try put_runs(page, marks, edit out)
  }

  if size <= limit { size } else { none }
}

// Whether pairs are smaller than runs would be, with a header for each, however wide the gaps are.
fn suits_pairs(differences: Int, runs: Int) -> Bool {
  most_pairs = differences + page_size / (longest_gap + 1)
  differences <= page_size / pair_size
    and header_size + pair_size * most_pairs <= differences + header_size * runs
}

// Lists the offsets of the set bits, and returns how many there are.
inline fn list_marked(marks: Marks, edit offsets: Offsets) -> Int {
  var words = masks.bitmask_x64(word => marks[word] != 0), count = 0
  while words != 0 {
    word = masks.first_set_bit(words)
    words = masks.clear_first_set_bit(words)
    var bits = marks[word], at = count
    count += bits.count_ones()

    // Four are written whether or not there are that many, which saves a wrong guess for each word.
    loop {
      edit four = offsets[at..at + 4]
      for k in 0..4 {
        four[k] = u16(64 * word + masks.first_set_bit(bits))
        bits = masks.clear_first_set_bit(bits)
      }

      if bits == 0 { break }
      at += 4
    }
  }

  count
}

simd fn put_pairs(page: [u8], marks: Marks, edit out: Buffer) -> Size {
  require page.size == page_size

  var offsets: Offsets = [0; most_offsets], size = header_size, next = 0
  count = list_marked(marks, edit offsets)
  out.store_le16(0, pairs_header)
  for offset in offsets[..count] {
    while offset - next > longest_gap {
      out.store_le16(size, longest_gap | (u16(page[next + longest_gap]) << 8))
      size += pair_size
      next += longest_gap + 1
    }

    out[size] = u8(offset - next)
    out[size + 1] = page[offset]
    size += pair_size
    next = Int(offset) + 1
  }

  size
}

// Returns none if the patch would be larger than a page.
simd fn put_runs(page: [u8], marks: Marks, edit out: Buffer) -> Size? {
  require page.size == page_size

  var offsets: Offsets = [0; most_offsets], size: Size = 0
  count = list_marked(run_edges(marks), edit offsets)
  offsets[count] = page_size
  for run in 0..count by 2 {
    (start, end) = (Int(offsets[run]), Int(offsets[run + 1]))
    length = end - start
    is_long = length > longest_short_run
    bytes_at = size + header_size + if is_long { 2 } else { 0 }
    if bytes_at + length > page_size { return none }

    out.store_le16(size, u16(start | if is_long { 0 } else { length << 12 }))
    if is_long { out.store_le16(size + header_size, u16(length)) }
    if length <= stride and start <= page_size - stride {
      out[bytes_at..bytes_at + stride].copy_from(page[start..start + stride])
    } else {
      out[bytes_at..bytes_at + length].copy_from(page[start..end])
    }

    size = bytes_at + length
  }

  size
}

// Marks the first byte of each run, and the first after it. A lone byte between two that differ
// joins their run, since it costs less than another header.
inline fn run_edges(marks: Marks) -> Marks {
  var padded = [u64(0); mask_count + 2]
  var bridged = [u64(0); mask_count + 1]
  var edges = [u64(0); mask_count]
  padded[1..mask_count + 1].copy_from(marks)
  for word in 0..mask_count {
    (before, bits, after) = (padded[word], padded[word + 1], padded[word + 2])
    bridged[word + 1] = bits | (((bits <<% 1) | (before >> 63)) & ((bits >> 1) | (after <<% 63)))
  }

  for word in 0..mask_count {
    (before, bits) = (bridged[word], bridged[word + 1])
    edges[word] = bits ^ ((bits <<% 1) | (before >> 63))
  }

  edges
}

// Turns a copy of the reference into the page, given the `size` bytes that `encode` wrote, which
// have a stride of any bytes after them. Patches never leave the store, so a malformed one can only
// come from a bug, and it panics.
pub simd fn apply(patch: [u8], size: Size, edit canvas: Canvas) {
  require size + stride <= patch.size

  if size >= header_size and patch.load_le16(0) == pairs_header {
    apply_pairs(patch[header_size..size], edit canvas)
  } else {
    apply_runs(patch, size, edit canvas)
  }
}

inline fn apply_pairs(pairs: [u8], edit canvas: Canvas) {
  edit page = canvas[page_start..page_end]
  var offset = -1
  for at in 0..pairs.size - 1 by pair_size {
    offset += Int(pairs[at]) + 1
    if offset >= page_size { panic("a patch's pairs go past the page") }
    page[offset] = pairs[at + 1]
  }
}

inline fn apply_runs(patch: [u8], size: Size, edit canvas: Canvas) {
  require size + stride <= patch.size

  var at: Size = 0
  while at < size {
    header = Int(patch.load_le16(at))
    (start, length) = (page_start + (header & 0xfff), header >> 12)
    at += header_size
    if length == 0 {
      long_length = Int(patch.load_le16(at))
      at += 2
      if start + long_length > page_end or at + long_length > size {
        panic("a patch's run is too long")
      }

      canvas[start..start + long_length].copy_from(patch[at..at + long_length])
      at += long_length
      continue
    }

    // One blend beats a call of memcpy.
    var row = [u8(0); 16]
    (fresh, kept) = (patch[at..at + 16], canvas[start..start + 16])
    for k in 0..16 {
      row[k] = if u8(k) < u8(length) { fresh[k] } else { kept[k] }
    }

    canvas[start..start + 16].copy_from(row)
    at += length
  }

  if at != size { panic("a patch ends inside a run") }
}

// Counts the bytes that a patch sets and that a page already has. It panics as `apply` does.
pub fn count_made(patch: [u8], page: [u8]) -> Size {
  require page.size == page_size

  var count = 0, at = 0
  if patch.le16(0) == pairs_header {
    var offset = -1
    for pair in header_size..patch.size - 1 by pair_size {
      offset += Int(patch[pair]) + 1
      if offset >= page_size { panic("a patch's pairs go past the page") }
      count += Int(page[offset] == patch[pair + 1])
    }

    return count
  }

  while at < patch.size {
    header = Int(patch.le16(at) else panic("a patch ends inside a header"))
    at += header_size
    offset = header & 0xfff
    var length = header >> 12
    if length == 0 {
      length = patch.le16(at) else panic("a patch ends inside a length")
      at += 2
    }

    if offset + length > page_size or at + length > patch.size {
      panic("a patch's run is too long")
    }

    for step in 0..length { count += Int(page[offset + step] == patch[at + step]) }
    at += length
  }

  count
}
