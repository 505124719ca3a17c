// Describes a page by the bytes in which it differs from a reference, in one of two layouts.
//
// The first is a series of runs. Each starts with 16 bits, of which the low 12 are its offset in
// the page and the high 4 are its length. A length of 0 means that the real one follows, in 16
// bits. Then come the new bytes.
//
// The second suits many scattered bytes. After 16 set bits, which no run could start with, it has
// pairs of bytes: how many to pass over, and then a new one. A longer gap restates a byte on the
// way.
part proofs/patch

import masks
import ./pages { Buffer, Canvas, page_end, page_size, page_start, stride }

const header_size = 2
const longest_short_run = 15

const pairs_header = 0xffff
const pair_size = 2
const longest_gap = 255

const mask_count = page_size / 64

// A bit for each byte of a page.
type Marks = [u64; mask_count]

// Room for the start and end of every run, which take three bytes of the page or more, and for the
// few spare offsets that `list_marked` writes.
const most_offsets = 2 * (page_size / 3 + 1) + 8

type Offsets = [u16; most_offsets]

// Whether a patch turns a reference into a page. This and the next few functions define the format.
pub spec fn turns(patch: [u8], reference: [u8], page: [u8]) -> Bool {
  opaque
  is_well_formed(patch)
    and reference.size == page_size
    and page.size == page_size
    and every offset in 0..page_size {
      page[offset] == (set_by(patch, offset) else reference[offset])
    }
}

// Whether a patch ends where a run does, and sets nothing outside the page.
pub spec fn is_well_formed(patch: [u8]) -> Bool {
  if patch.size >= header_size and word_at(patch, 0) == pairs_header {
    pairs_end(patch[header_size..], 0, 0) <= page_size
  } else {
    are_whole_runs(patch, 0)
  }
}

// The byte that a patch leaves at an offset, if it sets that one.
pub spec fn set_by(patch: [u8], offset: Int) -> u8? {
  if patch.size >= header_size and word_at(patch, 0) == pairs_header {
    set_by_pairs(patch[header_size..], 0, 0, offset)
  } else {
    set_by_runs(patch, 0, offset)
  }
}

// The same, for the pairs from `at` on, of which the first counts from `next`.
spec fn set_by_pairs(pairs: [u8], at: Int, next: Int, offset: Int) -> u8? {
  decreases pairs.size - at

  if at < 0 or at + pair_size > pairs.size { return none }
  target = next + pairs[at]
  later = set_by_pairs(pairs, at + pair_size, target + 1, offset)
  if later is none and offset == target { pairs[at + 1] } else { later }
}

// The same, for the runs from `at` on.
spec fn set_by_runs(runs: [u8], at: Int, offset: Int) -> u8? {
  decreases runs.size - at

  run = run_at(runs, at)
  if at < 0 or run.end_at > runs.size { return none }
  later = set_by_runs(runs, run.end_at, offset)
  source = run.bytes_at + offset - run.start
  if later is none and run.bytes_at <= source < run.end_at { runs[source] } else { later }
}

// Where a run starts in the page, and where its bytes are in the patch.
spec data Run { start: Int, bytes_at: Int, end_at: Int }

spec fn run_at(runs: [u8], at: Int) -> Run {
  (start, length) = (word_at(runs, at) % 4096, word_at(runs, at) / 4096)
  if length > 0 {
    return Run { start, bytes_at: at + 2, end_at: at + 2 + length }
  }

  Run { start, bytes_at: at + 4, end_at: at + 4 + word_at(runs, at + 2) }
}

spec fn word_at(bytes: [u8], at: Int) -> Int {
  if 0 <= at and at + 2 <= bytes.size { bytes[at] + 256 * Int(bytes[at + 1]) } else { 0 }
}

// Writes the patch that turns `reference` into `page` to `out`, and returns its size. It returns
// none if that would be more than `limit`.
pub simd fn encode(reference: [u8], page: [u8], edit out: Buffer, limit: Int) -> Size? {
  require reference.size == page_size, page.size == page_size
  require 0 <= limit <= page_size
  claim if result is some(size) { size <= limit and turns(out[..size], reference, page) }

  var marks: Marks = [0; mask_count], differences = 0, runs = 0
  for start in 0..page_size by 64 {
    invariant every at in 0..start { is_marked(marks, at) == (page[at] != reference[at]) }

    (ours, theirs) = (page[start..start + 64], reference[start..start + 64])
    bits = ~masks.bitmask_x64(k => ours[k] == theirs[k])
    marks[start / 64] = bits
    differences += bits.count_ones()
    runs += (bits & ~(bits <<% 1)).count_ones()
  }

  if differences > limit { return none }
  size = if suits_pairs(differences, runs) {
    put_pairs(page, marks, edit out)
  } else {
    try put_runs(page, marks, edit out)
  }

  if size <= limit { size } else { none }
}

// Whether pairs are smaller than runs would be, with a header for each, however wide the gaps are.
fn suits_pairs(differences: Int, runs: Int) -> Bool {
  most_pairs = differences + page_size / (longest_gap + 1)
  differences <= page_size / pair_size
    and header_size + pair_size * most_pairs <= differences + header_size * runs
}

// Lists the offsets of the set bits, and returns how many there are.
inline fn list_marked(marks: Marks, edit offsets: Offsets) -> Int {
  claim 0 <= result <= most_offsets and are_first_marked(marks, offsets, result)
  claim none_marked(marks, after(offsets, result), page_size)

  var words = masks.bitmask_x64(word => marks[word] != 0), count = 0
  spec var words_done = 0
  while words != 0 {
    invariant every k in 0..64 { has_bit(words, k) == (k >= words_done and marks[k] != 0) }
    invariant are_first_marked(marks, offsets, count) and after(offsets, count) <= 64 * words_done
    invariant none_marked(marks, after(offsets, count), 64 * words_done)

    word = masks.first_set_bit(words)
    words = masks.clear_first_set_bit(words)
    proof blank_words(marks, words_done, word)
    spec words_done = word + 1
    var bits = marks[word], at = count
    count += bits.count_ones()

    // Four are written whether or not there are that many, which saves a wrong guess for each word.
    loop {
      invariant 0 <= at and is_listing(marks, offsets, min(at, count), word, bits, count)

      edit four = offsets[at..at + 4]
      for k in 0..4 {
        spec before = offsets
        four[k] = u16(64 * word + masks.first_set_bit(bits))
        proof listed_one(marks, before, offsets, at + k, word, bits, count)
        bits = masks.clear_first_set_bit(bits)
      }

      if bits == 0 { break }
      at += 4
    }

    proof listed_word(marks, offsets, min(at + 4, count), word, count)
  }

  count
}

simd fn put_pairs(page: [u8], marks: Marks, edit out: Buffer) -> Size {
  require page.size == page_size
  claim result <= out.size and sets_marked(out[..result], page, marks)

  var offsets: Offsets = [0; most_offsets], size = header_size, next = 0
  count = list_marked(marks, edit offsets)
  out.store_le16(0, pairs_header)
  for number, offset in offsets[..count] {
    invariant next == after(offsets, number) and has_pairs(out, size, next, page, marks)

    while offset - next > longest_gap {
      spec before = out
      out.store_le16(size, longest_gap | (u16(page[next + longest_gap]) << 8))
      proof added_pair(before, out, size, next, page, marks)
      size += pair_size
      next += longest_gap + 1
    }

    spec before = out
    out[size] = u8(offset - next)
    out[size + 1] = page[offset]
    proof added_pair(before, out, size, next, page, marks)
    size += pair_size
    next = Int(offset) + 1
  }

  size
}

// Returns none if the patch would be larger than a page.
simd fn put_runs(page: [u8], marks: Marks, edit out: Buffer) -> Size? {
  require page.size == page_size
  claim if result is some(size) { size <= page_size and sets_marked(out[..size], page, marks) }

  var offsets: Offsets = [0; most_offsets], size: Size = 0
  edges = run_edges(marks)
  count = list_marked(edges, edit offsets)
  spec listed = offsets
  offsets[count] = page_size
  spec var done = 0, passed = 0
  for run in 0..count by 2 {
    invariant passed == run and has_runs(out, size, done, page, marks)

    (start, end) = (Int(offsets[run]), Int(offsets[run + 1]))
    proof next_run(marks, edges, listed, count, run, done, end)
    spec before = out
    length = end - start
    is_long = length > longest_short_run
    bytes_at = size + header_size + if is_long { 2 } else { 0 }
    if bytes_at + length > page_size { return none }

    out.store_le16(size, u16(start | if is_long { 0 } else { length << 12 }))
    if is_long { out.store_le16(size + header_size, u16(length)) }
    if length <= stride and start <= page_size - stride {
      out[bytes_at..bytes_at + stride].copy_from(page[start..start + stride])
    } else {
      out[bytes_at..bytes_at + length].copy_from(page[start..end])
    }

    prove run_at(out, size) == Run { start, bytes_at, end_at: bytes_at + length }
    proof added_run(before, out, size, done, end, page, marks)
    size = bytes_at + length
    spec done = end
    spec passed = run + 2
  }

  proof last_run(marks, edges, listed, count, passed, done)
  size
}

// Marks the first byte of each run, and the first after it. A lone byte between two that differ
// joins their run, since it costs less than another header.
inline fn run_edges(marks: Marks) -> Marks {
  claim are_edges(result, marks)

  var padded = [u64(0); mask_count + 2]
  var bridged = [u64(0); mask_count + 1]
  var edges = [u64(0); mask_count]
  padded[1..mask_count + 1].copy_from(marks)
  for word in 0..mask_count {
    bridged[word + 1] = bridge(padded[word], padded[word + 1], padded[word + 2])
  }

  for word in 0..mask_count { edges[word] = edges_of(bridged[word], bridged[word + 1]) }

  proof edges_by_words(marks, edges)
  edges
}

// Also sets each bit whose neighbors are both set, given the words on either side.
inline fn bridge(before: u64, bits: u64, after: u64) -> u64 {
  bits | (((bits <<% 1) | (before >> 63)) & ((bits >> 1) | (after <<% 63)))
}

// The bits that differ from the one before, given the word before.
inline fn edges_of(before: u64, bits: u64) -> u64 { bits ^ ((bits <<% 1) | (before >> 63)) }

// Turns a copy of the reference into the page, given the `size` bytes that `encode` wrote, which
// have a stride of any bytes after them. It would panic on a malformed patch, which its callers
// prove that they never pass.
pub simd fn apply(patch: [u8], size: Size, edit canvas: Canvas) {
  require size + stride <= patch.size
  proved require is_well_formed(patch[..size])
  claim never panics
  claim terminates
  claim turns(patch[..size], (old canvas)[page_start..page_end], canvas[page_start..page_end])
  claim canvas[..page_start] == (old canvas)[..page_start]

  if size >= header_size and patch.load_le16(0) == pairs_header {
    apply_pairs(patch[header_size..size], edit canvas)
  } else {
    apply_runs(patch, size, edit canvas)
  }
}

inline fn apply_pairs(pairs: [u8], edit canvas: Canvas) {
  proved require pairs_end(pairs, 0, 0) <= page_size
  claim never panics
  claim every i in 0..page_size {
    canvas[page_start + i] == (set_by_pairs(pairs, 0, 0, i) else (old canvas)[page_start + i])
  }

  claim canvas[..page_start] == (old canvas)[..page_start]

  edit page = canvas[page_start..page_end]
  var offset = -1
  spec var done = 0
  for at in 0..pairs.size - 1 by pair_size {
    invariant offset >= -1 and pairs_end(pairs, done, offset + 1) <= page_size
    invariant done == at and canvas[..page_start] == (old canvas)[..page_start]
    invariant every i in 0..page_size {
      (set_by_pairs(pairs, done, offset + 1, i) else page[i])
        == (set_by_pairs(pairs, 0, 0, i) else (old canvas)[page_start + i])
    }

    spec done = at + pair_size
    offset += Int(pairs[at]) + 1
    if offset >= page_size { panic("a patch's pairs go past the page") }
    page[offset] = pairs[at + 1]
  }
}

inline fn apply_runs(patch: [u8], size: Size, edit canvas: Canvas) {
  require size + stride <= patch.size
  proved require are_whole_runs(patch[..size], 0)
  claim never panics
  claim terminates
  claim every i in 0..page_size {
    canvas[page_start + i] == (set_by_runs(patch[..size], 0, i) else (old canvas)[page_start + i])
  }

  claim canvas[..page_start] == (old canvas)[..page_start]

  var at: Size = 0
  while at < size {
    decreases size - at
    invariant at <= size and are_whole_runs(patch[..size], at)
    invariant every i in 0..page_size {
      (set_by_runs(patch[..size], at, i) else canvas[page_start + i])
        == (set_by_runs(patch[..size], 0, i) else (old canvas)[page_start + i])
    }

    header = Int(patch.load_le16(at))
    (start, length) = (page_start + (header & 0xfff), header >> 12)
    at += header_size
    if length == 0 {
      long_length = Int(patch.load_le16(at))
      at += 2
      if start + long_length > page_end or at + long_length > size {
        panic("a patch's run is too long")
      }

      canvas[start..start + long_length].copy_from(patch[at..at + long_length])
      at += long_length
      continue
    }

    // One blend beats a call of memcpy.
    var row = [u8(0); 16]
    (fresh, kept) = (patch[at..at + 16], canvas[start..start + 16])
    for k in 0..16 {
      row[k] = if u8(k) < u8(length) { fresh[k] } else { kept[k] }
    }

    canvas[start..start + 16].copy_from(row)
    at += length
  }

  if at != size { panic("a patch ends inside a run") }
}

// Counts the bytes that a patch sets and that a page already has. It panics as `apply` does.
pub fn count_made(patch: [u8], page: [u8]) -> Size {
  require page.size == page_size

  var count = 0, at = 0
  if patch.le16(0) == pairs_header {
    var offset = -1
    for pair in header_size..patch.size - 1 by pair_size {
      offset += Int(patch[pair]) + 1
      if offset >= page_size { panic("a patch's pairs go past the page") }
      count += Int(page[offset] == patch[pair + 1])
    }

    return count
  }

  while at < patch.size {
    header = Int(patch.le16(at) else panic("a patch ends inside a header"))
    at += header_size
    offset = header & 0xfff
    var length = header >> 12
    if length == 0 {
      length = patch.le16(at) else panic("a patch ends inside a length")
      at += 2
    }

    if offset + length > page_size or at + length > patch.size {
      panic("a patch's run is too long")
    }

    for step in 0..length { count += Int(page[offset + step] == patch[at + step]) }
    at += length
  }

  count
}
