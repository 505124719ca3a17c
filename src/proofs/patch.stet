// Shows that the encoder's patches set every byte that differs, and set no byte wrongly.
part of patch

spec fn is_marked(marks: Marks, at: Int) -> Bool {
  0 <= at < page_size and has_bit(marks[at / 64], at % 64)
}

spec fn none_marked(marks: Marks, from: Int, to: Int) -> Bool {
  every at in from..to { not is_marked(marks, at) }
}

// Whether a patch sets every marked byte, and only sets bytes to what the page has.
spec fn sets_marked(patch: [u8], page: [u8], marks: Marks) -> Bool {
  is_well_formed(patch)
    and every at in 0..page_size { is_right(set_by(patch, at), page, marks, at, page_size) }
}

// Whether a patch that's written up to `done` may leave this at an offset.
spec fn is_right(set: u8?, page: [u8], marks: Marks, at: Int, done: Int) -> Bool {
  if set is some(byte) { page.get(at) == byte } else { at >= done or not is_marked(marks, at) }
}

// A patch turns a reference into only one page.
pub proof fn turns_one_way(patch: [u8], reference: [u8], page: [u8], other: [u8]) {
  claim if turns(patch, reference, page) and turns(patch, reference, other) { page == other }
}

// Listing the marks.

// The first offset after the first `count` that are listed.
spec fn after(offsets: Offsets, count: Int) -> Int {
  if 0 < count <= most_offsets { offsets[count - 1] + 1 } else { 0 }
}

spec fn are_first_marked(marks: Marks, offsets: Offsets, count: Int) -> Bool {
  count <= most_offsets and every number in 0..count {
    after(offsets, number) <= offsets[number]
      and is_marked(marks, offsets[number])
      and none_marked(marks, after(offsets, number), offsets[number])
  }
}

// `listed` offsets are done, `bits` are those of a word that are left, and `count` includes those.
spec fn is_listing(
  marks: Marks,
  offsets: Offsets,
  listed: Int,
  word: Int,
  bits: u64,
  count: Int,
) -> Bool {
  0 <= word < 64
    and 0 <= listed
    and count == listed + bits.count_ones()
    and are_first_marked(marks, offsets, listed)
    and after(offsets, listed) <= 64 * word + 64
    and none_marked(marks, after(offsets, listed), 64 * word)
    and every k in 0..64 {
      has_bit(bits, k) == (has_bit(marks[word], k) and 64 * word + k >= after(offsets, listed))
    }
}

proof fn blank_words(marks: Marks, from: Int, to: Int) {
  require 0 <= from, to <= 64, every word in from..to { marks[word] == 0 }
  claim none_marked(marks, 64 * from, 64 * to)
}

proof fn one_bit_fewer(bits: u64) {
  claim masks.clear_first_set_bit(bits).count_ones() == bits.count_ones() - Int(bits != 0) by bits
  claim (bits.count_ones() == 0) == (bits == 0) by bits
}

proof fn listed_one(
  marks: Marks,
  before: Offsets,
  offsets: Offsets,
  at: Int,
  word: Int,
  bits: u64,
  count: Int,
) {
  require 0 <= at < most_offsets, is_listing(marks, before, min(at, count), word, bits, count)
  require offsets[at] == 64 * word + masks.first_set_bit(bits)
  require every number in 0..at { offsets[number] == before[number] }
  claim is_listing(marks, offsets, min(at + 1, count), word, masks.clear_first_set_bit(bits), count)

  one_bit_fewer(bits)
  prove every number in 0..=at { after(offsets, number) == after(before, number) }
  prove are_first_marked(marks, offsets, min(at, count))
  if bits != 0 {
    prove at < count

    prove are_first_marked(marks, offsets, at + 1)
  }
}

proof fn listed_word(marks: Marks, offsets: Offsets, listed: Int, word: Int, count: Int) {
  require is_listing(marks, offsets, listed, word, 0, count)
  claim listed == count and none_marked(marks, after(offsets, count), 64 * word + 64)
}

// Pairs.

// The offset that a pair after these would count from.
spec fn pairs_end(pairs: [u8], at: Int, next: Int) -> Int {
  decreases pairs.size - at
  claim result >= next

  if at < 0 or at + pair_size > pairs.size { return next }
  pairs_end(pairs, at + pair_size, next + pairs[at] + 1)
}

// Whether the first `size` bytes of `out` are pairs that are right up to `next`.
spec fn has_pairs(out: Buffer, size: Int, next: Int, page: [u8], marks: Marks) -> Bool {
  header_size <= size <= out.size
    and size % pair_size == 0
    and word_at(out, 0) == pairs_header
    and pairs_end(out[header_size..size], 0, 0) == next
    and next <= page_size
    and every at in 0..page_size {
      is_right(set_by_pairs(out[header_size..size], 0, 0, at), page, marks, at, next)
    }
}

proof fn one_more_pair(before: [u8], pairs: [u8], at: Int, next: Int, offset: Int) {
  require 0 <= at <= before.size, (before.size - at) % pair_size == 0
  require pairs.size == before.size + pair_size, pairs[..before.size] == before
  decreases before.size - at

  spec target = pairs_end(before, at, next) + pairs[before.size]
  claim pairs_end(pairs, at, next) == target + 1
  claim set_by_pairs(pairs, at, next, offset)
    == if offset == target {
      some(pairs[before.size + 1])
    } else {
      set_by_pairs(before, at, next, offset)
    }

  if at < before.size {
    one_more_pair(before, pairs, at + pair_size, next + pairs[at] + 1, offset)
  }
}

proof fn added_pair(before: Buffer, out: Buffer, size: Int, next: Int, page: [u8], marks: Marks) {
  require has_pairs(before, size, next, page, marks)
  require page.size == page_size, size + pair_size <= out.size, out[..size] == before[..size]
  require none_marked(marks, next, next + out[size]), page.get(next + out[size]) == out[size + 1]
  claim has_pairs(out, size + pair_size, next + out[size] + 1, page, marks)

  (earlier, pairs) = (before[header_size..size], out[header_size..size + pair_size])
  one_more_pair(earlier, pairs, 0, 0, 0)
  prove every at in 0..page_size {
    is_right(set_by_pairs(pairs, 0, 0, at), page, marks, at, next + out[size] + 1)
  } by {
    one_more_pair(earlier, pairs, 0, 0, at)
  }
}

// Finding the runs.

spec fn is_in_run(marks: Marks, at: Int) -> Bool {
  is_marked(marks, at) or (is_marked(marks, at - 1) and is_marked(marks, at + 1))
}

spec fn are_edges(edges: Marks, marks: Marks) -> Bool {
  opaque
  every at in 0..page_size {
    is_marked(edges, at) == (is_in_run(marks, at) != is_in_run(marks, at - 1))
  }
}

spec fn word_or_zero(marks: Marks, word: Int) -> u64 {
  if 0 <= word < 64 { marks[word] } else { 0 }
}

spec fn bridged_word(marks: Marks, word: Int) -> u64 {
  if word < 0 { return 0 }
  bridge(word_or_zero(marks, word - 1), word_or_zero(marks, word), word_or_zero(marks, word + 1))
}

proof fn bridged_bit(before: u64, bits: u64, after: u64, k: Int) {
  require 0 <= k < 64

  spec left = if k == 0 { has_bit(before, 63) } else { has_bit(bits, k - 1) }
  spec right = if k == 63 { has_bit(after, 0) } else { has_bit(bits, k + 1) }
  claim has_bit(bridge(before, bits, after), k) == (has_bit(bits, k) or (left and right)) by bits
  claim has_bit(edges_of(before, bits), k) == (has_bit(bits, k) != left) by bits
}

proof fn bit_of_run(marks: Marks, word: Int, k: Int) {
  require -1 <= word < 64, 0 <= k < 64
  claim has_bit(bridged_word(marks, word), k) == is_in_run(marks, 64 * word + k)
}

proof fn edges_by_words(marks: Marks, edges: Marks) {
  require every word in 0..64 {
    edges[word] == edges_of(bridged_word(marks, word - 1), bridged_word(marks, word))
  }

  claim are_edges(edges, marks)

  prove every at in 0..page_size {
    is_marked(edges, at) == (is_in_run(marks, at) != is_in_run(marks, at - 1))
  } by {
    (word, k) = (at / 64, at % 64)
    bridged_bit(bridged_word(marks, word - 1), bridged_word(marks, word), 0, k)
    bit_of_run(marks, word, k)
    if k == 0 { bit_of_run(marks, word - 1, 63) } else { bit_of_run(marks, word, k - 1) }
  }
}

proof fn no_edges(edges: Marks, marks: Marks, from: Int, to: Int) {
  require are_edges(edges, marks), 0 <= from <= to <= page_size, none_marked(edges, from, to)
  decreases to - from
  claim every at in from..to { is_in_run(marks, at) == is_in_run(marks, from - 1) }

  if from < to { no_edges(edges, marks, from, to - 1) }
}

// `passed` of the edges are done, and the last of them ended a run at `done`.
spec fn is_between_runs(marks: Marks, listed: Offsets, count: Int, passed: Int, done: Int) -> Bool {
  if passed > count { return done == page_size }
  from = after(listed, passed)
  done == max(from - 1, 0) and not is_in_run(marks, from - 1)
}

spec fn lists_edges(marks: Marks, edges: Marks, listed: Offsets, count: Int) -> Bool {
  are_edges(edges, marks)
    and are_first_marked(edges, listed, count)
    and none_marked(edges, after(listed, count), page_size)
}

proof fn next_run(
  marks: Marks,
  edges: Marks,
  listed: Offsets,
  count: Int,
  run: Int,
  done: Int,
  end: Int,
) {
  require lists_edges(marks, edges, listed, count), 0 <= run < count
  require is_between_runs(marks, listed, count, run, done)
  require end == if run + 1 < count { Int(listed[run + 1]) } else { page_size }
  claim done <= listed[run] < end <= page_size and none_marked(marks, done, listed[run])
  claim is_between_runs(marks, listed, count, run + 2, end)

  start = Int(listed[run])
  no_edges(edges, marks, after(listed, run), start)
  if run + 1 < count { no_edges(edges, marks, start + 1, end) }
}

proof fn last_run(marks: Marks, edges: Marks, listed: Offsets, count: Int, passed: Int, done: Int) {
  require lists_edges(marks, edges, listed, count), 0 <= count <= passed
  require is_between_runs(marks, listed, count, passed, done)
  claim none_marked(marks, done, page_size)

  if passed == count { no_edges(edges, marks, after(listed, count), page_size) }
}

// Writing the runs.

spec fn are_whole_runs(runs: [u8], at: Int) -> Bool {
  decreases runs.size - at

  if at < 0 or at >= runs.size { return at == runs.size }
  run_at(runs, at).is_in_page() and are_whole_runs(runs, run_at(runs, at).end_at)
}

spec fn Run.is_in_page(self) -> Bool { @start + @end_at - @bytes_at <= page_size }

// Whether the first `size` bytes of `out` are runs that are right up to `done`.
spec fn has_runs(out: Buffer, size: Int, done: Int, page: [u8], marks: Marks) -> Bool {
  0 <= size <= page_size
    and (size == 0 or (size >= header_size and word_at(out, 0) != pairs_header))
    and are_whole_runs(out[..size], 0)
    and every at in 0..page_size {
      is_right(set_by_runs(out[..size], 0, at), page, marks, at, done)
    }
}

proof fn one_more_run(before: [u8], runs: [u8], at: Int, offset: Int) {
  require 0 <= at <= before.size, are_whole_runs(before, at)
  require run_at(runs, before.size).is_in_page()
  require run_at(runs, before.size).end_at == runs.size, runs[..before.size] == before
  decreases before.size - at

  spec last = set_by_runs(runs, before.size, offset)
  claim are_whole_runs(runs, at)
  claim set_by_runs(runs, at, offset)
    == if last is none { set_by_runs(before, at, offset) } else { last }

  if at < before.size {
    next = run_at(before, at).end_at
    one_more_run(before, runs, next, offset)
  }
}

proof fn added_run(
  before: Buffer,
  out: Buffer,
  size: Int,
  done: Int,
  end: Int,
  page: [u8],
  marks: Marks,
) {
  spec run = run_at(out, size)

  require has_runs(before, size, done, page, marks), out[..size] == before[..size]
  require page.size == page_size, run.start < end <= page_size, run.end_at <= page_size
  require none_marked(marks, done, run.start), out[run.bytes_at..run.end_at] == page[run.start..end]

  claim has_runs(out, run.end_at, end, page, marks)

  runs = out[..run.end_at]
  one_more_run(before[..size], runs, 0, 0)
  prove every at in 0..page_size { is_right(set_by_runs(runs, 0, at), page, marks, at, end) } by {
    one_more_run(before[..size], runs, 0, at)
  }
}
