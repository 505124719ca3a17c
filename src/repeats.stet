// Finds where a page repeats itself, in passes that have almost no branches to guess wrong.
//
// The page is cut into units, and each has one key, which is looked for at every earlier place. The
// first such place is a little worse than the latest, but it can be found without going through the
// page in order, and a reader seldom has to wait for bytes that it has only just written.
import masks
import ./pages { Canvas, has_margin, page_end, page_size, page_start, stride }

pub const unit_size = 4
pub const unit_count = page_size / unit_size

// A unit's key starts at its second byte, since a heap's pointers and counts vary most in the
// first.
pub const first_key = page_start + 1

// The place in the canvas's margin that stands for zeros. It has a unit before it, like any other.
pub const zeros_source = unit_size

const block_size = 64
const block_count = page_size / block_size
const units_per_block = block_size / unit_size

const slot_bits = 12

// A byte's position on the canvas, or a slot of the table of those.
type Position = u16 where it < page_end

// `found` has a bit for each unit, and then a word of zeros. If a unit's bit is set, its source is
// at least a stride before its key, and starts with the same four bytes.
pub data Repeats { found: [u8; unit_count / 8 + 8], sources: [Position; unit_count] }

pub spec fn Repeats.is_found(self, unit: Int) -> Bool {
  0 <= unit < 8 * @found.size and has_bit(@found[unit / 8], unit % 8)
}

// Whether a repeat may come from the source of each unit that's found, of the first `count`.
pub spec fn Repeats.are_far(self, count: Int) -> Bool {
  every unit in 0..min(count, unit_count) {
    not @is_found(unit)
      or @sources[unit] == zeros_source
      or unit_size <= @sources[unit] <= first_key + unit_size * unit - stride
  }
}

// Whether each of those repeats has a first byte, so that taking it gets the compressor somewhere.
// It compares the rest again.
pub spec fn Repeats.have_begun(self, canvas: Canvas, count: Int) -> Bool {
  every unit in 0..min(count, unit_count) {
    not @is_found(unit) or canvas[@sources[unit]] == canvas[first_key + unit_size * unit]
  }
}

pub simd fn Repeats.find(canvas: Canvas) -> Repeats {
  proved require has_margin(canvas)
  claim never panics
  claim terminates
  claim result.are_far(unit_count) and result.have_begun(canvas, unit_count)
  claim every byte in result.found[unit_count / 8..] { byte == 0 }

  var repeats = Repeats { found: [0; unit_count / 8 + 8], sources: [0; unit_count] }
  var first_seen = [Position(zeros_source); page_end], runs: u64 = 0
  var even = [Position(0); block_size / 2], odd = [Position(0); block_size / 2]
  for block in reverse 0..block_count {
    invariant every position in first_seen { position >= unit_size }
    invariant every k in 0..64 {
      not has_bit(runs, k) or is_run(canvas, page_start + k * block_size)
    }

    start = page_start + block * block_size
    if is_run(canvas, start) {
      runs |= u64(1) << block
      continue
    }

    for pair in 0..block_size / 2 { even[pair] = slot_at(canvas, start + 2 * pair) }
    for pair in 0..block_size / 2 { odd[pair] = slot_at(canvas, start + 2 * pair + 1) }

    // Until the table is complete, a unit's source holds its key's slot.
    for k in 0..units_per_block { repeats.sources[block * units_per_block + k] = odd[2 * k] }
    for pair in reverse 0..block_size / 2 {
      first_seen[odd[pair]] = u16(start + 2 * pair + 1)
      first_seen[even[pair]] = u16(start + 2 * pair)
    }
  }

  first_seen[slot_at(canvas, zeros_source)] = zeros_source
  for block in 0..block_count {
    invariant repeats.are_far(block * units_per_block)
      and repeats.have_begun(canvas, block * units_per_block)

    edit sources = repeats.sources.chunk(block, units_per_block)
    key = first_key + block * block_size
    if ((runs >> block) & 1) == 1 {
      // The first place could be a short run, which would cut this long one into pieces.
      for k in 0..units_per_block {
        sources[k] = if block == 0 { zeros_source } else { u16(key + unit_size * k - stride) }
      }

      repeats.found.store_le16(2 * block, 0x7fff)
      continue
    }

    var words = [u32(0); units_per_block]
    for k in 0..units_per_block {
      invariant every done in 0..k {
        sources[done] >= unit_size and words[done] == canvas.load_le32(sources[done])
      }

      sources[k] = first_seen[sources[k]]
      words[k] = canvas.load_le32(sources[k])
    }

    is_same = masks.bitmask_x16(k => words[k] == canvas.load_le32(key + unit_size * k))
    is_far = masks.bitmask_x16(k => sources[k] + stride <= u16(key) + u16(unit_size * k))
    prove every k in 0..units_per_block {
      not has_bit(is_same, k) or canvas[sources[k]] == canvas[key + unit_size * k]
    }

    repeats.found.store_le16(2 * block, is_same & is_far)
  }

  repeats
}

// Whether a block goes on repeating the stride before it, as a run of one byte or one word does.
inline fn is_run(canvas: Canvas, start: Int) -> Bool {
  masks.bitmask_x64(k => canvas[start + k] == canvas[start + k - stride]) == u64.max_value()
}

// Hashes six bytes, since a shorter repeat saves too little for the time that it takes to expand.
inline fn slot_at(canvas: Canvas, at: Int) -> Position {
  hash = canvas.load_le16(at) *% 0x9e37
    +% canvas.load_le16(at + 2) *% 0x79b1
    +% canvas.load_le16(at + 4) *% 0xc2b3

  hash >> (16 - slot_bits)
}
