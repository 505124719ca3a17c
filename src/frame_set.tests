import random { Rng }
import sim
import ./heap

const top = u64.max_value()

// Most frames are near the ends of a word, and some are near the end of all.
fn any_frame(edit rng: Rng) -> u64 {
  frame = u64(frames_per_word * rng.below(6) + [0, 1, 62, 63, rng.below(64)][rng.below(5)])
  if rng.chance(0.25) { top - frame } else { frame }
}

test "it agrees with a Set, in any range, and counts its memory" (seed: u32) {
  var rng = random.new(seed), frames = FrameSet.new(seed), model = Set<u64>()
  for step in 0..200 {
    if rng.chance(if step < 80 { 0.8 } else { 0.15 }) {
      frame = any_frame(edit rng)
      frames.add(frame)
      model.add(frame)
    } else {
      frame = rng.choice(model.keys() + [any_frame(edit rng)]) else 0
      frames.remove(frame)
      model.swap_remove(frame)
    }

    (first, last, all) = (any_frame(edit rng), any_frame(edit rng), model.keys().sorted())
    expect frames.between(first, last) == all.filter(frame => first <= frame <= last)
    expect frames.between(0, top) == all and frames.is_empty() == model.is_empty()
    expect frames.table_bytes() == heap.bytes_held(frames)
  }

  for frame in model { frames.remove(frame) }
  expect frames.table_bytes() == 0
}

// The words to visit are listed first, so the bytes allocated stand for the work.
test "a short range takes little work in a large set, and so does a vast range in a small one" {
  var large = FrameSet.new(1), small = FrameSet.new(1)
  for number in 0..10_000 { large.add(u64(100 * number)) }
  for frame in [0, 1 << 40, top] { small.add(frame) }
  allocated = sim.bytes_allocated(() => {
    expect large.between(500_000, 500_200) == [500_000, 500_100, 500_200]
    expect small.between(1, top) == [1 << 40, top]
  })

  expect allocated < 1000
}
