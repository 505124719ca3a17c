import random
import ./heap

test "it agrees with a Set as machines come and go, and counts its memory" (seed: u32) {
  var rng = random.new(seed), rosters = Rosters.new(seed), model = Set<(u32, u64)>()
  machines = List.filled_by(20, machine => u32(machine)) + [u32.max_value()]
  frames = List.filled_by(12, number => u64(50 * number)) + [u64.max_value()]
  for step in 0..200 {
    // One machine has many frames, and the rest have a few each.
    machine = machines[if rng.chance(0.3) { 1 } else { rng.below(machines.size) }]
    frame = frames[rng.below(frames.size)]
    if rng.chance(if step < 80 { 0.8 } else { 0.2 }) {
      rosters.add(machine, frame)
      model.add((machine, frame))
    } else {
      gone = try rng.choice(model.keys() + [(machine, frame)])
      rosters.remove(gone.0, gone.1)
      model.swap_remove(gone)
    }

    expect rosters.machines() == machines.filter(listed => model.any(pair => pair.0 == listed))
    expect rosters.frames(machine, 0, frame)
      == frames.filter(listed => listed <= frame and model.has((machine, listed)))
    expect rosters.table_bytes() == heap.bytes_held(rosters)
  }

  for (machine, frame) in model { rosters.remove(machine, frame) }
  expect rosters.table_bytes() == 0
}
