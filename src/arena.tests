import random
import ./heap

test "every size gets a slot that holds it and wastes little, and the slots fit in a slab" {
  for size in 1..=page_size {
    shape = shape_for(size)
    expect size <= shape.slot_size < size + size_step + size / 8
    expect Int(shape.slot_size) * shape.slots_per_slab <= slab_size
    expect shapes.all(other => other.class != shape.class or other == shape)
  }
}

test "blocks keep their bytes as others come and go, and memory is counted" (seed: u32) {
  var rng = random.new(seed), arena = Arena.new(), live = Map<u32, (Block, List<u8>)>()

  // With few sizes, and most of them large, a class soon has several slabs.
  sizes = [rng.between(1, page_size), 3000, page_size - 1, page_size]
  for step in 0..150 {
    if live.is_empty() or rng.chance(if step < 75 { 0.8 } else { 0.2 }) {
      bytes = rng.bytes(sizes[rng.below(sizes.size)])
      live[u32(step)] = (arena.add(bytes, u32(step)), bytes)
    } else {
      (block, bytes) = try live.swap_remove(try rng.choice(live.keys()))
      expect arena.bytes(block) == bytes
      if arena.remove(block) is some(moved) { (try live.get(moved)).0.slot = block.slot }
    }

    expect arena.stored_bytes == live.map((_, entry) => entry.1.size).sum()
    if step % 25 == 0 {
      expect arena.slab_bytes() + arena.table_bytes() == heap.bytes_held(arena)
    }
  }

  expect live.all((_, entry) => arena.bytes(entry.0) == entry.1)
}

test "removing scattered blocks frees whole slabs, and an emptied arena is as small as a new one" {
  var arena = Arena.new()
  for owner in 0..80 { _ = arena.add([u8(owner); page_size], u32(owner)) }
  expect arena.slab_bytes() == 10 * slab_size

  for slot in 0..40 { _ = arena.remove(Block { slot: u32(slot), size: page_size }) }
  expect arena.slab_bytes() == 5 * slab_size

  for _ in 0..40 { _ = arena.remove(Block { slot: 0, size: page_size }) }
  expect arena.slab_bytes() == 0 and heap.bytes_held(arena) == heap.bytes_held(Arena.new())
}
