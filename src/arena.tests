import random
import ./heap
import ./holes { most_granules }

test "every size gets a cell that holds it and wastes little" {
  for size in 1..=largest_block {
    expect header_size + size <= footprint(size) < header_size + size + granule
    expect footprint(size) % granule == 0 and footprint(size) <= most_granules * granule
  }
}

// An arena, and what each owner has put in it.
type Tracked { arena: Arena = Arena.new(), live: Map<u32, (Block, List<u8>)> = Map() }

fn Tracked.add(edit self, owner: Int, take bytes: List<u8>) {
  block = @arena.add(u32(owner), bytes[..bytes.size / 2], bytes[bytes.size / 2..])
  @live[u32(owner)] = (block, bytes)
}

fn Tracked.remove(edit self, owner: Int) {
  (block, bytes) = @live.swap_remove(u32(owner)) else panic("the owner has a block")
  expect @arena.bytes(block) == bytes
  @arena.remove(u32(owner), block)
  while @arena.has_too_many_holes() {
    for relocation in @arena.empty_a_segment() {
      (@live.get(relocation.owner) else panic("only live blocks move")).0 = relocation.block
    }
  }

  expect @arena.holes.total_bytes <= @arena.cell_bytes / bytes_per_hole_byte + smallest_segment
}

fn Tracked.check(self) {
  expect @live.all((_, entry) => @arena.bytes(entry.0) == entry.1)
  expect @arena.segment_bytes() + @arena.table_bytes() == heap.bytes_held(@arena)
}

test "blocks keep their bytes as others come and go, and memory is counted" (seed: u32) {
  var rng = random.new(seed), tracked = Tracked {}

  // With few sizes, and most of them large, there are soon several segments with holes to fill.
  sizes = [rng.between(1, page_size), 3000, page_size - 1, page_size, largest_block]
  for step in 0..150 {
    if tracked.live.is_empty() or rng.chance(if step < 75 { 0.8 } else { 0.2 }) {
      tracked.add(step, rng.bytes(sizes[rng.below(sizes.size)]))
    } else {
      tracked.remove(try rng.choice(tracked.live.keys()))
    }

    expect tracked.arena.block_bytes
      == tracked.live.map((_, entry) => header_size + entry.1.size).sum()
    if step % 25 == 0 { tracked.check() }
  }

  tracked.check()
}

test "new blocks fill a hole, whole or in parts" {
  var tracked = Tracked {}
  for owner in 0..3 { tracked.add(owner, List.filled(100, u8(owner))) }
  freed = (try tracked.live.get(1)).0
  tracked.remove(1)
  for owner, size in each([100].list(), [40, 58].list()) {
    tracked.add(3 + owner, List.filled(size, u8(9)))
  }

  expect (try tracked.live.get(3)).0.cell == freed.cell and tracked.arena.holes.total_bytes == 0
  tracked.check()
}

test "removing scattered blocks frees whole segments, and an emptied arena is as small as a new one" {
  // In the second case no block that's left fits in a hole.
  hole_size = each(page_size, page_size - granule)
  var tracked = Tracked {}
  for owner in 0..160 {
    tracked.add(owner, List.filled([hole_size, page_size][owner % 2], u8(owner)))
  }

  full = tracked.arena.segment_bytes()

  for owner in 0..160 by 2 { tracked.remove(owner) }
  tracked.check()
  expect tracked.arena.segment_bytes() <= full * 3 / 4

  for owner in 1..160 by 2 { tracked.remove(owner) }
  expect tracked.arena.segment_bytes() == 0 and heap.bytes_held(tracked.arena) == 0
}
