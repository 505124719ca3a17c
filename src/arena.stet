// Holds byte strings of up to a page, in slots of about eighty sizes that are cut from slabs.
//
// The slots of each size are kept packed: when one is freed, the last one moves into the gap. So
// whatever the order of removals, each size has at most one slab that isn't full.
import ./exact_list { ExactList }
import ./pages { StoredSize, page_size }

const slab_size = 32 * 1024
const size_step = 16

// The bytes that a SizeClass, a slab's List and an owner each take in a list. The tests compare
// these with the heap.
const size_class_bytes = 96
const list_header_bytes = 24
const owner_bytes = 4

// Where a byte string is. Its size picks the class, and `slot` counts within that class.
pub data Block { slot: u32, size: u16 } where 1 <= size <= page_size

type SizeClass { slabs: ExactList<List<u8>>, owners: ExactList<u32> }

// Each block has an owner, which is a number that tells the caller whose block has moved.
pub type Arena {
  classes: List<SizeClass>,
  pub readonly stored_bytes: Int,  // The sum of the blocks' sizes.
}

data Shape { class: u8, slot_size: u16, slots_per_slab: u16 }

// The shape for each size, in steps. Sizes that would put the same number of slots in a slab share
// a class, since a class for each would save nothing and leave more slabs partly empty.
const shapes: List<Shape> = all_shapes()
const class_count = Int(shapes[shapes.size - 1].class) + 1

fn all_shapes() -> List<Shape> {
  var all = List<Shape>(), class = -1
  for size in size_step..=page_size by size_step {
    slots_per_slab = slab_size / size
    if all.last()?.slots_per_slab != u16(slots_per_slab) { class += 1 }
    all.push(Shape {
      class: u8(class),
      slot_size: u16(slab_size / slots_per_slab / size_step * size_step),
      slots_per_slab: u16(slots_per_slab),
    })
  }

  all
}

fn shape_for(size: StoredSize) -> Shape { shapes[(size - 1) / size_step] }

// Returns the slab that has a slot, and where in that slab the slot starts.
fn Shape.locate(self, slot: u32) -> (Int, Int) {
  (slot / @slots_per_slab, Int(slot % @slots_per_slab) * @slot_size)
}

// The room that a block takes: its slot, and the note of its owner.
pub fn footprint(size: StoredSize) -> Int { Int(shape_for(size).slot_size) + owner_bytes }

pub fn Arena.new() -> Arena {
  empty = SizeClass { slabs: ExactList.new(List<u8>()), owners: ExactList.new(u32(0)) }
  Arena { classes: List.filled(class_count, empty), stored_bytes: 0 }
}

pub fn Arena.bytes(self, block: Block) -> [u8] {
  shape = shape_for(block.size)
  (slab, start) = shape.locate(block.slot)
  @classes[shape.class].slabs.at(slab)[start..start + block.size]
}

pub fn Arena.add(edit self, bytes: [u8], owner: u32) -> Block {
  require 1 <= bytes.size <= page_size

  shape = shape_for(bytes.size)
  edit class = @classes[shape.class]
  slot = u32(class.owners.size)
  (slab, start) = shape.locate(slot)
  if start == 0 { class.slabs.push(List.filled(slab_size, u8(0))) }
  class.slabs.at(slab)[start..start + bytes.size].copy_from(bytes)
  class.owners.push(owner)
  @stored_bytes += bytes.size
  Block { slot, size: u16(bytes.size) }
}

// Frees a block. If another block has moved into its slot, this returns that block's owner, whose
// Block the caller has to update.
pub fn Arena.remove(edit self, block: Block) -> u32? {
  @stored_bytes -= block.size
  shape = shape_for(block.size)
  edit class = @classes[shape.class]
  last_owner = class.owners.pop()
  last_slot = u32(class.owners.size)
  if block.slot != last_slot {
    class.copy_slot(shape, last_slot, block.slot)
    class.owners.at(block.slot) = last_owner
  }

  if last_slot % shape.slots_per_slab == 0 { class.slabs.pop() }
  if block.slot != last_slot { last_owner } else { none }
}

fn SizeClass.copy_slot(edit self, shape: Shape, from_slot: u32, to_slot: u32) {
  size = Int(shape.slot_size)
  (from_slab, from) = shape.locate(from_slot)
  (to_slab, to) = shape.locate(to_slot)
  if from_slab == to_slab {
    @slabs.at(to_slab).copy_items(from, to, size)
  } else {
    // The source is lifted out for a moment, so that both slabs can be used without a copy.
    source = @slabs.at(from_slab).take()
    @slabs.at(to_slab)[to..to + size].copy_from(source[from..from + size])
    @slabs.at(from_slab) = source
  }
}

pub fn Arena.slab_bytes(self) -> Int { @classes.sum(class => class.slabs.size * slab_size) }

// The memory that it holds apart from its slabs.
pub fn Arena.table_bytes(self) -> Int {
  @classes.sum(class => {
    size_class_bytes
      + class.slabs.capacity() * list_header_bytes
      + class.owners.capacity() * owner_bytes
  })
}
