// A growable list that knows how much memory it holds. A List doesn't say what its spare capacity
// is, so this keeps the spare items in the list, where they can be counted.

const smallest_capacity = 4

// The items from `size` on are copies of `blank`, which mustn't own any memory.
pub type ExactList<T: Owned + Copy> { items: List<T>, pub readonly size: Size, blank: T }
  where size <= items.size

pub fn ExactList.new(take blank: T) -> ExactList<T> { ExactList { items: [], size: 0, blank } }

pub spec fn ExactList.all(self) -> [T] { @items[..@size] }

// The number of items that it holds memory for.
pub fn ExactList.capacity(self) -> Size { @items.size }

pub fn ExactList.at(self, index: Int) -> edit T {
  require 0 <= index < @size

  @items[index]
}

// Starts to load an item. Any index is allowed.
pub inline fn ExactList.prefetch(self, index: Int) { @items.prefetch(index) }

pub fn ExactList.push(edit self, take item: T) {
  claim identical(@all(), (old self).all() + [old item])
  claim @size == old @size + 1 and identical(@at(old @size), old item)
  claim every index in 0..old @size { identical(@at(index), (old self).at(index)) }

  if @size == @items.size { @reallocate(@size + max(@size / 4, smallest_capacity)) }
  @items[@size] = item
  @size += 1
}

// Removes the last item. Memory is given back once three quarters of it is spare, so an empty list
// holds none.
pub fn ExactList.pop(edit self) -> ignorable T {
  require @size > 0
  claim identical(@all(), (old self).all()[..old @size - 1])
  claim @size == old @size - 1 and identical(result, (old self).at(@size))
  claim every index in 0..@size { identical(@at(index), (old self).at(index)) }

  @size -= 1
  item = replace(edit @items[@size], @blank)
  if @size == 0 or (@size <= @items.size / 4 and @items.size > smallest_capacity) {
    @reallocate(@size * 2)
  }

  item
}

fn ExactList.reallocate(edit self, capacity: Int) {
  require capacity >= @size
  claim @items.size >= capacity
  claim every index in 0..@size { identical(@items[index], (old @items)[index]) }

  var items = List.filled(if capacity == 0 { 0 } else { max(capacity, smallest_capacity) }, @blank)
  for index in 0..@size { swap(edit items[index], edit @items[index]) }

  @items = items
}
