import sim

type Step = push(u32) | pop

test "it behaves like a List, and at least a quarter of it is in use" (steps: List<Step>) {
  var list = ExactList<u32>.new(0), model = List<u32>()
  for step in steps {
    match step {
      :push(item) => {
        list.push(item)
        model.push(item)
      }
      :pop => if model.pop() is some(item) { expect list.pop() == item }
    }

    expect List.filled_by(list.size, index => list.at(index)) == model
    expect list.capacity() <= 4 * list.size
  }
}

test "its capacity is what it asks the heap for, as it grows and as it shrinks" {
  var list = ExactList<u32>.new(0)
  for step in 0..2000 {
    before = list.capacity()
    allocated = sim.bytes_allocated(() => if step < 1000 { list.push(7) } else { list.pop() })
    expect allocated == if list.capacity() == before { 0 } else { 4 * list.capacity() }
  }

  expect list.capacity() == 0
}
