// The memory report is exact, and room that isn't needed is used again or given back.
import random
import twinstore { Store, page_size }
import /src/arena
import /src/examples { mutated, noise, pointers, real_pages }
import ./helpers { at }
import ./model { Model, expect_same }

test "a removed page's room is reported as unused, until another page takes it" {
  var store = Store.new(1)
  for machine in 0..3 { store.write(at(machine), noise(machine)) }
  before = store.memory()
  expect store.remove(at(1))
  expect store.memory().stored == before.stored - page_size
  expect store.memory().unused == before.unused + arena.header_size + arena.largest_block
  store.write(at(1), noise(3))
  expect store.memory() == before
}

test "pages read back while their room is given back around them, and the report stays exact" {
  var rng = random.new(1), store = Store.new(1), model: Model = Map()
  originals = real_pages() + List.filled_by(90, seed => [noise(seed), pointers(seed)][seed % 2])
  for frame, page in originals {
    for machine in 0..3 {
      model[at(machine, frame)] = if machine == 0 { page } else { mutated(page, edit rng) }
    }
  }

  for address, page in model { store.write(address, page) }
  full = store.memory().total()
  var addresses = model.keys()
  rng.shuffle(edit addresses)
  for number, address in addresses[30..] {
    expect store.remove(address)
    _ = model.swap_remove(address)
    if number % 50 == 0 { expect_same(store, model) }
  }

  expect_same(store, model)
  expect store.memory().total() < full / 2
}
