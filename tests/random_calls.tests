// Whatever calls are made, a store agrees with a Map of plain pages.
import random
import twinstore { Store, audit, page_size, room_for_smallest, segment_bytes, stored_as }
import /src/examples { changed, distant_twin, mutated, noise, original, pointers, prose, shadow }
import ./helpers { at, read_back, top }
import ./model {
  Model, any_address, check_write_near, clone_both, expect_same, next_page, remove_from,
}

test "it agrees with a Map of plain pages, and reports the memory that it holds" (seed: u32) {
  var rng = random.new(seed), store = Store.new(seed), model: Model = Map()
  for _ in 0..60 {
    address = at(rng.below(3), rng.below(4))
    if rng.chance(0.25) {
      room = audit(store)
      expect store.remove(address) == (model.swap_remove(address) is not none)
      expect audit(store) <= room
    } else {
      page = next_page(model, edit rng)
      is_known = model.any((_, other) => other == page)
      placement = store.write(address, page)
      if is_known { expect placement.form == :shared }
      model[address] = page
    }

    expect store.has(address) == model.has(address)
    expect_same(store, model)
  }

  for address, _ in model { expect store.remove(address) }
  expect store.memory() == Store.new(0).memory()
}

test "writes among distant twins report their true form, and regroup within the room" (seed: u32) {
  set_time_limit(120s)
  var rng = random.new(seed), store = Store.new(seed), model: Model = Map()

  // The families' centers are distant twins of each other.
  var centers: List<List<u8>> = [[noise(seed), prose(seed), pointers(seed)][rng.below(3)]]
  for _ in 0..3 {
    centers.push(distant_twin(centers[rng.below(centers.size)], edit rng))
  }

  for _ in 0..120 {
    address = at(rng.below(40))
    if rng.chance(0.2) {
      expect store.remove(address) == (model.swap_remove(address) is not none)
    } else {
      center = centers[rng.below(centers.size)]
      page = changed(center, List.filled_by([0, 1, 1, 40][rng.below(4)], _ => rng.below(page_size)))
      most_room = audit(store) + room_for_smallest(store, page)
      placement = store.write(address, page)
      if not model.has(address) { expect audit(store) <= most_room }
      if placement.form != :shared { expect placement == stored_as(store, address) }
      model[address] = page
    }

    expect_same(store, model)
  }

  for address, _ in model { expect store.remove(address) }
  expect store.memory() == Store.new(0).memory()
}

test "rewrites and removals, mixed, empty segments under families of twins" (seed: u32) {
  set_time_limit(120s)
  var rng = random.new(seed), store = Store.new(seed), model: Model = Map()
  var emptied_by_writes = 0, emptied_by_removals = 0

  // The store fills with pages that mostly don't compress, and then most of those are removed. It
  // fills again, and then most are rewritten as twins, which take far less room.
  for step in 0..1600 {
    is_filling = step % 800 < 300
    address = at(rng.below(3), rng.below(80))
    before = segment_bytes(store)
    if rng.chance(if is_filling { 0.05 } else if step < 800 { 0.7 } else { 0.15 }) {
      expect store.remove(address) == (model.swap_remove(address) is not none)
      emptied_by_removals += Int(segment_bytes(store) < before)
    } else {
      parent = model.get(at(rng.below(3), rng.below(80)))
      page = if parent is some(twin) and rng.chance(if is_filling { 0.3 } else { 0.95 }) {
        if rng.chance(0.9) { mutated(twin, edit rng) } else { copy twin }
      } else if is_filling {
        noise(rng.below(1 << 30))
      } else {
        original(edit rng)
      }

      store.write(address, page)
      model[address] = page
      emptied_by_writes += Int(segment_bytes(store) < before)
    }

    expect read_back(store, address) == model.get(address) and store.size() == model.size
    if segment_bytes(store) < before or step % 100 == 99 { expect_same(store, model) }
  }

  expect emptied_by_writes > 0 and emptied_by_removals > 0
}

test "machines that are written, cloned and removed agree with a Map of plain pages" (seed: u32) {
  set_time_limit(120s)
  var rng = random.new(seed), store = Store.new(seed), model: Model = Map()
  for _ in 0..80 {
    (address, other) = (any_address(edit rng), any_address(edit rng))
    match rng.below(20) {
      0..=2 => clone_both(edit store, edit model, address.machine, other.machine)
      3 => expect store.remove_machine(address.machine)
        == remove_from(edit model, address.machine, 0, top).size
      4..=6 => expect store.remove_frames(address.machine, address.frame, other.frame)
        == remove_from(edit model, address.machine, address.frame, other.frame).size
      else => {
        page = next_page(model, edit rng)
        store.write(address, page)
        model[address] = page
      }
    }

    expect_same(store, model)
  }

  for machine in store.machines() { store.remove_machine(machine) }
  expect store.memory() == Store.new(0).memory()
}

test "writes that name any address agree with a Map, and report their true form" (seed: u32) {
  set_time_limit(120s)
  var rng = random.new(seed), store = Store.new(seed), model: Model = Map()
  for _ in 0..80 {
    address = at(rng.below(3), rng.below(3))
    named = if rng.chance(0.3) { address } else { at(rng.below(3), rng.below(3)) }
    if rng.chance(0.1) {
      clone_both(edit store, edit model, named.machine, address.machine)
    } else if rng.chance(0.2) {
      expect store.remove(address) == (model.swap_remove(address) is not none)
    } else {
      page = if model.get(named) is some(likely) and rng.chance(0.7) {
        shadow(
          if rng.chance(0.5) { mutated(likely, edit rng) } else { copy likely },
          rng.bytes(1)[0],
        )
      } else {
        next_page(model, edit rng)
      }

      check_write_near(edit store, address, page, named)
      model[address] = page
    }

    expect_same(store, model)
  }

  for machine in store.machines() { store.remove_machine(machine) }
  expect store.memory() == Store.new(0).memory()
}
