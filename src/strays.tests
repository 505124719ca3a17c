import random
import ./heap

pub fn knows(strays: Strays, id: RecordId) -> Bool { strays.by_id.get(IdKey { id }) is not none }
pub fn known_count(strays: Strays) -> Int { strays.by_id.size }

// Contrasts that have small numbers for names. A zero stands for none.
fn contrasts_of(names: [Int; sample_count]) -> Samples {
  var contrasts = [no_sample; sample_count]
  for number, name in names {
    if name > 0 { contrasts[number].bits = u32.wrap(name * 0x9e37_79b8) | 1 }
  }

  contrasts
}

test "strays gather by any one of their contrasts" {
  var strays = Strays.new(1)
  strays.add(0, contrasts_of([1, 2, 3, 4]))
  strays.add(1, contrasts_of([5, 6, 3, 0]))
  strays.add(2, contrasts_of([7, 7, 0, 0]))
  expect strays.gathered(contrasts_of([1, 2, 3, 4])).sorted() == [0, 1]
  expect strays.gathered(contrasts_of([7, 0, 0, 0])) == [2]
  strays.remove(0)
  expect strays.gathered(contrasts_of([1, 2, 3, 4])) == [1]
}

test "after a try, the next waits for half as many new strays" {
  var strays = Strays.new(1)
  contrasts = contrasts_of([1, 2, 3, 4])
  for id in 0..10 { strays.add(RecordId(id), contrasts) }
  strays.mark_tried(contrasts)
  for id in 10..15 {
    expect strays.due_among(contrasts) == contrasts_of([0, 0, 0, 0])
    strays.add(RecordId(id), contrasts)
  }

  expect strays.due_among(contrasts) == contrasts and strays.gathered(contrasts).size == 15
}

test "a list that isn't due is taken along with one that is, unless it's far longer" {
  var strays = Strays.new(1)
  for id in 0..20 {
    strays.add(RecordId(id), contrasts_of([1, if id < 5 { 2 } else { 0 }, 0, 0]))
  }

  strays.mark_tried(contrasts_of([1, 2, 0, 0]))
  for id in 20..23 { strays.add(RecordId(id), contrasts_of([0, 0, 3, 0])) }
  expect strays.due_among(contrasts_of([1, 2, 3, 0])) == contrasts_of([0, 2, 3, 0])
}

test "a contrast only lists a few strays, however many have it" {
  var strays = Strays.new(1)
  contrasts = contrasts_of([1, 0, 0, 0])
  for id in 0..500 {
    strays.add(RecordId(id), contrasts)
    gathered = strays.gathered(contrasts)
    expect gathered.size <= 64 and gathered.has(RecordId(id))
    if id % 100 == 0 { strays.mark_tried(contrasts) }
  }
}

test "a reference is found by the contrasts that it was handed, and doesn't gather" {
  var strays = Strays.new(1)
  contrasts = contrasts_of([1, 2, 3, 4])
  strays.add(0, contrasts)
  expect strays.reference_with(contrasts[0]) is none
  strays.hand_over(0, 0)
  expect strays.reference_with(contrasts[0]) == 0 and strays.gathered(contrasts).is_empty()
  strays.hand_over(0, 1)
  expect contrasts.all(contrast => strays.reference_with(contrast) == 1)

  // A later one doesn't take a contrast from it.
  later = contrasts_of([1, 5, 0, 0])
  strays.add(2, later)
  strays.hand_over(2, 2)
  expect strays.reference_with(later[0]) == 1 and strays.reference_with(later[1]) == 2
}

test "it reports the memory that it holds, and keeps nothing of what's removed" (seed: u32) {
  var rng = random.new(seed), strays = Strays.new(seed)
  for _ in 0..300 {
    id = RecordId(rng.below(100))
    var contrasts = contrasts_of([rng.below(2), rng.below(5), rng.below(50), rng.below(500)])

    // Some differ only in the bits that hold a role.
    if contrasts[1] != no_sample { contrasts[1].bits ^= 2 * u32(rng.below(4)) }
    match rng.below(8) {
      0 => strays.remove(id)
      1 => strays.mark_tried(contrasts)
      2 => strays.hand_over(id, RecordId(rng.below(100)))
      else => strays.add(id, contrasts)
    }
  }

  expect strays.table_bytes() == heap.bytes_held(strays)
  for id in 0..100 { strays.remove(RecordId(id)) }
  expect strays.table_bytes() == 0
}
