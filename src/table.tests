import random

test "each reference lists its dependents, as records come and go" (seed: u32) {
  var rng = random.new(seed), records = Table.new(), references = Map<RecordId, RecordId?>()
  for _ in 0..100 {
    id = rng.choice(references.keys())
    if id is some(chosen) and records.dependent_count(chosen) == 0 and rng.chance(0.7) {
      records.detach(chosen)
      references[chosen] = none
      reference = try rng.choice(references.keys())
      if reference != chosen and references[reference] is none {
        records.attach(chosen, reference)
        references[chosen] = reference
      } else {
        records.remove(chosen)
        _ = references.swap_remove(chosen)
      }
    } else {
      added = records.add(Fingerprint { bits: 1 })
      expect not references.has(added)
      references[added] = none
    }

    for whole, reference in references {
      if reference is not none { continue }
      expected = references.keys().filter(other => references[other] == whole).sorted()
      expect records.dependents(whole).sorted() == expected
      expect records.dependent_count(whole) == expected.size
    }
  }
}
