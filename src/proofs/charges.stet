// Shows that each record's parts add up to its size.
part of charges

spec fn are_tallied(
  tallies: [Tally],
  machines: [u32],
  charged: [u32],
  ids: Ids,
  entries: Entries,
) -> Bool {
  every id, _ in entries {
    id < tallies.size
      and tallies[id].machines == needers(machines, id, ids, entries)
      and tallies[id].charged == needers(charged, id, ids, entries)
  }
}

proof fn one_more_needer(machines: [u32], machine: u32, ids: Ids, entries: Entries) {
  claim every id: RecordId {
    needers(machines + [machine], id, ids, entries)
      == needers(machines, id, ids, entries) + Int(needs(machine, id, ids, entries))
  }
}

spec fn own_term(machines: [u32], id: RecordId, ids: Ids, entries: Entries) -> Int {
  if needers(machines, id, ids, entries) == 1 { entries.get(id)?.size else 0 } else { 0 }
}

spec fn share_term(machines: [u32], lower: [u32], id: RecordId, ids: Ids, entries: Entries) -> Int {
  part_of(
    entries.get(id)?.size else 0,
    needers(machines, id, ids, entries),
    needers(lower, id, ids, entries),
  )
}

// A sum over some of the records is a sum over all, in which the others count for nothing.
proof fn sum_of_some(listed: [RecordId], entries: Entries, term: fn(RecordId) -> Int) {
  require are_distinct(listed), every id in listed { entries.has(id) }
  claim listed.sum(term)
    == entries.entry_list().sum(entry => if listed.has(entry.key) { term(entry.key) } else { 0 })

  if listed.last() is some(last) {
    rest = listed[..listed.size - 1]
    sum_of_some(rest, entries, term)
    prove not rest.has(last) and every id: RecordId { id == last or listed.has(id) == rest.has(id) }
  }
}

proof fn row_sums(
  machines: [u32],
  lower: [u32],
  machine: u32,
  needed: [RecordId],
  ids: Ids,
  entries: Entries,
) {
  require are_distinct(needed), every id in needed { entries.has(id) }
  require every id: RecordId { needed.has(id) == needs(machine, id, ids, entries) }
  claim needed.sum(id => own_term(machines, id, ids, entries))
      == own_of(machines, machine, ids, entries) by {
    sum_of_some(needed, entries, id => own_term(machines, id, ids, entries))
  }

  claim needed.sum(id => share_term(machines, lower, id, ids, entries))
      == share_of(machines, lower, machine, ids, entries) by {
    sum_of_some(needed, entries, id => share_term(machines, lower, id, ids, entries))
  }
}

// What a page costs the first `lower` of the `count` machines that need it. That starts at 0, grows
// by `part_of` for each machine, and ends at its size.
spec fn parts_of(size: Int, count: Int, lower: Int) -> Int {
  opaque
  if count > 0 { lower * (size / count) + min(lower, size % count) } else { 0 }
}

// What all of the pages cost the `lower` machines.
spec fn charged_to(machines: [u32], lower: [u32], ids: Ids, entries: Entries) -> Int {
  opaque
  entries.entry_list().sum(
    entry => parts_of(
      entry.value.size,
      needers(machines, entry.key, ids, entries),
      needers(lower, entry.key, ids, entries),
    )
  )
}

proof fn none_charged(machines: [u32], ids: Ids, entries: Entries) {
  claim charged_to(machines, [], ids, entries) == 0
}

proof fn one_more_charged(machines: [u32], done: Int, ids: Ids, entries: Entries) {
  require 0 <= done < machines.size

  spec lower = machines[..done]
  spec machine = machines[done]
  claim machines[..done + 1] == lower + [machine]
  claim charged_to(machines, lower + [machine], ids, entries)
    == charged_to(machines, lower, ids, entries) + share_of(machines, lower, machine, ids, entries)

  one_more_needer(lower, machine, ids, entries)
}

proof fn all_charged(machines: [u32], ids: Ids, entries: Entries) {
  require every id, _ in entries {
    any machine in machines { needs(machine, id, ids, entries) }
  }

  claim charged_to(machines, machines, ids, entries)
    == entries.entry_list().sum(entry => entry.value.size)
}
