// Splits the stored bytes among the machines that need them.
part proofs/charges

import ./addresses { Address, Addresses }
import ./records { Entries, Records }
import ./table { RecordId, are_distinct }

// What one machine is charged, in stored bytes. A machine needs a stored page if one of its
// addresses has that page, or has a patch on it.
pub data Charge {
  machine: u32,
  pages: Int,  // How many of its addresses have a page.
  own: Int,    // The pages that no other machine needs.
  share: Int,  // Its part of each page that it needs, including its own.
}

type Ids = SpecMap<Address, RecordId>

pub spec fn needs(machine: u32, id: RecordId, ids: Ids, entries: Entries) -> Bool {
  opaque
  any address, had in ids {
    address.machine == machine and (had == id or entries.get(had)?.basis == :patched(id))
  }
}

// How many of these machines need a record.
spec fn needers(machines: [u32], id: RecordId, ids: Ids, entries: Entries) -> Int {
  machines.count(machine => needs(machine, id, ids, entries))
}

// What a page costs one of `count` machines that need it, if `lower` of those have lower numbers.
spec fn part_of(size: Int, count: Int, lower: Int) -> Int {
  opaque
  if count > 0 { size / count + Int(lower < size % count) } else { 0 }
}

spec fn own_of(machines: [u32], machine: u32, ids: Ids, entries: Entries) -> Int {
  opaque
  entries.entry_list().sum(entry => {
    if not needs(machine, entry.key, ids, entries) { return 0 }
    if needers(machines, entry.key, ids, entries) == 1 { entry.value.size } else { 0 }
  })
}

spec fn share_of(machines: [u32], lower: [u32], machine: u32, ids: Ids, entries: Entries) -> Int {
  opaque
  entries.entry_list().sum(entry => {
    if not needs(machine, entry.key, ids, entries) { return 0 }
    part_of(
      entry.value.size,
      needers(machines, entry.key, ids, entries),
      needers(lower, entry.key, ids, entries),
    )
  })
}

// Whether each row has the right `own` and `share`, if these are the machines in rising order.
pub spec fn are_fair(rows: [Charge], machines: [u32], ids: Ids, entries: Entries) -> Bool {
  rows.size <= machines.size and every at, row in rows {
    row.machine == machines[at]
      and row.own == own_of(machines, row.machine, ids, entries)
      and row.share == share_of(machines, machines[..at], row.machine, ids, entries)
  }
}

// How many machines need a record, and how many of those have been charged for it.
type Tally { machines: u32 = 0, charged: u32 = 0 }

// Has a row for each machine that has a page, in rising order.
pub fn report(by_address: Addresses, records: Records) -> List<Charge> {
  spec ids = by_address.ids
  spec entries = records.entries
  proved require every id: RecordId {
    entries.has(id) == any machine: u32 { needs(machine, id, ids, entries) }
  }

  proved require every _, had in ids { entries.has(had) }
  claim result.size == by_address.rosters.machines().size
  claim are_fair(result, by_address.rosters.machines(), ids, entries)
  claim every row in result {
    row.pages == by_address.rosters.frames(row.machine, 0, u64.max_value()).size
  }

  claim result.sum(row => row.share) == records.stored_bytes

  // Each machine's needs are worked out twice, since keeping them all could take more memory than a
  // host that's short of it has.
  machines = by_address.rosters.machines()
  var tallies = count_needs(machines, by_address, records), rows = List<Charge>()
  proof none_charged(machines, ids, entries)
  for done, machine in machines {
    invariant are_tallied(tallies, machines, machines[..done], ids, entries)
    invariant rows.size == done and are_fair(rows, machines, ids, entries)
    invariant every row in rows {
      row.pages == by_address.rosters.frames(row.machine, 0, u64.max_value()).size
    }

    invariant rows.sum(row => row.share) == charged_to(machines, machines[..done], ids, entries)

    proof one_more_charged(machines, done, ids, entries)
    rows.push(
      charge(
        machine,
        by_address,
        records,
        edit tallies,
        proof_only(machines),
        proof_only(machines[..done]),
      )
    )
  }

  prove every id, _ in entries {
    any machine in machines { needs(machine, id, ids, entries) }
  }

  proof all_charged(machines, ids, entries)
  rows
}

// Has a tally for each record, by its number.
fn count_needs(machines: [u32], by_address: Addresses, records: Records) -> List<Tally> {
  spec ids = by_address.ids
  spec entries = records.entries
  proved require every _, had in ids { entries.has(had) }
  claim are_tallied(result, machines, [], ids, entries)

  var tallies = List.filled(records.id_limit(), Tally {})
  for machine in machines {
    needed = needed_by(machine, by_address, records)
    spec before = tallies
    for counted, id in needed {
      invariant tallies.size == before.size and every other: RecordId {
        if other < before.size {
          tallies[other].machines == before[other].machines + Int(needed[..counted].has(other))
            and tallies[other].charged == before[other].charged
        }
      }

      tallies[id].machines += 1
    }
  }

  tallies
}

// Charges a machine, once the `lower` ones among all the `machines` have been charged.
fn charge(
  machine: u32,
  by_address: Addresses,
  records: Records,
  edit tallies: List<Tally>,
  machines: ProofOnly<List<u32>>,
  lower: ProofOnly<List<u32>>,
) -> Charge {
  spec ids = by_address.ids
  spec entries = records.entries
  proved require every id: RecordId { entries.has(id) or not needs(machine, id, ids, entries) }
  proved require every _, had in ids { entries.has(had) }
  proved require are_tallied(tallies, machines, lower, ids, entries)
  claim are_tallied(tallies, machines, lower + [machine], ids, entries)
  claim result.machine == machine
    and result.pages == by_address.rosters.frames(machine, 0, u64.max_value()).size
  claim result.own == own_of(machines, machine, ids, entries)
  claim result.share == share_of(machines, lower, machine, ids, entries)

  var own = 0, share = 0
  needed = needed_by(machine, by_address, records)
  for done, id in needed {
    invariant tallies.size == (old tallies).size and every other: RecordId {
      if other < tallies.size {
        tallies[other].machines == (old tallies)[other].machines
          and tallies[other].charged
            == (old tallies)[other].charged + Int(needed[..done].has(other))
      }
    }

    invariant own == needed[..done].sum(other => own_term(machines, other, ids, entries))
    invariant share == needed[..done].sum(other => share_term(machines, lower, other, ids, entries))

    edit tally = tallies[id]
    size = records.size_of(id)
    if tally.machines == 1 { own += size }
    share += tally.next_part(size)
    tally.charged += 1
  }

  proof row_sums(machines, lower, machine, needed, ids, entries)
  Charge { machine, pages: by_address.rosters.frames(machine, 0, u64.max_value()).size, own, share }
}

// The next machine's part of a page. The first to be charged each get one of the bytes left over.
fn Tally.next_part(self, size: Int) -> Int {
  claim result == part_of(size, @machines, @charged)

  size / @machines + Int(@charged < size % @machines)
}

// The records that a machine needs, each of them once.
fn needed_by(machine: u32, by_address: Addresses, records: Records) -> List<RecordId> {
  spec ids = by_address.ids
  spec entries = records.entries
  proved require every _, had in ids { entries.has(had) }
  claim are_distinct(result)
  claim every id: RecordId { result.has(id) == needs(machine, id, ids, entries) }

  var needed = List<RecordId>()
  frames = by_address.rosters.frames(machine, 0, u64.max_value())
  for done, frame in frames {
    invariant every id: RecordId {
      needed.has(id) == any at in 0..done {
        ids.get(Address { machine, frame: frames[at] }) is some(had)
          and (had == id or entries.get(had)?.basis == :patched(id))
      }
    }

    handle = by_address.get(Address { machine, frame }) else panic("a listed frame has a page")
    needed.push(handle.id)
    if records.reference(handle.id) is some(reference) { needed.push(reference) }
  }

  prove every address, _ in ids { address.machine != machine or frames.has(address.frame) }
  prove every id: RecordId { needed.has(id) == needs(machine, id, ids, entries) }
  needed.sort()
  needed.dedup()
  needed
}
