// Splits the stored bytes among the machines that need them.
import ./addresses { Address, Addresses }
import ./records { Records }
import ./table { RecordId }

// What one machine is charged, in stored bytes. A machine needs a stored page if one of its
// addresses has that page, or has a patch on it.
pub data Charge {
  machine: u32,
  pages: Int,  // How many of its addresses have a page.
  own: Int,    // The pages that no other machine needs.
  share: Int,  // Its part of each page that it needs, including its own.
}

// How many machines need a record, and how many of those have been charged for it.
type Tally { machines: u32 = 0, charged: u32 = 0 }

// Has a row for each machine that has a page, in rising order.
pub fn report(by_address: Addresses, records: Records) -> List<Charge> {
  // Each machine's needs are worked out twice, since keeping them all could take more memory than a
  // host that's short of it has.
  machines = by_address.rosters.machines()
  var tallies = List.filled(records.id_limit(), Tally {})
  for machine in machines {
    for id in needed_by(machine, by_address, records) { tallies[id].machines += 1 }
  }

  var rows = List<Charge>()
  for machine in machines {
    pages = by_address.rosters.frames(machine, 0, u64.max_value()).size
    var row = Charge { machine, pages, own: 0, share: 0 }
    for id in needed_by(machine, by_address, records) {
      edit tally = tallies[id]
      size = records.size_of(id)
      if tally.machines == 1 { row.own += size }
      row.share += tally.next_part(size)
      tally.charged += 1
    }

    rows.push(row)
  }

  rows
}

// The next machine's part of a page. The first to be charged each get one of the bytes left over.
fn Tally.next_part(self, size: Int) -> Int { size / @machines + Int(@charged < size % @machines) }

// The records that a machine needs, each of them once.
fn needed_by(machine: u32, by_address: Addresses, records: Records) -> List<RecordId> {
  var ids = List<RecordId>()
  for frame in by_address.rosters.frames(machine, 0, u64.max_value()) {
    handle = by_address.get(Address { machine, frame }) else panic("a listed frame has a page")
    ids.push(handle.id)
    if records.reference(handle.id) is some(reference) { ids.push(reference) }
  }

  ids.sort()
  ids.dedup()
  ids
}
