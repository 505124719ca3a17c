// Checks the sizes that the memory report takes for its tables' entries, in a whole program.
//
// memory.sh follows a store to the byte, but it builds a library. Only a whole program has its
// records packed, which once made a slot 60 bytes where the report counted 64. Such a program can't
// count its allocations, so this asks the system what a copy of one large table adds to its memory.
// A whole store won't do, since the allocator rounds small blocks up and keeps some that are freed.
import io
import random
import ../src/addresses { Address, Addresses }
import ../src/fingerprints { Fingerprint, no_sample, sample_count }
import ../src/frame_set { FrameSet }
import ../src/index { Index }
import ../src/records { Records }
import ../src/rosters { Roster, roster_bytes }
import ../src/strays { Strays }
import ../src/table { RecordId, Table, record_bytes }

// Each table has at least this many bytes. The allocator cuts smaller ones from huge pages.
const table_bytes = 48 << 20

// The allocator keeps some of what's freed as a table grows. It may make a copy of that, or give it
// back just while one is measured, so the median is taken.
const copy_count = 7

const zeros = [u8(0); 4096]

const status_file = "/proc/self/status"

data WrongSize { table: Text, reported: Int, measured: Int }

fn resident_bytes() -> Int {
  status = io.read(status_file).utf8_lossy()
  line = status.lines().first_where(line => line.starts_with("RssAnon:")) else ""
  1024 * (line.words().get(1)?.to_int() else panic("the status has RssAnon, in kB"))
}

// Returns the copies, since freeing them would disturb the next check.
fn check<T: Owned + Copy>(name: Str, table: T, reported: Int) -> List<T> {
  var copies = List<T>(), sizes = List<Int>()
  for _ in 0..copy_count {
    before = resident_bytes()
    copies.push(copy table)
    sizes.push(resident_bytes() - before)
  }

  // A size that's wrong by one byte would make at least four times this difference.
  measured = sizes.sorted()[copy_count / 2]
  Console.print("{name}: reported as {reported} bytes, and copies took {sizes}")
  if (reported - measured).abs() > reported / 256 {
    fail WrongSize { table: name, reported, measured }
  }

  copies
}

fn main() {
  if not io.exists(status_file) {
    io.save("{Env.get("SKIP_FILE") else "skipped"}", "this system has no {status_file}")
    return
  }

  var one_record = Table.new()
  record = one_record.get(one_record.add(no_sample))
  _records = check("records", List.filled(table_bytes / record_bytes, record), table_bytes)

  var stored = Records.new()
  id = stored.add(proof_only(zeros), zeros, no_sample, :whole([no_sample; sample_count]))
  var by_address = Addresses.new(1)
  while by_address.group_bytes() < table_bytes {
    by_address.put(Address { machine: u32(by_address.size), frame: 0 }, stored.handle(id))
  }

  _addresses = check("addresses", by_address.groups, by_address.group_bytes())

  var frames = FrameSet.new(1), frame: u64 = 0
  while frames.table_bytes() < table_bytes {
    frames.add(frame)
    frame += 64
  }

  _frames = check("frames", frames, frames.table_bytes())
  _rosters = check("rosters", List.filled(table_bytes / roster_bytes, Roster.blank()), table_bytes)

  var by_digest = Index<Fingerprint, RecordId>.new(1, no_sample, 0), rng = random.new(1)
  while by_digest.capacity() * fingerprints.slot_bytes < table_bytes {
    by_digest.put(Fingerprint { bits: u32.wrap(rng.next()) | 1 }, id)
  }

  _fingerprints = check("fingerprints", by_digest, by_digest.capacity() * fingerprints.slot_bytes)

  // Strays that have no contrasts are only in the table that's kept by record.
  var strays = Strays.new(1), count: RecordId = 0
  while strays.table_bytes() < table_bytes {
    strays.add(count, [no_sample; sample_count])
    count += 1
  }

  _strays = check("strays", strays, strays.table_bytes())
}
