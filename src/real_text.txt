// A memory compressor for the pages of virtual machines.
//
// Each page is shared with an identical one, patched on a near twin, compressed or kept plain,
// whichever is smallest. It reads back as last written, whatever happens to its twins.

pub module

part src/proofs/twinstore

import ./src/addresses { Addresses }
import ./src/charges
import ./src/forms
import ./src/frame_set { are_rising }
import ./src/lz
import ./src/pages { empty_canvas, page_on }
import ./src/patch
import ./src/pool { Outcome, Pool }
import ./src/records { Entry }
import ./src/table { RecordId }

pub const page_size = pages.page_size

// Records are numbered in 32 bits, and each page can keep one hidden reference alive besides its
// own record. This many pages are 8 TiB.
pub const max_pages = (1 << 31) - 1

pub type Address = addresses.Address

pub type Form = shared | patched | compressed | plain

// The form that a page took, and its size in that form. A shared page takes no bytes.
pub data Placement { form: Form, size: Int }

// How many pages are stored in each form. The first four add up to the store's size.
pub data Counts {
  shared: Int = 0,  // Of several addresses with the same page, all but one.
  patched: Int = 0,
  compressed: Int = 0,
  plain: Int = 0,
  hidden: Int = 0,  // References that no address has any more.
}

// The heap memory that a store holds, in bytes.
pub data Memory {
  stored: Int,  // The pages, in the forms that they took.
  unused: Int,  // Room beside the pages that none of them is using.
  tables: Int,  // Everything else.
}

pub fn Memory.total(self) -> Int { @stored + @unused + @tables }

// A machine's row in the report: its `machine`, its number of `pages`, the stored bytes that are
// its `own`, and its `share` of all that are stored.
pub type Charge = charges.Charge

// Why a write was refused. A refused write changes nothing.
pub type WriteError = wrong_size(Int) | full

pub WriteError is Shown {
  fn text(self) -> Text {
    match self {
      :wrong_size(size) => "a page has {page_size} bytes, and not {size}"
      :full => "the store already has {max_pages} pages"
    }
  }
}

// Why a clone was refused. A refused clone changes nothing.
pub type CloneError = empty_source | full

pub CloneError is Shown {
  fn text(self) -> Text {
    match self {
      :empty_source => "the machine to be cloned has no pages"
      :full => "the clone would leave the store with more than {max_pages} pages"
    }
  }
}

pub type Store { by_address: Addresses, pool: Pool }
  // A record's users are the addresses that have it.
  claim every id: RecordId { @pool.users(id) == @by_address.users_of(id) }
  // Nothing is kept that no page needs.
  claim @pool.are_needed(none)
  claim @by_address.size <= max_pages

// The page that an address has, for claims.
pub spec fn Store.page_at(self, address: Address) -> List<u8>? { @entry_at(address)?.page }

// How an address's page is stored, for claims. That's never `shared`.
pub spec fn Store.placement_at(self, address: Address) -> Placement? {
  entry = try @entry_at(address)
  form: Form = if entry.basis is :patched(_) {
    :patched
  } else if entry.size == page_size {
    :plain
  } else {
    :compressed
  }

  Placement { form, size: entry.size }
}

// A compressed page's size depends on its bytes alone, whatever either store has been through.
pub proof fn compresses_alike(first: Store, here: Address, second: Store, there: Address) {
  require first.page_at(here) == second.page_at(there)
  require first.placement_at(here)?.form == :compressed
  require second.placement_at(there)?.form == :compressed
  claim first.placement_at(here) == second.placement_at(there)

  records.have_own_sizes(first.pool.records)
  records.have_own_sizes(second.pool.records)
}

// The room that the pages' cells and records take, for claims.
pub spec fn Store.room(self) -> Int { @pool.records.room() }

// The sum of the pages' stored sizes, for claims.
pub spec fn Store.stored(self) -> Int { @pool.records.stored_bytes }

spec fn Store.entry_at(self, address: Address) -> Entry? {
  @pool.records.entries.get(try @by_address.ids.get(address))
}

// Makes an empty store. Any seed suits ordinary pages. But a guest who knows it can make up pages
// or addresses whose hashes collide, which would slow the store down, so it's best chosen at
// random.
pub fn Store.new(seed: u64) -> Store {
  claim every address: Address { result.page_at(address) is none }

  Store { by_address: Addresses.new(seed), pool: Pool.new(seed) }
}

// The number of addresses that have a page.
pub fn Store.size(self) -> Size { @by_address.size }

pub fn Store.has(self, address: Address) -> Bool {
  claim result == (@page_at(address) is not none)
  claim never panics
  claim terminates

  proof addresses.are_users(@by_address, address)
  @by_address.get(address) is not none
}

// Copies a page to `out`. If the address has no page, it returns false and leaves `out` alone.
pub fn Store.read(self, address: Address, edit out: [u8]) -> Bool {
  require out.size == page_size
  claim records.Records.read_whole.calls.size <= 1 and lz.expand.calls.size <= 1
  claim patch.apply.calls.size <= 1
  claim never allocates
  claim never panics
  claim terminates
  claim result == @has(address)
  claim if @page_at(address) is some(page) {
    result and out == page
  } else {
    not result and out == old out
  }

  @by_address.prefetch(address)
  var canvas = empty_canvas()
  handle = @by_address.get(address) else return false
  @pool.records.prefetch(handle)
  @pool.records.read(handle.id, edit canvas)
  out.copy_from(page_on(canvas))
  true
}

// Stores a page, in place of any that the address had, and returns the form that it took.
pub fn Store.write(edit self, address: Address, page: [u8]) -> ignorable Placement
    fails WriteError {
  claim fails
    == (page.size != page_size or (not (old self).has(address) and (old self).size() == max_pages))
  claim if fails { identical(self, old self) }
  claim if succeeds {
    every other: Address {
      @page_at(other) == if other == address { some(page) } else { (old self).page_at(other) }
    }
  }

  // What it returns is how the page was stored, and is the choice that the pool made.
  claim if succeeds and result.form != :shared { @placement_at(address) == result }
  claim if succeeds {
    pool.Pool.put.calls.size == 1 and every pool.Pool.put returned outcome {
      outcome.choice?.size == if result.form == :shared { none } else { some(result.size) }
    }
  }

  @put(address, page, none)
}

// Writes a page as `write` does, and also tries the page that `twin` has as its twin, if it's near.
// That means that `page` differs from it in at most 32 bytes, or in at most half as many as `page`
// has that aren't zero. A patch's reference stands in for it, as does an heir that this write
// promotes in place of either. The name is only advice, so any address will do.
pub fn Store.write_near(
  edit self,
  address: Address,
  page: [u8],
  twin: Address,
) -> ignorable Placement fails WriteError {
  claim fails
    == (page.size != page_size or (not (old self).has(address) and (old self).size() == max_pages))
  claim if fails { identical(self, old self) }
  claim if succeeds {
    every other: Address {
      @page_at(other) == if other == address { some(page) } else { (old self).page_at(other) }
    }
  }

  // What it returns is how the page was stored, and is the choice that the pool made.
  claim if succeeds and result.form != :shared { @placement_at(address) == result }
  claim if succeeds {
    pool.Pool.put.calls.size == 1 and every pool.Pool.put returned outcome {
      outcome.choice?.size == if result.form == :shared { none } else { some(result.size) }
    }
  }

  // The pool is told which record the named address has.
  claim every pool.Pool.put(named: named) returned _ {
    named == (old self).by_address.ids.get(twin)
  }

  @put(address, page, twin)
}

inline fn Store.put(edit self, address: Address, page: [u8], twin: Address?) -> Placement
    fails WriteError {
  if page.size != page_size { fail :wrong_size(page.size) }

  // Nearly every lookup misses the cache, so each is started well before its answer is needed.
  @by_address.prefetch(address)
  if twin is some(other) { @by_address.prefetch(other) }
  keys = @pool.keys_of(page)
  previous = @by_address.get(address)
  if previous is none and @size() == max_pages { fail :full }
  if previous is some(handle) { @pool.records.prefetch(handle) }
  named = if twin is some(other) { @by_address.get(other) } else { none }
  if named is some(handle) { @pool.records.prefetch(handle) }

  proof addresses.are_users(@by_address, address)
  Outcome { id, choice } = @pool.put(page, keys, previous?.id, named?.id)
  @by_address.put(address, @pool.records.handle(id))
  chosen = choice else return Placement { form: :shared, size: 0 }
  Placement { form: form_of(chosen.encoding), size: chosen.size }
}

// Removes a page, and returns whether there was one.
pub fn Store.remove(edit self, address: Address) -> Bool {
  claim result == ((old self).page_at(address) is not none)
  claim every other: Address {
    @page_at(other) == if other == address { none } else { (old self).page_at(other) }
  }

  claim @size() == (old self).size() - Int(result) and @room() <= (old self).room()

  proof addresses.are_users(@by_address, address)
  handle = @by_address.remove(address) else return false
  @pool.prefetch_for_discard(handle.id)
  @pool.release(handle.id)
  true
}

// The machines that have a page, in rising order.
pub fn Store.machines(self) -> List<u32> {
  claim are_rising(result)
  claim every machine: u32 {
    result.has(machine) == any frame: u64 { @page_at(Address { machine, frame }) is not none }
  }

  proof have_pages(self)
  @by_address.rosters.machines()
}

// A machine's frames that have a page, in rising order.
pub fn Store.frames(self, machine: u32) -> List<u64> {
  claim are_rising(result)
  claim every frame: u64 {
    result.has(frame) == (@page_at(Address { machine, frame }) is not none)
  }

  proof have_pages(self)
  @by_address.rosters.frames(machine, 0, u64.max_value())
}

// Removes a machine's pages from frame `first` to `last`, both included, and returns how many went.
pub fn Store.remove_frames(edit self, machine: u32, first: u64, last: u64) -> ignorable Size {
  claim every other: Address {
    spec is_named = other.machine == machine and first <= other.frame <= last
    @page_at(other) == if is_named { none } else { (old self).page_at(other) }
  }

  claim result == (old self).size() - @size() and @room() <= (old self).room()
  claim result == (old self).by_address.rosters.frames(machine, first, last).size
  claim if result == 0 { identical(self, old self) }

  proof have_pages(self)
  frames = @by_address.rosters.frames(machine, first, last)
  for done, frame in frames {
    invariant @size() == (old self).size() - done and @room() <= (old self).room()
    invariant every other: Address {
      spec is_gone = other.machine == machine and frames[..done].has(other.frame)
      @page_at(other) == if is_gone { none } else { (old self).page_at(other) }
    }

    _ = @remove(Address { machine, frame })
  }

  frames.size
}

// Removes all of a machine's pages, and returns how many went.
pub fn Store.remove_machine(edit self, machine: u32) -> ignorable Size {
  claim every other: Address {
    @page_at(other) == if other.machine == machine { none } else { (old self).page_at(other) }
  }

  claim result == (old self).size() - @size() and @room() <= (old self).room()
  claim result == (old self).frames(machine).size
  claim if result == 0 { identical(self, old self) }

  @remove_frames(machine, 0, u64.max_value())
}

// Gives `target` exactly the pages that `source` has, in place of all of its own, and returns how
// many those are. They're shared, and the two machines part ways as either is written to.
pub fn Store.clone_machine(edit self, source: u32, target: u32) -> ignorable Size fails CloneError {
  spec count = (old self).frames(source).size
  spec replaced = (old self).frames(target).size
  claim if count == 0 {
    fails :empty_source
  } else if (old self).size() - replaced + count > max_pages {
    fails :full
  } else {
    succeeds and result == count and @size() == (old self).size() - replaced + count
  }

  claim if fails or source == target { identical(self, old self) }
  claim if succeeds {
    every other: Address {
      @page_at(other) == (old self).page_at(
        if other.machine == target { Address { ..other, machine: source } } else { other }
      )
    }
  }

  claim @room() <= (old self).room()
  claim if replaced == 0 { @stored() == (old self).stored() }

  frames = @frames(source)
  if frames.is_empty() { fail :empty_source }
  if source == target { return frames.size }
  if @size() - @frames(target).size + frames.size > max_pages { fail :full }

  // The old pages go first, so the store is never over its limit on the way.
  @remove_machine(target)
  spec cleared = self
  for done, frame in frames {
    // Sharing a page only adds an address.
    invariant @size() == cleared.size() + done
      and @room() == cleared.room()
      and @stored() == cleared.stored()
    invariant every other: Address {
      spec is_cloned = other.machine == target and frames[..done].has(other.frame)
      @page_at(other)
        == cleared.page_at(if is_cloned { Address { ..other, machine: source } } else { other })
    }

    @share(Address { machine: source, frame }, Address { machine: target, frame })
  }

  frames.size
}

// Gives an address that has no page the record that another has.
fn Store.share(edit self, from: Address, to: Address) {
  proved require @page_at(to) is none and @size() < max_pages
  claim every other: Address {
    @page_at(other) == (old self).page_at(if other == to { from } else { other })
  }

  claim @size() == (old self).size() + 1
    and @room() == (old self).room()
    and @stored() == (old self).stored()

  proof have_pages(self)
  handle = @by_address.get(from) else panic("a listed frame has a page")
  @pool.add_user(handle.id)
  @by_address.put(to, @pool.records.handle(handle.id))
}

// Reports all of the heap memory that the store holds. It takes the same time at any size.
pub fn Store.memory(self) -> Memory {
  // Its running totals are right: it's the sum of the segments' sizes and the tables' capacities.
  claim result.stored + result.unused + result.tables
    == @pool.held_bytes() + @by_address.table_bytes()
  claim result.total() == @pool.held_bytes() + @by_address.table_bytes()
  claim result.stored == @stored()
  claim result.stored == @pool.records.entries.entry_list().sum(entry => entry.value.size)

  Memory {
    stored: @pool.records.stored_bytes,
    unused: @pool.records.unused_bytes(),
    tables: @pool.table_bytes() + @by_address.table_bytes(),
  }
}

// Counts the pages by their present form. It visits every record.
pub fn Store.counts(self) -> Counts {
  var counts = Counts {}
  @pool.records.each((id, record) => {
    if record.users == 0 {
      counts.hidden += 1
      return
    }

    counts.shared += record.users - 1
    if record.kind is :patched(_) {
      counts.patched += 1
    } else if @pool.records.size_of(id) < page_size {
      counts.compressed += 1
    } else {
      counts.plain += 1
    }
  })

  counts
}

// Charges the stored bytes to the machines that need them, in a row for each machine that has a
// page, in rising order. It visits every page.
pub fn Store.charges(self) -> List<Charge> {
  claim result.sum(row => row.share) == @stored()
  claim result.size == @machines().size
  claim every row in result { row.pages == @frames(row.machine).size }
  claim charges.are_fair(result, @machines(), @by_address.ids, @pool.records.entries)

  proof have_pages(self)
  proof all_needed(self)
  charges.report(@by_address, @pool.records)
}

table form_of(encoding: forms.Encoding) -> Form {
  :plain      => :plain
  :compressed => :compressed
  :patched(_) => :patched
}
# twinstore
A memory compressor for the pages of virtual machines, as a Stet package. Machines on one host hold many pages that differ in only a few bytes. The store keeps one of those as a reference, and the others as small patches.

Add it to a program with `stet add PATH/TO/THIS/FOLDER local/twinstore`, and then:

```stet
import local/twinstore { Address, Store, page_size }

fn main() {
  // A random seed keeps a guest from making up pages whose hashes collide.
  var store = Store.new(Random.bytes(8).load_le64(0))

  var page = Random.bytes(page_size)
  store.write(Address { machine: 1, frame: 40 }, page)
  page[100] ^= 1
  placement = store.write(Address { machine: 2, frame: 77 }, page)
  Console.print("{placement.form}, {placement.size} bytes")  // patched, 3 bytes

  _ = store.remove(Address { machine: 1, frame: 40 })
  var out = [u8(0); page_size]
  found = store.read(Address { machine: 2, frame: 77 }, edit out)
  Console.print("{found and out[..] == page}")  // true
}
```
demo/main.stet is a longer example. Build it with `stet build demo/main.stet -o tmp/demo`.

| Call | What it does |
|-|-|
| `write(address, page)` | Stores 4096 bytes in place of what the address had, and returns the form that they took and its size. It fails on any other size, or past 2^31 - 1 pages. |
| `write_near(address, page, twin)` | Does the same, and also tries the page at the address `twin` as a twin, if it's near. That's only advice, so any address will do, even the one that's being written or one with no page. |
| `read(address, edit out)` | Copies the page to `out`, which must have 4096 bytes, or returns false if there's none. |
| `remove(address)` | Removes the page, and returns whether there was one. |
| `has(address)`, `size()` | Whether an address has a page, and how many do. |
| `memory()` | The heap bytes that the store holds: `stored`, `unused`, `tables` and their `total()`. |
| `counts()` | How many pages have each form, and how many references are hidden. It visits every page. |
| `machines()`, `frames(machine)` | The machines that have a page, and one machine's frames that do, in rising order. |
| `remove_frames(machine, first, last)`, `remove_machine(machine)` | Remove the pages from `first` to `last`, both included, or all of them, and return how many went. |
| `clone_machine(source, target)` | Gives the target exactly the source's pages, shared, in place of all that it had, and returns how many. Cloning back restores a snapshot. It fails with `empty_source` if the source has no pages, or with `full` if it would leave over 2^31 - 1. |
| `charges()` | A row for each machine that has a page, in rising order: its `machine`, its `pages`, and its `own` and `share` of the stored bytes. It visits every page. |

Any number of threads can read, list and ask for the charges at once. A write, a removal or a clone needs the store to itself.

A machine *needs* a stored page if one of its addresses has that page, or has a patch on it, so hidden references are needed too. `own` is the size of the pages that it alone needs, which is about what moving it to another host would give back. `share` is its part of each page that it needs. A page is split evenly among the machines that need it, and bytes left over go one each to the lowest-numbered. Tables and unused room are charged to nobody.

## When to name a twin
Use `write_near` when you know where a page came from. For a cloned guest's dirty page, name the same frame of the template. A page that differs from the named one in a few bytes then takes a few bytes, wherever they lie. That pays most on heaps whose pages look alike to the samples. Seven clones of a 72 MiB Python heap of syntax trees, which each edited some of their nodes, added 11 MiB by ordinary writes and 0.8 MiB by naming the template, in a fifth less time. When they only took references to nodes, the samples did just as well as the names.

**A named page is only tried if it's near.** That means that the new page differs from it in at most 32 bytes, or in at most half as many bytes as the new page has that aren't zero. Otherwise the write is an ordinary one, whose samples may still find that page.

It takes little time to be wrong. A name that the samples find anyway adds under 0.1 µs, and an unrelated plain page 0.2 to 0.4 µs, which test/named.stet times. A compressed one has to be expanded too, as any twin does.

- **If the named page is a patch,** its reference stands in for it, since a read never applies two patches. It's the reference that has to be near, and the new patch has the named page's changes as well as its own.
- **If a write names its own address,** the old page is given up first. It's only tried if another address or a patch still keeps it, and the same goes for its reference. If giving it up promotes an heir in place of either, that heir stands in for it, and has to be near.

**Naming a near page can still cost space later.** Where the samples miss that page, an ordinary write stores the new one whole, and its own twins can then be patched on it. Naming makes it a patch, which is never a reference and which no sample finds.
- **Its twins that name the same page repeat its patch.** Large patches are regrouped like any others, but those of 256 bytes or fewer stay as they are. So clones that each rewrite the same 250 of a page's 500 bytes can take 254 bytes each, where all but the first would have taken a few. On a blank page, that only happens with 32 bytes or fewer.
- **Its twins that name nothing may be stored whole.** A page that differs from the named one in half of its bytes takes over 2,000, and its own twin can then take 4,096 where it would have taken 3.
- **A small patch isn't searched for again,** even where an ordinary write would have made a large patch and then moved it to a nearer family.

## How it works
- **Writing.** A page that's already in the store is *shared*. Otherwise it's sampled in four places, which finds up to four likely twins, and the caller may name a fifth that's near. It's then *patched* on one of those, *compressed* by itself or kept *plain*, whichever is smallest.
- **Regrouping.** A page whose patch takes over 256 bytes is a *stray*, and is sampled again, at four words in which it differs from its reference. Those find its near twins among the other strays. Once enough have gathered to pay for it, a write makes one of them whole and patches the others on that, and later twins join them. The distant reference keeps its samples and its own twins. Twins with 1,000-byte patches on a plain page are regrouped when the fifth arrives.
- **Missing a twin.** A sample leads only to the latest whole page that had it. If that page goes, an older one with the same sample is only found by its other samples. So pages that agree at all of their sampled places hide each other from their twins, as do arrays of 40 or 80-byte records in which only the last word varies.
- **Missing a family.** Strays are left as they are:
  - if they have none of those four words in common, which gets likelier as their own changes near the size of what they share, or if patching them on each other wouldn't halve their patches
  - until their patches add up to the size of the distant reference, even if a whole one of them would be smaller than that
  - after a try that didn't pay, until half as many more have arrived, so that pages that keep changing aren't tried at every write
  - if 32 or more later strays have each of the same words
  - if they're on a hidden reference that the new page isn't on.

  Patches of 256 bytes or fewer, and twins that were each stored whole, aren't regrouped. Fifteen clones of a real 40 MiB Python heap, with a byte changed in each page and beside another run's heap, add 7 MiB where they'd add 93 without regrouping. For a heap of syntax trees that's 28 MiB and 62, since a seventh of its pages hide each other's samples and are compressed in every clone.
- **Compressing.** The format is like LZ4's, but is made to be read without branches, and comes out about 15% larger on real pages. Every page is compressed afresh, so it has the size that it has in an empty store, whether it's new, rewritten or promoted.
- **Reading.** Only a plain or compressed page can be a reference, so a read expands one page and applies at most one patch.
- **Losing a reference.** When a reference is removed or rewritten, the store guesses from the patches whether to promote its nearest dependent and patch the others on that. If that looks worthwhile, it works out the exact cost, and goes ahead unless keeping the reference hidden takes less room. It asks again each time that half of the dependents have come or gone, so a large family isn't moved at every call.
- **Memory.** Pages live in segments of 32 KiB to 1 MiB. New pages fill the holes that old ones leave, and once holes pass an eighth of the room in use, segments are emptied and given back. A page also costs tables: about 20 bytes if it's shared, 75 if it's patched and 150 otherwise, and 120 more if no frame near it has a page. A stray, or a reference that strays were regrouped on, costs about 85 more. The newest segment is partly filled, so a very small store is mostly unused room.
- **Machines.** Each machine that has a page keeps a bitmap of its frames, which reads never look at. That costs about 230 bytes of tables, which covers its first six runs of 64 frames that have a page, and about 27 bytes for each further run. A machine with no pages costs nothing. A clone's pages each cost the tables of a shared one.

## Speed
test/load.stet checks and times a host of eight machines. Build it with `stet build test/load.stet -o tmp/load`, and run `tmp/load 256` for 2 GiB of pages, which it stores in 506 MiB at most. On one core of a shared 2.1 GHz Xeon, where times vary by a quarter from run to run:

| Step | Time | For each |
|-|-:|-:|
| Write 524,288 pages | 1.9 s | 4 µs |
| Make 2,000,000 calls at random, four reads to each rewrite | 3.2 s | 2 µs |
| Remove every page, a machine at a time | 0.8 s | 2 µs |

A read in random order takes about 1 µs. test/scale.stet times each kind of call by itself, one very large family of twins, and clones of a distant machine. Writing a stray takes 1 to 2 µs longer than another patch, and up to 8 µs longer among thousands that are alike but never pay to regroup.

The load then writes its pages again, and times the calls on whole machines, which have 65,536 pages each:

| Call | Time |
|-|-:|
| List the machines | 2 µs |
| List a machine's frames | 0.1 ms |
| Charge all eight machines | 50 ms |
| Clone a machine onto a new number, or restore it from a snapshot | 10 to 15 ms |
| Remove a clone | 5 ms |
| Remove 256 frames of the oldest machine, whose pages are the others' references | 2 ms |
| Remove the rest of that machine | 400 ms |
| Remove each of the other seven | 80 ms |

Removing a range costs what removing its pages one at a time does. Finding them takes a step for each run of 64 frames in the range, or for each run that the machine has a page in, whichever are fewer. test/machines.stet times that beside a large machine, and among 500,000 small ones. For a 64 GiB guest of shared pages, listing takes 60 ms, cloning 3 s and removing 1.3 s. While it runs, a removal or a clone borrows 8 to 16 bytes for each page that it lists. The report borrows 8 for each record, and about 20 for each page of the largest machine.

The times for each page are averages. A write or a removal that resizes a table, empties a segment, or reviews a reference with a great many dependents, takes time in proportion to that. With 2 GiB of distinct pages the slowest write takes about 40 ms, and moving 100,000 dependents takes about 50 ms, or 250 ms if they're all strays. One regrouping moves at most 256 pages. A read never does any of those.

## What's proved
Most of the claims are on `Store` and its methods in twinstore.stet, and those on choosing a form are in src/pool.stet and src/forms.stet. The longer proofs are in src/proofs/.

*Room* below is the stored pages with their headers and padding, and a record of 32 bytes for each. It leaves out holes, spare capacity and all of the other tables. So a call that adds no room can still raise `memory().total()`, as a clone does by about 20 bytes a page, and a promotion can raise `stored`.

- **A page reads back as last written,** whatever happens to its twins, and a removed page is gone. That's proved from the address down to the stored bytes, however the hashes collide. proved.stet proves it over any series of real calls.
- **A reference is never itself a patch.** A read expands at most one whole page, applies at most one patch and allocates nothing. It always ends, never panics if `out` has 4096 bytes, and finds a page exactly when `has` does.
- **A write stores the smallest of the forms that it tried,** unless it shares an identical page. It tries compressing once, and patching once on each twin that it found, unless only a name led to that and it isn't near. No try is given a size limit that would rule out a winner, and the quick test that skips compressing is never wrong. If the new page is then regrouped, it only gets smaller.
- **A compressed page's size depends on its bytes alone.** Any two stores that have the same page compressed have it at the same size, whatever their seeds and whatever they've been through.
- **A write returns the form and size that the page took.** It only says `shared` if the store already had that page.
- **Naming a twin changes none of that,** whichever address is named, and every other page reads as it did. Unless the new page is shared, the named page is tried as a twin if it's near, or its reference is if it's a patch and that's near. When the form is chosen, a page that isn't near is only tried if a sample finds it. A write that names its own address tries the old page or its reference if that's kept, or else the heir that takes its place, on the same terms.
- **A write is refused only for a wrong size or a full store,** and then it changes nothing.
- **The lists have exactly the machines and frames that have pages,** in rising order.
- **Removing a page, a range or a machine removes just those pages,** reports what went and adds no room.
- **A clone reads back as its source did at that moment,** whatever later happens to the source. The target has no other pages, and no other machine's pages change. It adds no room, and onto a machine with no pages it leaves `stored` as it was. It's refused exactly when the source has no pages or the store would be left with too many. A refused clone changes nothing, and nor does cloning a machine onto itself.
- **The machines' shares add up to `stored`,** to the byte. There's a row for each listed machine, and its `pages`, `own` and `share` are as defined above.
- **No page is kept that nothing needs.** After each call, every stored page has an address, or is the reference of a patch that has one. Giving a freed page's memory back is only tested, and the table of records keeps its largest size until the store is empty.
- **A promotion never takes more room** than the hidden reference and its patches did.
- **A regrouping never takes more room** than leaving the pages as they were, with the new one in the smallest form that was tried. The same goes for moving the new page to a family that's already regrouped.
- **`stored` is the sum of the pages' stored sizes,** including hidden references, and the memory report's total counts every segment in full. That it counts every table at its true size, and how it splits `unused` from `tables`, are only tested.

### Where the proofs stop
- They cover the writes, removals, clones, lists and reports that return. That those always end and never panic is only tested. Their indexes and sums are checked at run time where they aren't proved, so a bug there would panic and not store a wrong page.
- They don't say that any space is saved, even beside a named twin. A store that kept every page plain would meet them. Which twins the samples find, and which form wins a tie, are only tested too.
- They compare the forms that one write tried, and not what later pages will take. So naming a twin can leave a store larger than ordinary writes would have, in the ways that are listed above.

## What's only tested
- **The saving.** That identical pages are shared, that the samples find twins, how small the encoders' results are, and that an encoder otherwise only gives up on what wouldn't fit, so that a page is only plain if it's plain in an empty store. Also that a promotion or a regrouping is made when it pays, that a distant reference is still found afterward, that the index of strays keeps nothing that's gone, and that emptying segments gives memory back. The formats are compared with plain versions, on generated pages and real text.
- **That the reported memory is what the store holds.** test/memory.sh gives an optimized build an allocator that counts, and compares the two, to the byte, after each of 212,000 calls. It needs a C compiler. Only a whole program has its records packed, so test/layout.stet measures the entries of six kinds of table in one, on Linux. The table of segments, and the one that finds a machine's bitmap, are only measured in the other builds.
- **That the average call does little work,** whatever a family's shape, how it keeps changing and the order in which it leaves. The tests take the bytes that the calls allocate as a measure of that. The time of the calls on machines, and that a machine with no pages costs nothing, are only tested too.
- **That a write whose name leads to no near page leaves the store just as an ordinary one does.** The two are made side by side, and their records compared.
- **That a seed picked by hand is as quick as any.** The tests draw from 4,816 such seeds, write pages that differ in a counter, and count the slots that a lookup passes.
- **That the calls return.** The store is compared with a Map of plain pages, and its charges with a slow version, through random calls among families of twins. One such test mixes rewrites and removals until both have emptied segments.
- **`counts()`,** and reading, listing and charging from several threads at once.
