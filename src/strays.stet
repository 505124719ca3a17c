// Finds near twins among the strays, which are the pages that have a large patch, and finds the
// references that strays were regrouped on. Both are known by their contrasts with a distant
// reference. What it finds is only a hint.
import ./fingerprints { Fingerprint, Samples, no_sample, sample_count }
import ./index { Index, IndexKey }
import ./table { RecordId, no_record }

// A page that has a larger patch than this is a stray.
pub const largest_small_patch = 256

// A record is listed under each of its contrasts, with its role in two of the low bits. The index
// keeps those keys side by side, so one load finds them all.
type Role = untried | tried | reference

// A list of strays only keeps its latest few, which bounds the work of a call. The smallest strays
// pay for a plain page once about 17 have gathered.
const most_listed = 32

fn Role.key(self, contrast: Fingerprint) -> Fingerprint {
  Fingerprint { bits: (contrast.bits & ~6) | (u32(Int(self)) << 1) }
}

type IdKey { id: RecordId }

IdKey is IndexKey {
  fn hash(self, seed: u64) -> u64 { (u64(@id) ^ seed) *% 0x9e37_79b9_7f4a_7c15 }
}

// The bytes of one slot of `by_id`. The tests compare this with the heap.
const slot_bytes = 20

pub type Strays { by_id: Index<IdKey, Samples>, by_contrast: Index<Fingerprint, RecordId> }
  claim @by_id.is_map()

pub fn Strays.new(seed: u64) -> Strays {
  Strays {
    by_id: Index.new(seed, IdKey { id: no_record }, [no_sample; sample_count]),
    by_contrast: Index.new(seed, no_sample, 0),
  }
}

// The memory that it holds.
pub fn Strays.table_bytes(self) -> Int {
  @by_id.capacity() * slot_bytes + @by_contrast.capacity() * fingerprints.slot_bytes
}

pub inline fn Strays.prefetch(self, contrasts: Samples) {
  for contrast in contrasts { @by_contrast.prefetch(contrast) }
}

pub inline fn Strays.prefetch_record(self, id: RecordId) { @by_id.prefetch(IdKey { id }) }

// Starts to load the rest of what `remove` will touch.
pub inline fn Strays.prefetch_lists(self, id: RecordId) {
  if @by_id.get(IdKey { id }) is some(contrasts) { @prefetch(contrasts) }
}

// Adds a stray, in place of anything that was known of its record.
pub fn Strays.add(edit self, id: RecordId, contrasts: Samples) { @add_as(:untried, id, contrasts) }

// Gives a reference the contrasts that a record had, if any, in place of its own. The two may be
// the same record.
pub fn Strays.hand_over(edit self, from: RecordId, reference: RecordId) {
  if @remove(from) is some(contrasts) {
    @add_as(:reference, reference, contrasts)
  } else {
    @remove(reference)
  }
}

// Forgets a record, and returns the contrasts that it had.
pub fn Strays.remove(edit self, id: RecordId) -> ignorable Samples? {
  contrasts = try @by_id.get(IdKey { id })
  @prefetch(contrasts)
  @by_id.remove(IdKey { id }, _ => true)
  for contrast in contrasts {
    listed = @by_contrast.size
    for role in Role.all {
      @by_contrast.remove(role.key(contrast), found => found == id)
      if @by_contrast.size < listed { break }
    }
  }

  contrasts
}

// The first reference that was handed a contrast, if it's still there.
pub fn Strays.reference_with(self, contrast: Fingerprint) -> RecordId? {
  @by_contrast.get(Role.reference.key(contrast))
}

// Keeps the contrasts whose strays are due for a try at regrouping, with `no_sample` for the rest.
//
// A try costs work for each stray. So after one, the next waits for half as many new ones, which
// keeps the average cost of a call constant. A list that isn't much longer than one that's due is
// taken along, since it likely has the rest of the same family.
pub fn Strays.due_among(self, contrasts: Samples) -> Samples {
  var sizes = [0; sample_count], longest_due = 0
  for number, contrast in contrasts {
    untried = @by_contrast.count(Role.untried.key(contrast))
    tried = @by_contrast.count(Role.tried.key(contrast))
    sizes[number] = untried + tried
    if 2 * untried >= tried { longest_due = max(longest_due, sizes[number]) }
  }

  var due = contrasts
  for number, size in sizes {
    if size > 2 * longest_due { due[number] = no_sample }
  }

  due
}

// Lists the strays that have one of these contrasts.
pub fn Strays.gathered(self, contrasts: Samples) -> List<RecordId> {
  var ids = List<RecordId>()
  for contrast in contrasts {
    for role in [Role.tried, Role.untried] {
      @by_contrast.each(role.key(contrast), id => { ids.push_unique(id) })
    }
  }

  ids
}

// Notes that there's been a try at regrouping the strays that have these contrasts.
pub fn Strays.mark_tried(edit self, contrasts: Samples) {
  for contrast in contrasts {
    untried = Role.untried.key(contrast)
    while @by_contrast.get(untried) is some(id) {
      @by_contrast.remove(untried, found => found == id)
      @list(:tried, contrast, id)
    }
  }
}

fn Strays.add_as(edit self, role: Role, id: RecordId, contrasts: Samples) {
  @remove(id)
  @by_id.put(IdKey { id }, contrasts)
  for contrast in contrasts {
    if contrast != no_sample { @list(role, contrast, id) }
  }
}

fn Strays.list(edit self, role: Role, contrast: Fingerprint, id: RecordId) {
  // Several families may have a contrast. If it led to the latest, one family's strays would
  // scatter.
  if role == :reference and @reference_with(contrast) is not none { return }
  key = role.key(contrast)

  // Two of a record's contrasts could be the same.
  @by_contrast.remove(key, found => found == id)
  if @by_contrast.count(key) == most_listed and @by_contrast.get(key) is some(earliest) {
    @by_contrast.remove(key, found => found == earliest)
  }

  @by_contrast.add(key, id)
}
