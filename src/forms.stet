// Chooses the form in which a page is stored.
import ./fingerprints { Samples }
import ./lz
import ./nearness { are_near, is_near }
import ./pages { Buffer, StoredSize, empty_buffer, empty_canvas, has_margin, page_on, page_size }
import ./patch
import ./records { Basis, Source, is_whole_form }
import ./table { RecordId }

pub type Encoding = plain | compressed | patched(RecordId)

pub data Choice { encoding: Encoding, size: StoredSize }

// A page that another might be patched on.
pub data Twin { id: RecordId, source: Source }

// Whether the chosen bytes give a page, by themselves or as a patch on one of its twins.
pub spec fn Choice.gives(self, out: Buffer, page: [u8], twins: [Twin?], named: Twin?) -> Bool {
  :patched(id) = @encoding
    else return is_whole_form(out[..@size], page) and (@size == page_size) == (@encoding is :plain)

  (any twin in twins { turns(twin, id, out[..@size], page) })
    or turns(named, id, out[..@size], page)
}

spec fn turns(found: Twin?, id: RecordId, bytes: [u8], page: [u8]) -> Bool {
  found is some(twin) and twin.id == id and patch.turns(bytes, twin.source.page(), page)
}

spec fn is_right(found: Twin?) -> Bool {
  if found is some(twin) { twin.source.is_right() } else { true }
}

fn is_page_sized(found: Twin?) -> Bool {
  if found is some(twin) and twin.source is :plain(bytes) { bytes.size == page_size } else { true }
}

// What a record needs besides the chosen bytes, given its page's samples.
pub fn Choice.basis(self, samples: Samples) -> Basis {
  match @encoding {
    :plain | :compressed => :whole(samples)
    :patched(reference) => :patched(reference)
  }
}

// Tries a page in each form, and leaves the smallest at the start of `out`. It's patched on each of
// `twins` that's there, and on `named` if that's near. Each twin's page has to differ from this
// one. In a tie, it takes the form that's quicker to read.
pub fn smallest(page: [u8], twins: [Twin?], named: Twin?, edit out: Buffer) -> Choice {
  require page.size == page_size
  require is_page_sized(named) and every twin in twins { is_page_sized(twin) }
  proved require is_right(named) and every twin in twins { is_right(twin) }
  claim result.gives(out, page, twins, named)

  // Every form is tried, except on a named twin that isn't near.
  spec tries_named = named is some(twin) and are_near(twin.source.page(), page)
  claim before lz.compress(page: tried) { tried == page }
  claim before patch.encode(reference: reference, page: tried) {
    tried == page
      and ((any found in twins { found is some(twin) and twin.source.page() == reference })
        or (tries_named and named is some(twin) and twin.source.page() == reference))
  }

  claim lz.compress.calls.size == 1
    and patch.encode.calls.size == twins.count(twin => twin is not none) + Int(tries_named)
  claim every found in twins {
    if found is some(twin) { patch.encode(reference: twin.source.page()) called }
  }

  claim if tries_named and named is some(twin) {
    patch.encode(reference: twin.source.page()) called
  }

  // A try either finished and was no smaller than the choice, or gave up at a limit that it had to
  // meet to beat the choice.
  claim every lz.compress(limit: limit) returned size { result.size <= (size else limit + 1) }
  claim every patch.encode(limit: limit) returned size { result.size <= (size else limit + 1) }

  // Patches go first. They're quick to make, and a small one lets the compressor give up at once.
  var best = Choice { encoding: :plain, size: page_size }
  var reference = empty_canvas(), trial = empty_buffer()
  for found in twins {
    invariant best == Choice { encoding: :plain, size: page_size }
      or (best.encoding is :patched(_) and best.gives(out, page, twins, none))

    twin = found else continue
    twin.source.put_on(edit reference)
    best.try_patch(twin.id, page_on(reference), page, edit trial, edit out)
  }

  // The named twin comes last, so that it only wins with a smaller patch.
  if named is some(twin) {
    twin.source.put_on(edit reference)
    if is_near(page_on(reference), page) {
      best.try_patch(twin.id, page_on(reference), page, edit trial, edit out)
    }
  }

  if lz.compress(page, edit out, min(best.size, page_size - 1)) is some(size) {
    best = Choice { encoding: :compressed, size }
  }

  if best.encoding is :plain { out[..page_size].copy_from(page) }
  best
}

// Changes the choice to a patch on a twin, if that's smaller. A try that gives up spoils `trial`.
inline fn Choice.try_patch(
  edit self,
  twin: RecordId,
  twin_page: [u8],
  page: [u8],
  edit trial: Buffer,
  edit out: Buffer,
) {
  size = patch.encode(twin_page, page, edit trial, @size - 1) else return
  self = Choice { encoding: :patched(twin), size }
  out[..size].copy_from(trial[..size])
}
