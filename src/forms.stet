// Chooses the form in which a page is stored.
import ./fingerprints { Samples }
import ./lz { Compressed }
import ./pages { Buffer, Canvas, StoredSize, empty_buffer, empty_canvas, page_on, page_size }
import ./patch
import ./records { Basis, RecordId }

pub type Encoding = plain | compressed | patched(RecordId)

pub data Choice { encoding: Encoding, size: StoredSize }

// What a record needs besides the chosen bytes, given its page's samples.
pub fn Choice.basis(self, samples: Samples) -> Basis {
  match @encoding {
    :plain | :compressed => :whole(samples)
    :patched(reference) => :patched(reference)
  }
}

// Tries a page in each form, and leaves the smallest at the start of `out`. `load` fetches a twin's
// page, which has to differ from this one. In a tie, it takes the form that's quicker to read.
// `earlier` is a page that this one may have been made from.
pub fn smallest(
  page: [u8],
  twins: [RecordId],
  load: pure fn(RecordId, edit Canvas),
  edit out: Buffer,
  earlier: Compressed? = none,
) -> Choice {
  require page.size == page_size

  // Every form is tried. A try either finished and was no smaller than the choice, or gave up at a
  // limit that it had to meet to beat the choice.
  claim lz.compress.calls.size == 1 and patch.encode.calls.size == twins.size
  claim every lz.compress(limit: limit) returned size { result.size <= (size else limit + 1) }
  claim every patch.encode(limit: limit) returned size { result.size <= (size else limit + 1) }

  // Patches go first. They're quick to make, and a small one lets the compressor give up at once.
  var best = Choice { encoding: :plain, size: page_size }
  var reference = empty_canvas(), trial = empty_buffer()
  for twin in twins {
    load(twin, edit reference)
    if patch.encode(page_on(reference), page, edit trial, best.size - 1) is some(size) {
      best = Choice { encoding: :patched(twin), size }
      out[..size].copy_from(trial[..size])
    }
  }

  if lz.compress(page, edit trial, min(best.size, page_size - 1), earlier) is some(size) {
    best = Choice { encoding: :compressed, size }
    out[..size].copy_from(trial[..size])
  }

  if best.encoding is :plain { out[..page_size].copy_from(page) }
  best
}
