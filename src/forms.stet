// Chooses the form in which a page is stored.
import ./fingerprints { Samples }
import ./lz
import ./nearness { are_near, is_near }
import ./pages { Buffer, StoredSize, empty_buffer, empty_canvas, has_margin, page_on, page_size }
import ./patch
import ./records { Basis, Source, is_whole_form }
import ./table { RecordId }

pub type Encoding = plain | compressed | patched(RecordId)

pub data Choice { encoding: Encoding, size: StoredSize }

// A page that another might be patched on. `is_named` says that only the caller's name led to it.
pub data Twin { id: RecordId, source: Source, is_named: Bool = false }

pub spec fn Twin.is_to_be_tried(self, page: [u8]) -> Bool {
  not @is_named or are_near(@source.page(), page)
}

// Whether the chosen bytes give a page, by themselves or as a patch on one of its twins.
pub spec fn Choice.gives(self, out: Buffer, page: [u8], twins: [Twin]) -> Bool {
  :patched(id) = @encoding
    else return is_whole_form(out[..@size], page) and (@size == page_size) == (@encoding is :plain)

  any twin in twins {
    twin.id == id and patch.turns(out[..@size], twin.source.page(), page)
  }
}

// What a record needs besides the chosen bytes, given its page's samples.
pub fn Choice.basis(self, samples: Samples) -> Basis {
  match @encoding {
    :plain | :compressed => :whole(samples)
    :patched(reference) => :patched(reference)
  }
}

// Tries a page in each form, and leaves the smallest at the start of `out`. Each twin's page has
// to differ from this one. In a tie, it takes the form that's quicker to read.
pub fn smallest(page: [u8], twins: [Twin], edit out: Buffer) -> Choice {
  require page.size == page_size
  require every twin in twins {
    if twin.source is :plain(bytes) { bytes.size == page_size } else { true }
  }

  proved require every twin in twins { twin.source.is_right() }
  claim result.gives(out, page, twins)

  // Every form is tried, except on a named twin that isn't near. A try either finished and was no
  // smaller than the choice, or gave up at a limit that it had to meet to beat the choice.
  claim before lz.compress(page: tried) { tried == page }
  claim before patch.encode(reference: reference, page: tried) {
    tried == page and any twin in twins {
      twin.source.page() == reference and twin.is_to_be_tried(page)
    }
  }

  claim lz.compress.calls.size == 1
    and patch.encode.calls.size == twins.count(twin => twin.is_to_be_tried(page))
  claim every twin in twins {
    not twin.is_to_be_tried(page) or patch.encode(reference: twin.source.page()) called
  }

  claim every lz.compress(limit: limit) returned size { result.size <= (size else limit + 1) }
  claim every patch.encode(limit: limit) returned size { result.size <= (size else limit + 1) }

  // Patches go first. They're quick to make, and a small one lets the compressor give up at once.
  var best = Choice { encoding: :plain, size: page_size }
  var reference = empty_canvas(), trial = empty_buffer()
  for twin in twins {
    invariant best == Choice { encoding: :plain, size: page_size }
      or (best.encoding is :patched(_) and best.gives(out, page, twins))

    twin.source.put_on(edit reference)
    if twin.is_named and not is_near(page_on(reference), page) { continue }
    if patch.encode(page_on(reference), page, edit trial, best.size - 1) is some(size) {
      best = Choice { encoding: :patched(twin.id), size }
      out[..size].copy_from(trial[..size])
    }
  }

  if lz.compress(page, edit out, min(best.size, page_size - 1)) is some(size) {
    best = Choice { encoding: :compressed, size }
  }

  if best.encoding is :plain { out[..page_size].copy_from(page) }
  best
}
