import random
import ./examples { canvas_of, inverted, mutated, noise, original, zeros }

test "the choice is the smallest form, when each is worked out in full" (seed: u32) {
  var rng = random.new(seed), scratch = empty_buffer(), out = empty_buffer()
  page = mutated(original(edit rng), edit rng)
  twins = List.filled_by(rng.below(5), _ => mutated(page, edit rng)).filter(twin => twin != page)
  var sizes: List<Int> = [page_size, lz.compress(page, edit scratch, page_size) else page_size]
  for twin in twins {
    sizes.push(patch.encode(twin, page, edit scratch, page_size) else page_size)
  }

  var sources = List<Twin?>()
  for id, twin in twins {
    sources.push(Twin { id: RecordId(id), source: :plain(twin) })
  }

  choice = smallest(page, sources, none, edit out)
  expect choice.size == sizes.min()

  bytes = out[..choice.size]
  var canvas = empty_canvas()
  match choice.encoding {
    :plain => canvas = canvas_of(bytes)
    :compressed => lz.expand(lz.Compressed { bytes: out, size: choice.size }, edit canvas)
    :patched(id) => {
      canvas = canvas_of(twins[id])
      patch.apply(out, choice.size, edit canvas)
    }
  }

  expect page_on(canvas) == page
}

fn choice_beside(page: [u8], twin: [u8]) -> Choice {
  var out = empty_buffer()
  smallest(page, [Twin { id: 0, source: :plain(twin) }], none, edit out)
}

test "a patch has to win by a byte" {
  // Zeros compress to 6 bytes.
  expect choice_beside(zeros(), inverted(zeros(), 0, 3))
    == Choice { encoding: :patched(0), size: 5 }
  expect choice_beside(zeros(), inverted(zeros(), 0, 4)).encoding == :compressed
  expect choice_beside(noise(0), inverted(noise(0), 0, page_size - 5)).size == page_size - 1
  expect choice_beside(noise(0), inverted(noise(0), 0, page_size - 4)).encoding == :plain
}
