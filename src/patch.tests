import random
import ./examples { changed, mutated, noise, original, zeros }

fn encoded(reference: [u8], page: [u8], limit: Int = page_size) -> List<u8>? {
  var out = zeros()
  size = try encode(reference, page, edit out, limit)
  out[..size]
}

// An encoder that's written from the format's description, a byte at a time.
fn plain_encode(reference: [u8], page: [u8]) -> List<u8> {
  var runs = List<(Int, Int)>(), out = List<u8>()
  for at in 0..4096 {
    if page[at] == reference[at] { continue }
    if edit runs.last() is some(run) and at - run.1 <= 1 {
      run.1 = at + 1
    } else {
      runs.push((at, at + 1))
    }
  }

  for (start, end) in runs {
    if end - start < 16 {
      out.put_le16(u16(start + 4096 * (end - start)))
    } else {
      out.put_le16(u16(start))
      out.put_le16(u16(end - start))
    }

    out.extend(page[start..end])
  }

  out
}

fn expect_round_trip(reference: [u8], page: [u8]) {
  expected = plain_encode(reference, page)
  if expected.size > 0 {
    expect encoded(reference, page, min(expected.size - 1, page_size)) is none
  }

  if expected.size > page_size { return }
  expect encoded(reference, page, expected.size) == expected
    and encoded(reference, page) == expected

  var out = copy reference
  apply(expected, edit out)
  expect out == page
}

test "a patch takes at most three bytes for each byte that differs" (offsets: List<u16>) {
  reference = noise(0)
  page = changed(reference, offsets.map(offset => Int(offset) % page_size))
  expect plain_encode(reference, page).size <= 3 * offsets.size
  expect_round_trip(reference, page)
}

test "edited pages round-trip" (seed: u32) {
  var rng = random.new(seed)
  reference = original(edit rng)
  var page = copy reference
  for _ in 0..6 {
    page = mutated(page, edit rng)
    expect_round_trip(reference, page)
  }
}

test "every pattern of changes round-trips at a page's ends and across a mask's edge" {
  reference = noise(0)
  for start in [0, 61, page_size - 6] {
    for pattern in 0..64 {
      offsets =
        List.filled_by(6, bit => start + bit).filter(at => ((pattern >> (at - start)) & 1) == 1)
      expect_round_trip(reference, changed(reference, offsets))
    }
  }
}

test "runs of the lengths where the format changes round-trip" {
  length = each(15, 16, 64, 65, page_size - 4, page_size - 3, page_size)
  start = each(0, page_size - length)
  expect_round_trip(noise(0), changed(noise(0), List.filled_by(length, at => start + at)))
}
