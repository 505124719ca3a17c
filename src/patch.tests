import random
import ./examples { canvas_of, changed, inverted, mutated, noise, original, real_pages }
import ./pages { empty_buffer }

fn encoded(reference: [u8], page: [u8], limit: Int = page_size) -> List<u8>? {
  var out = empty_buffer()
  size = try encode(reference, page, edit out, limit)
  out[..size]
}

// An encoder that's written from the format's description, a byte at a time.
fn plain_encode(reference: [u8], page: [u8]) -> List<u8> {
  differing = List.filled_by(4096, at => at).filter(at => page[at] != reference[at])

  // The estimate of the runs' size starts a new one every 64 bytes, and bridges nothing.
  starts = differing.count(at => at % 64 == 0 or page[at - 1] == reference[at - 1])
  if differing.size > 2048 or 2 + 2 * (differing.size + 16) > differing.size + 2 * starts {
    return plain_runs(reference, page)
  }

  var out: List<u8> = [255, 255], passed = 0
  for at in 0..=(differing.last() else 0) {
    if page[at] == reference[at] and passed < 255 {
      passed += 1
    } else {
      out.extend([u8(passed), page[at]])
      passed = 0
    }
  }

  out
}

fn plain_runs(reference: [u8], page: [u8]) -> List<u8> {
  var runs = List<(Int, Int)>(), out = List<u8>()
  for at in 0..4096 {
    if page[at] == reference[at] { continue }
    if edit runs.last() is some(run) and at - run.1 <= 1 {
      run.1 = at + 1
    } else {
      runs.push((at, at + 1))
    }
  }

  for (start, end) in runs {
    if end - start < 16 {
      out.put_le16(u16(start + 4096 * (end - start)))
    } else {
      out.put_le16(u16(start))
      out.put_le16(u16(end - start))
    }

    out.extend(page[start..end])
  }

  out
}

fn expect_round_trip(reference: [u8], page: [u8]) {
  expected = plain_encode(reference, page)
  if expected.size > 0 {
    expect encoded(reference, page, min(expected.size - 1, page_size)) is none
  }

  if expected.size > page_size { return }
  expect encoded(reference, page, expected.size) == expected
    and encoded(reference, page) == expected

  var canvas = canvas_of(reference)
  apply(concat([expected, [u8(0xBB); stride]]), expected.size, edit canvas)
  expect canvas == canvas_of(page)

  // A patch may restate bytes, which the reference has too.
  differing = List.filled_by(page_size, at => page[at] != reference[at]).count(differs => differs)
  expect count_made(expected, page) - count_made(expected, reference) == differing
}

test "a patch takes at most three bytes for each byte that differs" (offsets: List<u16>) {
  reference = noise(0)
  page = changed(reference, offsets.map(offset => Int(offset) % page_size))
  expect plain_encode(reference, page).size <= 3 * offsets.size
  expect_round_trip(reference, page)
}

test "edited pages round-trip" (seed: u32) {
  var rng = random.new(seed)
  reference = original(edit rng)
  var page = copy reference
  for _ in 0..6 {
    page = mutated(page, edit rng)
    expect_round_trip(reference, page)
  }
}

test "every pattern of changes round-trips at a page's ends and across a mask's edge" {
  reference = noise(0)
  for start in [0, 61, page_size - 6] {
    for pattern in 0..64 {
      offsets =
        List.filled_by(6, bit => start + bit).filter(at => ((pattern >> (at - start)) & 1) == 1)
      expect_round_trip(reference, changed(reference, offsets))
    }
  }
}

test "runs of the lengths where the format changes round-trip" {
  length = each(15, 16, 64, 65, page_size - 4, page_size - 3, page_size)
  start = each(0, page_size - length)
  expect_round_trip(noise(0), inverted(noise(0), start, length))
}

test "scattered bytes round-trip, and many take little over two bytes each" (seed: u32) {
  var rng = random.new(seed)
  reference = try rng.choice(real_pages())

  // They may crowd into part of the page, which leaves wide gaps around them.
  width = rng.between(1, page_size)
  start = rng.below(page_size - width + 1)
  count = rng.below([60, 400, 6000][rng.below(3)])
  page = changed(reference, List.filled_by(count, _ => start + rng.below(width)))
  expect plain_encode(reference, page).size <= 2 * count + 34
  expect_round_trip(reference, page)
}

test "gaps of the lengths where pairs restate a byte round-trip" {
  gap = each(254, 255, 256, 511, 512, 513)
  crowd = List.filled_by(50, number => 600 + 3 * number)
  expect_round_trip(noise(0), changed(noise(0), crowd + [gap, 748 + gap, page_size - 1]))
}

test "the densest patterns of changes round-trip, or are too large" {
  (step, width) = each((2, 1), (3, 1), (3, 2), (4, 2), (5, 3))
  end = each(page_size - 64, page_size - 4, page_size)
  offsets = List.filled_by(end, at => at).filter(at => at % step < width)
  expect_round_trip(noise(0), changed(noise(0), offsets))
}
