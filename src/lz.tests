import random
import ./examples {
  canvas_of, changed, mutated, noise, original, pointers, prose, real_pages, zeros,
}
import ./pages { empty_buffer, page_on }

fn padded(bytes: [u8]) -> List<u8> { concat([bytes, [u8(0xBB); stride]]) }

fn compressed(page: [u8], limit: Int = page_size) -> List<u8>? {
  var out = empty_buffer()
  size = try compress(page, edit out, limit)
  out[..size]
}

fn token_before(bytes: [u8], end: Int) -> Int {
  Int(bytes[end - 3]) + 256 * Int(bytes[end - 2]) + 65536 * Int(bytes[end - 1])
}

// A decoder that's written from the format's description, a byte at a time.
fn plain_expand(bytes: [u8]) -> List<u8> {
  var canvas = List.filled(32, u8(0)), start = 0, end = bytes.size
  while start < end {
    token = token_before(bytes, end)
    end -= 3
    source = token % 4096
    var literals = token / 4096 % 64, length = token / 4096 / 64
    if literals == 63 {
      counts = token_before(bytes, end)
      end -= 3
      (literals, length) = (counts % 4096, 4096 * length + counts / 4096)
    } else {
      expect literals <= 32 and length <= 32
    }

    canvas.extend(bytes[start..start + literals])
    start += literals
    expect source + 32 <= canvas.size or source + length <= 32 or length == 0
    for offset in 0..length {
      canvas.push(if source == 0 { 0 } else { canvas[source + offset] })
    }
  }

  expect start == end
  canvas[32..]
}

fn expect_round_trip(page: [u8]) {
  bytes = compressed(page) else return
  var canvas = canvas_of(List.filled(page_size, u8(0xAA)))
  expand(Compressed { bytes: padded(bytes), size: bytes.size }, edit canvas)
  expect page_on(canvas) == page and plain_expand(bytes) == page
  expect canvas[..page_start].all(byte => byte == 0)

  // A limit never changes the bytes, and only refuses what wouldn't have fit.
  expect compressed(page, bytes.size) == bytes and compressed(page, bytes.size - 1) is none
}

test "zeros and prose shrink, and noise doesn't" {
  expect compressed(zeros())?.size == 6
  expect (try compressed(prose(0))).size < page_size / 2
  expect compressed(noise(0)) is none
}

test "edited pages round-trip" (seed: u32) {
  var rng = random.new(seed)
  var page = if rng.chance(0.3) { try rng.choice(real_pages()) } else { original(edit rng) }

  // Either every edit is of a few stretches, or most are of scattered bytes.
  scattered_share = each(0.0, 0.7)
  for _ in 0..8 {
    page = if rng.chance(scattered_share) {
      changed(page, List.filled_by(rng.below(20), _ => rng.below(page_size)))
    } else {
      mutated(page, edit rng)
    }

    expect_round_trip(page)
  }
}

test "any mix of literals and overlapping repeats round-trips" (seed: u32) {
  var rng = random.new(seed), page = rng.bytes(1)
  while page.size < page_size {
    page.extend(rng.bytes(rng.below([3, 20, 110][rng.below(3)])))
    distance = rng.between(1, min(page.size, [9, 40, page_size][rng.below(3)]))
    for _ in 0..rng.between(4, 140) { page.push(page[page.size - distance]) }
  }

  expect compressed(page[..page_size]) is not none
  expect_round_trip(page[..page_size])
}

test "literals and repeats of every length near a field's limit round-trip at both ends" {
  random_bytes = noise(0)
  for count in 0..140 {
    for (start, end) in [(0, count), (page_size - count, page_size), (count, page_size - count)] {
      var page = zeros()
      page[start..end].copy_from(random_bytes[start..end])
      expect_round_trip(page)
    }
  }
}

test "real text round-trips, and shrinks" {
  for page in real_pages() {
    expect (try compressed(page)).size < page_size * 9 / 10
    expect_round_trip(page)
  }
}

test "a long run takes a few bytes, even after a short one of the same word" {
  period = each(1, 2, 4, 8, 24, 32)
  var page = List.filled_by(page_size, at => u8(1 + at % period))
  page[40..50].fill(0xEE)
  expect (try compressed(page)).size < if stride % period == 0 { 200 } else { page_size / 4 }
  expect_round_trip(page)
}

test "a change at any place round-trips" {
  var page = prose(0)
  page[..200].copy_from(noise(0)[..200])
  page[200..400].fill(0)
  page[400..600].fill(7)
  for at in 0..700 by 7 {
    expect_round_trip(changed(page, [at, page_size - 1 - at % 40]))
  }

  for other in [page, zeros(), prose(1), noise(1)] { expect_round_trip(other) }
}
