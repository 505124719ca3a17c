import random
import ./examples { mutated, noise, original, prose, zeros }

fn compressed(page: [u8], limit: Int = page_size) -> List<u8>? {
  var out = zeros()
  size = try compress(page, edit out, limit)
  out[..size]
}

// A decoder that's written from the format's description, a byte at a time.
fn plain_expand(bytes: [u8]) -> List<u8> {
  var page = List<u8>(), at = 0
  while at < bytes.size {
    header = Int(bytes[at]) + 256 * Int(bytes[at + 1]) + 65536 * Int(bytes[at + 2])
    at += 3
    var counts = [header / 4096 % 64, header / 4096 / 64 + 4]
    for which, long in [63, 67] {
      if counts[which] != long { continue }
      counts[which] = bytes.load_le16(at)
      at += 2
    }

    page.extend(bytes[at..at + counts[0]])
    at += counts[0]
    if header % 4096 == 0 { continue }
    for _ in 0..counts[1] { page.push(page[page.size - header % 4096]) }
  }

  page
}

fn expect_round_trip(page: [u8]) {
  bytes = compressed(page) else return
  var out = List.filled(page_size, u8(0xAA))
  expand(bytes, edit out)
  expect out == page and plain_expand(bytes) == page

  // A limit never changes the bytes, and only refuses what wouldn't have fit.
  expect compressed(page, bytes.size) == bytes and compressed(page, bytes.size - 1) is none
}

test "zeros and prose shrink, and noise doesn't" {
  expect compressed(zeros())?.size == 6
  expect (try compressed(prose(0))).size < page_size / 2
  expect compressed(noise(0)) is none
}

test "edited pages round-trip" (seed: u32) {
  var rng = random.new(seed), page = original(edit rng)
  for _ in 0..8 {
    page = mutated(page, edit rng)
    expect_round_trip(page)
  }
}

test "any mix of literals and overlapping repeats round-trips" (seed: u32) {
  var rng = random.new(seed), page = rng.bytes(1)
  while page.size < page_size {
    page.extend(rng.bytes(rng.below([3, 20, 70][rng.below(3)])))
    distance = rng.between(1, min(page.size, [9, 40, page_size][rng.below(3)]))
    for _ in 0..rng.between(4, 80) { page.push(page[page.size - distance]) }
  }

  expect compressed(page[..page_size]) is not none
  expect_round_trip(page[..page_size])
}

test "literals and repeats of every length near a field's limit round-trip at both ends" {
  random_bytes = noise(0)
  for count in 0..80 {
    for (start, end) in [(0, count), (page_size - count, page_size), (count, page_size - count)] {
      var page = zeros()
      page[start..end].copy_from(random_bytes[start..end])
      expect_round_trip(page)
    }
  }
}
