import random
import ./examples { changed, hand_picked_seeds, noise, pointers, prose, real_pages, zeros }

test "every byte of a page counts toward its digest, and so does the seed" {
  hasher = Hasher.new(0)
  page = zeros()
  var digests = Set.of([hasher.digest(page), Hasher.new(1).digest(page)])
  for offset in 0..page_size { digests.add(hasher.digest(changed(page, [offset]))) }
  expect digests.size == page_size + 2
}

test "with any hand-picked seed, a counter counts toward the digest wherever it is" {
  set_time_limit(120s)

  // The regions are all hashed alike.
  var page = zeros()
  for seed in hand_picked_seeds() {
    hasher = Hasher.new(seed)
    for offset in 0..region_size by 4 {
      page[offset] = 1
      first = hasher.digest(page)
      page[offset] = 2
      expect hasher.digest(page) != first
      page[offset] = 0
    }
  }
}

fn samples_in_common(first: [u8], second: [u8]) -> Int {
  hasher = Hasher.new(0)
  (ours, theirs) = (hasher.samples(first), hasher.samples(second))
  ours.count(sample => sample != no_sample and theirs.has(sample))
}

test "a changed byte spoils at most one sample" (offsets: [u16; 3]) {
  twin = changed(noise(0), offsets.map(offset => Int(offset) % page_size))
  expect samples_in_common(noise(0), twin) >= 1
  expect samples_in_common(noise(0), changed(noise(0), [Int(offsets[0]) % page_size])) >= 3
}

test "pages that are mostly zeros are sampled where they aren't" {
  var first = zeros(), second = zeros()
  first[..100].copy_from(noise(1)[..100])
  second[..100].copy_from(noise(2)[..100])
  expect samples_in_common(first, second) == 0
  expect samples_in_common(first, changed(first, [99])) == 1
  expect Hasher.new(0).samples(zeros()).all(sample => sample == no_sample)
}

test "a page is sampled even if its words all start with zeros, as round floats do" {
  var page = noise(1)
  for at in 0..page_size by 8 { page.store_le32(at, 0) }
  expect samples_in_common(page, page) == sample_count
}

test "pages of records each have a sample of their own, whichever part is fixed" (seed: u32) {
  var rng = random.new(seed), pages = List.filled_by(4, _ => rng.bytes(page_size))

  // Up to half of each record is the same in all of them, as pointers, tags and flags often are.
  record_size = 8 * each(2..=32)
  fixed = rng.bytes(8 * rng.between(1, record_size / 16))
  shift = 8 * rng.below(record_size / 8)
  for edit page in pages {
    for at in 0..page_size {
      page[at] = fixed.get((at + shift) % record_size) else page[at]
    }
  }

  for other in pages[1..] {
    expect samples_in_common(pages[0], other) < samples_in_common(pages[0], pages[0])
  }
}

test "most twins that differ in 300 scattered bytes share a sample, and other pages don't" {
  var rng = random.new(1)
  pages = [noise(0), prose(0), pointers(0), real_pages()[0]]
  for page in pages {
    twins = List.filled_by(50, _ => changed(page, List.filled_by(300, _ => rng.below(page_size))))
    expect twins.count(twin => samples_in_common(page, twin) > 0) >= 35
    expect pages.all(other => other == page or samples_in_common(page, other) == 0)
  }
}

fn contrasts_in_common(first: Samples, second: Samples) -> Int {
  first.count(contrast => contrast != no_sample and second.has(contrast))
}

// A copy of a page in which one stretch is different.
fn with_stretch(page: [u8], start: Int, size: Int, edit rng: random.Rng) -> List<u8> {
  concat([page[..start], rng.bytes(size), page[start + size..]])
}

test "a page keeps a contrast when it or its reference changes by a byte" (seed: u32) {
  var rng = random.new(seed)
  (hasher, reference) = (Hasher.new(seed), noise(0))
  page = with_stretch(reference, rng.below(3000), rng.between(260, 1000), edit rng)
  (ours, offset) = (hasher.contrasts(page, reference), rng.below(page_size))
  expect contrasts_in_common(ours, hasher.contrasts(changed(page, [offset]), reference)) >= 1
  expect contrasts_in_common(ours, hasher.contrasts(page, changed(reference, [offset]))) >= 2
}

test "pages that have the same samples are told apart by their contrasts" {
  var rng = random.new(1)
  (hasher, reference) = (Hasher.new(0), noise(0))
  pages = List.filled_by(2, _ => with_stretch(reference, 900, 300, edit rng))
  expect pages.all(page => hasher.samples(page) == hasher.samples(reference))
  contrasts = pages.map(page => hasher.contrasts(page, reference))
  expect contrasts_in_common(contrasts[0], contrasts[1]) == 0
  expect hasher.contrasts(reference, reference) == [no_sample; sample_count]
}

test "a field that differs in each of an array's records gives every contrast" {
  record_size = each(32, 48, 64, 128, 256)
  page = changed(noise(0), List.filled_by(page_size / record_size, number => number * record_size))
  expect not Hasher.new(0).contrasts(page, noise(0)).has(no_sample)
}
