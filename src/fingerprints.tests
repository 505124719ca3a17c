import ./examples { changed, noise, zeros }

test "every byte of a page counts toward its digest, and so does the seed" {
  hasher = Hasher.new(0)
  page = zeros()
  var digests = Set.of([hasher.digest(page), Hasher.new(1).digest(page)])
  for offset in 0..page_size { digests.add(hasher.digest(changed(page, [offset]))) }
  expect digests.size == page_size + 2
}

fn samples_in_common(first: [u8], second: [u8]) -> Int {
  hasher = Hasher.new(0)
  (ours, theirs) = (hasher.samples(first), hasher.samples(second))
  ours.count(sample => sample != no_sample and theirs.has(sample))
}

test "a changed byte spoils at most one sample" (offsets: [u16; 3]) {
  twin = changed(noise(0), offsets.map(offset => Int(offset) % page_size))
  expect samples_in_common(noise(0), twin) >= 1
  expect samples_in_common(noise(0), changed(noise(0), [Int(offsets[0]) % page_size])) >= 3
}

test "pages that are mostly zeros are sampled where they aren't" {
  var first = zeros(), second = zeros()
  first[..100].copy_from(noise(1)[..100])
  second[..100].copy_from(noise(2)[..100])
  expect samples_in_common(first, second) == 0
  expect samples_in_common(first, changed(first, [99])) == 1
  expect Hasher.new(0).samples(zeros()).all(sample => sample == no_sample)
}
