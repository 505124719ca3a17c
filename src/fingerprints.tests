import ./examples { changed, zeros }

test "every byte of a page counts toward its digest, and so does the seed" {
  hasher = Hasher.new(0)
  page = zeros()
  var digests = Set.of([hasher.digest(page), Hasher.new(1).digest(page)])
  for offset in 0..page_size { digests.add(hasher.digest(changed(page, [offset]))) }
  expect digests.size == page_size + 2
}
