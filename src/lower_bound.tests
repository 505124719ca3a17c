import random
import ./examples { changed, mutated, noise, original, pointers, prose, real_pages, zeros }

fn distinct_fours(page: [u8]) -> Int {
  Set.of(List.filled_by(page_size - 3, at => page.load_le32(at))).size
}

// That no page compresses to less than this is tested in lz.tests, where a limit of the page's own
// compressed size has to be met.
test "it never counts more distinct fours than a page has" (seed: u32) {
  var rng = random.new(seed), page = original(edit rng)
  page[rng.below(page_size)..].fill(0)
  for _ in 0..rng.below(4) { page = mutated(page, edit rng) }
  expect not exceeds(page, max(distinct_fours(page) - fours_in_margin, 0))
}

test "it rules out the size of a usual patch for usual pages" {
  for page in [noise(0), prose(0), pointers(0), real_pages()[0]] { expect exceeds(page, 300) }
  expect not exceeds(changed(zeros(), [100]), 300)
}
