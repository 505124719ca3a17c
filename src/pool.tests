// Expects the index of digests to have each record, and nothing else. The index of strays should
// have each large patch, no small one and nothing that's gone.
pub fn expect_indexed(pool: Pool) {
  var known = 0
  pool.records.each((id, record) => {
    expect pool.by_digest.find(record.digest, found => found == id) == id
    is_known = strays.knows(pool.strays, id)
    if record.kind is :patched(_) { expect is_known == (pool.records.size_of(id) > 256) }
    known += Int(is_known)
  })

  expect pool.by_digest.size == pool.records.size and strays.known_count(pool.strays) == known
}

// The room that a new page would add in its smallest form, if nothing were regrouped.
pub fn room_for_smallest(pool: Pool, page: [u8]) -> Int {
  var out = empty_buffer()
  Keys { digest, samples } = pool.keys_of(page)
  if pool.by_digest.find(digest, id => pool.records.holds(id, page)) is not none { return 0 }
  choice = pool.choose_form(page, samples, none, none, edit out)
  table.record_bytes + records.footprint(choice.size, choice.basis(samples))
}

pub fn expect_spread(pool: Pool) {
  index.expect_spread(pool.by_digest)
  index.expect_spread(pool.by_sample)
}
