// Expects the index of digests to have each record, and nothing else. The index of strays should
// have each large patch, no small one and nothing that's gone.
pub fn expect_indexed(pool: Pool) {
  var known = 0
  pool.records.each((id, record) => {
    expect pool.by_digest.find(record.digest, found => found == id) == id
    is_known = strays.knows(pool.strays, id)
    if record.kind is :patched(_) { expect is_known == (pool.records.size_of(id) > 256) }
    known += Int(is_known)
  })

  expect pool.by_digest.size == pool.records.size and strays.known_count(pool.strays) == known
}
