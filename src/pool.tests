// Expects the index of digests to have each record, and nothing else.
pub fn expect_indexed(pool: Pool) {
  pool.records.each((id, record) => {
    expect pool.by_digest.find(record.digest, found => found == id) == id
  })

  expect pool.by_digest.size == pool.records.size
}
