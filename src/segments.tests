import ./heap

test "cells are cut side by side, and a write stays in its own" {
  var segments = Segments.new()
  (first, second) = (segments.cut(32, 0), segments.cut(16, 0))
  segments.write(second, 0, [u8(7); 16])
  segments.write(first, 0, [u8(9); 32])
  expect segments.after(first, 32) == second and segments.after(second, 16) is none
  expect segments.head(second) == [u8(7); 16]
}

test "a segment that's taken out has its cells' bytes, and its number is used again" {
  var segments = Segments.new()
  first = segments.cut(20_000, 0)
  second = segments.cut(20_000, 0)
  segments.write(first, 3, "kept")
  expect segments.count() == 2 and segments.take_out(first)[3..7] == "kept"
  expect segments.total_bytes + segments.table_bytes() == heap.bytes_held(segments)
  expect segments.cut(20_000, 0) == first and first != second
}
