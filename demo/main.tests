import system { FakeLog, FakeStdout }

test "the third machine still has its page when the first one's is gone" {
  var stdout = FakeStdout.new()
  code = with Console = edit stdout, Log = FakeLog.new() { main() }
  output = stdout.out.utf8_lossy()
  expect code == 0
  expect output.contains("machine 2: patched, 3 bytes\nmachine 3: shared, 0 bytes\n")
  expect output.contains("machine 3 reads: hostname=web-2\n")
}
