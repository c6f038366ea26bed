import system { FakeLog, FakeStdout }

test "the demo reports each fault that its network made" {
  var stdout = FakeStdout.new()
  code = with Console = edit stdout, Log = FakeLog.new() { main() }
  expect code == 0

  output = stdout.out.utf8_lossy()
  expect output.lines().filter(line => line.starts_with("Rejected")).sorted() == [
    "Rejected: the board has already reported for event 256",
    "Rejected: the fragment is cut short",
  ]

  expect output.contains("missing []") and output.contains("missing [7, 21]")
}
