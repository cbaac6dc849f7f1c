import system { FakeLog, FakeStdout }

test "each of the four mistakes is refused, and the note survives" {
  var stdout = FakeStdout.new()
  code = with Console = edit stdout, Log = FakeLog.new() { main() }
  expect code == 0
  output = stdout.out.utf8_lossy()
  expect output.count("committed") == 2 and output.count("refused") == 5
  expect output.ends_with("the note still says: buy milk\n")
}
