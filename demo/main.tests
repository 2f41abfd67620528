import system { FakeLog, FakeStdout }

test "the records are the same at each moment, and the older release gets them back" {
  var stdout = FakeStdout.new()
  code = with Console = edit stdout, Log = FakeLog.new() { main() }
  output = stdout.out.utf8_lossy()
  expect code == 0 and output.count("records a49f75d6") == 7 and output.contains("The power fails")
  expect output.contains("Older release again  65 old and 0 new pages   any release")
}
