import system { FakeLog, FakeStdout }

test "the demo's car waits out the price spike" {
  var stdout = FakeStdout.new()
  code = with Console = edit stdout, Log = FakeLog.new() { main() }
  expect code == 0

  printed = stdout.out.utf8_lossy()
  expect printed.lines().filter(line => line.ends_with(" car"))
    == ["00:00 start car", "02:00 stop car", "04:00 start car", "07:00 stop car"]
  expect printed.ends_with("Paid 441c in place of 1400c, saving 959c.\n")
}
