import system { FakeLog, FakeStdout }

test "the demo shows an echo, a confirmation, an outside change and a failure" {
  var stdout = FakeStdout.new()
  code = with Console = edit stdout, Log = FakeLog.new() { main() }
  expect code == 0
  printed = stdout.out.utf8_lossy()
  expect printed.contains("an echo: 39             ===============O-----  75  pending\n")
  expect printed.contains("rounded: 79             ================O----  80  confirmed\n")
  expect printed.contains("the wall dimmer: 30     ======O--------------  30  idle\n")
  expect printed.contains("11.00  the timer fires         ======O--------------  30  failed\n")
}
