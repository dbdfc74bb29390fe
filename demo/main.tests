import system { FakeLog, FakeStdout }

test "the demo shows a hold, a longer one and a blamed switch" {
  var stdout = FakeStdout.new()
  code = with Console = edit stdout, Log = FakeLog.new() { main() }
  expect code == 0
  printed = stdout.out.utf8_lossy()
  expect printed.contains("04:12  eth1 is up") and printed.contains("23:45  eth1 is up")
  expect printed.contains("eth4 has 0 points, and the switch has 7818")
}
