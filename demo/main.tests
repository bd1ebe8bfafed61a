import system { FakeLog, FakeStdout }

test "the demo exposes the old advice, the irrelevant region and the omitted debt" {
  var stdout = FakeStdout.new()
  code = with Console = edit stdout, Log = FakeLog.new() { main() }
  printed = stdout.out.utf8_lossy()
  expect code == 0
  expect printed.contains("by income >= 30: broken, since income = 30 gives reject\n")
  expect printed.contains("reason region: irrelevant\n  repaired explanation: debt\n")
  expect printed.ends_with("4 cases: 1 passed, 0 unconfirmed, 3 failed\n")
}
