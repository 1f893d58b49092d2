import system { FakeLog, FakeStdout }

test "the demo runs, and the uniform sample does far worse where the hamlets aren't served" {
  set_time_limit(120s)
  var stdout = FakeStdout.new()
  code = with Console = edit stdout, Log = FakeLog.new() { main() }
  expect code == 0
  expect stdout.out.utf8_lossy().lines()[4] == "3           1.0%      0.9%     87.3%"
}
