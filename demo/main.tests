import system { FakeLog, FakeStdout }

test "the demo reaches every host but the spare" {
  var stdout = FakeStdout.new()
  code = with Console = edit stdout, Log = FakeLog.new() { main() }
  lines = stdout.out.utf8_lossy()
  expect code == 0
  expect lines.starts_with("Copy the file:\n  round 1: build -> b1\n")
  expect lines.ends_with("  round 4: b1 -> build\nThere's no way to reach spare.\n")
}
