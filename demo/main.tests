import system { FakeLog, FakeStdout }

test "the demo maps most of its settings, and rejects the flaky run" {
  var stdout = FakeStdout.new()
  code = with Console = edit stdout, Log = FakeLog.new() { main() }
  printed = stdout.out.utf8_lossy()

  expect code == 0
  expect printed.starts_with("192 settings to map\n[1000, 64, 10] failed, leaving 156\n")
  expect printed.contains("leaving 13\n\n") and printed.contains("\nhighest passing ")
  expect printed.ends_with("conflicts with trial 2, in which [100, 16, 100] passed\n")
}
