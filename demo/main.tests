import system { FakeLog, FakeStdout }

fn output() -> Text {
  var stdout = FakeStdout.new()
  code = with Console = edit stdout, Log = FakeLog.new() { main() }
  expect code == 0
  stdout.out.utf8_lossy()
}

test "the demo maps most of its settings, and rejects the flaky run" {
  printed = output()
  expect printed.starts_with("192 settings to map\n[1000, 64, 10] failed, leaving 156\n")
  expect printed.contains("leaving 13\n\n") and printed.contains("\nhighest passing ")
  expect printed.ends_with("conflicts with trial 2, in which [100, 16, 100] passed\n")
}

test "the demo's checks find its wrong verdict, which is then withdrawn" {
  printed = output()
  expect printed.contains(
    "[2000, 1, 100] passed, so trial 59 is withdrawn\nconfirmed after 80 runs\n"
  )
  expect printed.contains("\nunknown          (none)\n")
}
