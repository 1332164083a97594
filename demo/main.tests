import system { FakeLog, FakeStdout }

test "the display ends with the ant's last version, and its highway" {
  set_time_limit(120s)
  var stdout = FakeStdout.new()
  code = with Console = edit stdout, Log = FakeLog.new() { main() }
  printed = stdout.out.utf8_lossy()
  expect code == 0
  expect printed.contains("version 110: redrew")
  expect printed.contains("\n   ▀█▀  █ █▄▀                    ▀▄▄▀  █      ▀▄▄▀▀▄▄▀▀  ▄▀▀ █▀██▄\n")
}
