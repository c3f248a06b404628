import system { FakeLog, FakeStdout }

test "the demo sets aside only its last goal, and has it back by the end" {
  var stdout = FakeStdout.new()
  code = with Console = edit stdout, Log = FakeLog.new() { main() }
  expect code == 0

  printed = stdout.out.utf8_lossy()
  (_, table) = printed.cut_text("Busy")
  rows = table else panic("the demo prints its first phase")
  expect rows.contains("bulk waits at most 8s") and not rows.contains("standard waits")
  expect rows.lines().last() is some(last) and not last.contains("waits")
}
