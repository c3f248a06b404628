import system { FakeLog, FakeStdout }

const readme: Str = embed "../README.md"
const source: Str = embed "quick_start.stet"

test "README.md shows the quick start as it is, and all that it prints" {
  expect readme.contains("```stet\n{source.replace("import balancer", "import scope/balancer")}```")

  var stdout = FakeStdout.new()
  code = with Console = edit stdout, Log = FakeLog.new() { main() }
  expect code == 0
  expect readme.contains("```\n{stdout.out.utf8_lossy()}```")
}
