import system { FakeLog, FakeStdout }

test "the demo shows a label held in sight, a collapsed year and sideways headings" {
  var stdout = FakeStdout.new()
  with Console = edit stdout, Log = FakeLog.new() { main() }

  printed = stdout.out.utf8_lossy()
  expect printed.contains("\n               | 2025      |            2026\n")
  expect printed.contains("\n Total         |  380 | 105 | 109 | 113 |  86 | 413 |\n")
  expect printed.contains("\n         | N | a | O  | l  |\n")
}
