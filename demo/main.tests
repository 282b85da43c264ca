import system { FakeLog, FakeStdout }

fn output() -> Text {
  var stdout = FakeStdout.new()
  with Console = edit stdout, Log = FakeLog.new() { main() }
  stdout.out.utf8_lossy()
}

test "the demo shows a label held in sight, a collapsed year and sideways headings" {
  printed = output()
  expect printed.contains("\n               | 2025      |            2026\n")
  expect printed.contains("\n Total         |  380 | 105 | 109 | 113 |  86 | 413 |\n")
  expect printed.contains("\n         | N | a | O  | l  |\n")
}

test "the demo shows labels that are shortened, wrapped and cut" {
  printed = output()
  expect printed.contains("| Kettles | Coffee... | Mugs |\n")
  expect printed.contains("\n Yorkshire | Kingston    |       0 |         7 |    4 |\n")
  expect printed.contains("\n           | upon Hull   |")
  expect printed.contains("\n           | Sutton-u... |")
}

test "the demo shows a pinned total at the bottom of a scrolled window" {
  expect output().contains(
    " South | Bath  |  14 |  76 |  21 |  28 |  35 |\n"
      + "       |-------+-----+-----+-----+-----+-----+\n"
      + " Total         | 101 | 380 | 105 | 109 | 113 |\n"
  )
}
