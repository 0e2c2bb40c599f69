import system { FakeLog, FakeStdout }

test "the demo prints a whole picture" {
  var stdout = FakeStdout.new()
  code = with Console = edit stdout, Log = FakeLog.new() { main() }
  picture = stdout.out.utf8_lossy()
  expect code == 0 and picture.starts_with("<svg ") and picture.ends_with("</svg>\n")

  // There are two maps of 1,488 faces, all 3,600 cells of the square, and most of them again.
  expect picture.count("<polygon") > 2 * 1488 + 3600 + 2800
}
