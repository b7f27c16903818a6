import system { FakeLog, FakeStdout }

test "the picture has sixteen tiles, and the middle ones without the lake are full" {
  var stdout = FakeStdout.new()
  code = with Console = edit stdout, Log = FakeLog.new() { main() }
  picture = stdout.out.utf8_lossy()
  expect code == 0
  expect picture.count("<g ") == 16
  expect picture.count(">full<") == 3
}
