import system { FakeLog, FakeStdout }

test "only the cover outlives the first collection" {
  var stdout = FakeStdout.new()
  code = with Console = edit stdout, Log = FakeLog.new() { main() }
  expect code == 0

  printed = stdout.out.utf8_lossy()
  lines = printed.lines()
  expect lines[0].starts_with("The first collection kept 101 objects (10416 bytes), freed 99 ")
  expect lines[1] == "The cover has 1000 pixels."
  expect lines[2] == "Without the album, the next one frees 1 object (8016 bytes) early."
  expect lines[3] == "There are still 100 photos."
  expect lines[4].starts_with("Error: followed a poisoned link: a collection cut it at Cons.head")
}
