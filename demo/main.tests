import system { FakeLog, FakeStdout }

test "the demo compares the rules, and follows the awards as the supply grows" {
  var stdout = FakeStdout.new()
  code = with Console = edit stdout, Log = FakeLog.new() { main() }
  expect code == 0

  printed = stdout.out.utf8_lossy()
  lines = printed.lines().map(line => line.words().list().join(" "))
  expect lines.has("Brook 200 200/3 50 200/3 75 contested garment")
  expect lines.has("In whole sacks, the proportional rule pays [33, 67, 100].")
  expect lines.has("350 50 100 200")
  expect lines.has("From 450 sacks, Ashby bears the equal loss.")
}
