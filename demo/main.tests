import system { FakeLog, FakeStdout }

test "the demo wins five trophies in two editions, and the friend only those still to be played for" {
  var stdout = FakeStdout.new()
  code = with Console = edit stdout, Log = FakeLog.new() { main() }
  expect code == 0
  output = stdout.out.utf8_lossy()
  expect output.lines().filter(line => line.starts_with("***") or line.starts_with("Finished")) == [
    "*** Trophy: Take 10 coins in the first 4 seconds",
    "*** Trophy: Cross level 1 without jumping",
    "*** Trophy: Hold 25 coins",
    "*** Trophy: Head in the clouds",
    "*** Trophy: Win the game",
    "Finished in 15.00 s",
    "*** Trophy: Head in the clouds",
    "*** Trophy: Win the game",
    "Finished in 15.00 s, with a load",
  ]

  expect output.contains("kept(2)    Head in the clouds\nmended(3)  Hold 25 coins")
}
