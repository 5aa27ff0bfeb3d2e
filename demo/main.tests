import system { FakeLog, FakeStdout }

test "the demo wins four trophies, and the friend only the one that was still to be played for" {
  var stdout = FakeStdout.new()
  code = with Console = edit stdout, Log = FakeLog.new() { main() }
  expect code == 0
  output = stdout.out.utf8_lossy()
  expect output.lines().filter(line => line.starts_with("***") or line.starts_with("Finished")) == [
    "*** Trophy: Take 10 coins in the first 4 seconds",
    "*** Trophy: Cross level 1 without jumping",
    "*** Trophy: Hold 25 coins",
    "*** Trophy: Touch the clouds 4 times in one life",
    "Finished in 15.00 s",
    "*** Trophy: Touch the clouds 4 times in one life",
    "Finished in 15.00 s, with a load",
  ]
}
