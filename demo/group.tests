import system { FakeLog, FakeStdout }

test "the README's session prints what its comments say" {
  var stdout = FakeStdout.new()
  code = with Console = edit stdout, Log = FakeLog.new() { main() }
  expect code == 0
  expect stdout.out.utf8_lossy().lines() == [
    "Intro, Drift, Ember, Tide, Outro",
    "1 to 2",
    "Intro, Drift, Outro",
    "Intro, Drift, Ember, Tide, Outro",
  ]
}
