import system { FakeLog, FakeStdout }

test "Ann and Bob converge, and her undo keeps his edit" {
  var stdout = FakeStdout.new()
  code = with Console = edit stdout, Log = FakeLog.new() { main() }
  expect code == 0
  expect stdout.out.utf8_lossy().lines() == [
    "Both start with: the cat sat",
    "Ann has: the *fat *[red cat] sat",
    "Bob has: the [blue cat sat] down",
    "Ann merges: the *fat *[red cat][blue  sat] down",
    "Bob merges: the *fat *[red cat][blue  sat] down",
    "Bob's cursor moves from 16 to 20",
    "Ann undoes: the [blue cat sat] down",
  ]
}
