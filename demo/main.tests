import system { FakeLog, FakeStdout }

test "each address is traced to the function that starts at or before it" {
  var stdout = FakeStdout.new()
  with Console = edit stdout, Log = FakeLog.new() { main() }
  expect stdout.out.utf8_lossy().lines() == [
    "000000000010 is before every function",
    "000000401234 is parse+52",
    "7ffff7a00008 is plugin+8",
    "still loaded: main",
    "still loaded: render",
  ]
}
