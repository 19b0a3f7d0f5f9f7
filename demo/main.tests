import system { FakeLog, FakeStdout }

test "the digger finds the gems beside the tunnel, and learns of no others" {
  var stdout = FakeStdout.new()
  code = with Console = edit stdout, Log = FakeLog.new() { main() }
  expect code == 0

  lines = stdout.out.utf8_lossy().lines().map(line => line.last_bytes(16) + "")
  expect lines.last_items(7) == [
    "################",
    "################",
    "####*###########",
    "..........######",
    "##*####**#######",
    "################",
    "################",
  ]
}
