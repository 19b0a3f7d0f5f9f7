import system { FakeLog, FakeStdout }

// Returns what the client is told of the east chunk, in the picture under a title.
fn seen_under(title: Str) -> List<Text> {
  var stdout = FakeStdout.new()
  code = with Console = edit stdout, Log = FakeLog.new() { main() }
  expect code == 0

  text = stdout.out.utf8_lossy()
  lines = text.lines()
  start = lines.find_where(line => line.starts_with(title)) else panic("there's no such picture")
  lines[start + 1..start + 8].map(line => line.last_bytes(16) + "")
}

test "the digger finds the gems beside the tunnel, and learns of no others" {
  expect seen_under("Ten digs later") == [
    "################",
    "################",
    "####*###########",
    "..........######",
    "==*====**=======",
    "================",
    "================",
  ]
}

test "gems that are covered or buried show their hosts, before and after saving" {
  expect seen_under(each("The tunnel's end", "The east chunk is saved")) == [
    "################",
    "################",
    "################",
    "....############",
    "==*=============",
    "================",
    "================",
  ]
}
