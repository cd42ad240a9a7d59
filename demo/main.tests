import system { FakeLog, FakeStdout }

const expected: [u8] = embed "expected.txt"

test "the demo explains each of the bar's labels" {
  var stdout = FakeStdout.new()
  code = with Console = edit stdout, Log = FakeLog.new() { main() }
  expect code == 0
  expect stdout.out == expected
}
