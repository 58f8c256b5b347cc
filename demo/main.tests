import system { FakeLog, FakeStdout }

test "the battery goes flat on the fourth day, and the final upload is still sent" {
  var stdout = FakeStdout.new()
  code = with Console = edit stdout, Log = FakeLog.new() { main() }
  output = stdout.out.utf8_lossy()
  expect code == 0
  expect output.lines()[9..] == [
    "        96       0 J      60 J    5241 J   26080 J    2047 J    2563 J         0",
    "The final upload was sent, with 11 J to spare.",
  ]
}
