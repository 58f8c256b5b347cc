import system { FakeLog, FakeStdout }

fn printed_lines() -> List<Text> {
  var stdout = FakeStdout.new()
  code = with Console = edit stdout, Log = FakeLog.new() { main() }
  expect code == 0
  output = stdout.out.utf8_lossy()
  output.lines().map(line => "{line}")
}

test "the battery goes flat on the fourth day, and the final upload is still sent" {
  expect printed_lines()[9..12] == [
    "        96       0 J      60 J    5241 J   26080 J    2047 J    2563 J         0",
    "The final upload was sent, with 11 J to spare.",
    "",
  ]
}

test "with a floor on the map, the other apps last all four days" {
  expect printed_lines()[20..] == [
    "The map was cut off after 60 hours.",
    "        72    4393 J      60 J    5184 J   21736 J    2032 J    2546 J        72",
    "        84    2766 J      60 J    6048 J   21736 J    2371 J    2970 J        72",
    "        96    1139 J      60 J    6912 J   21736 J    2710 J    3395 J        72",
    "The final upload was sent, with 5 J to spare.",
  ]
}
