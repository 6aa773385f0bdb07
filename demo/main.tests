import system { FakeLog, FakeStdout }

test "the second page carries on in the middle of a tie" {
  var stdout = FakeStdout.new()
  code = with Console = edit stdout, Log = FakeLog.new() { main() }
  expect code == 0
  expect stdout.out.utf8_lossy().lines() == [
    "A week or two in spring:",
    "  2027-05-12 to 2027-05-26  $303.00",
    "  2027-05-26 to 2027-06-09  $313.00",
    "  2027-05-04 to 2027-05-12  $318.00",
    "More:",
    "  2027-05-26 to 2027-06-03  $318.00",
    "  2027-03-24 to 2027-04-07  $323.00",
    "  2027-05-05 to 2027-05-12  $323.00",
  ]
}
