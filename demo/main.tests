import system { FakeLog, FakeStdout }

test "the careless upload is rejected, and the other opens the vent as the day warms" {
  var stdout = FakeStdout.new()
  code = with Console = edit stdout, Log = FakeLog.new() { main() }
  expect code == 0
  expect stdout.out.utf8_lossy().lines() == [
    "Rejected: instruction 1 may index outside buffer 0, of size 4: its index is 0 to 4",
    "  There, slot is 0 to 4, and count is 0 to 4.",
    "Accepted.",
    "  At 14 degrees, the vent is 0% open.",
    "  At 17 degrees, the vent is 0% open.",
    "  At 21 degrees, the vent is 0% open.",
    "  At 26 degrees, the vent is 10% open.",
    "  At 30 degrees, the vent is 50% open.",
    "  At 33 degrees, the vent is 90% open.",
  ]
}
