import system { FakeLog, FakeStdout }

test "the session loses its clip-on, and ends with a break report and a ram that hasn't lunged" {
  var stdout = FakeStdout.new()
  code = with Console = edit stdout, Log = FakeLog.new() { main() }
  expect code == 0
  expect stdout.out.utf8_lossy().lines().last_items(5) == [
    "The clip-on slipped at 3.895s.",
    "The beam broke at 15.843s, after 4 cycles.",
    "  It carried 17896 N, in force control.",
    "  The travel was 4.289 mm then.",
    "  A second later it's 4.289 mm.",
  ]
}
