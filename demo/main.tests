import system { FakeLog, FakeStdout }

// These p-values were worked out with Python's integers.
test "the demo ranks its categories, and finds a p-value too small for any float" {
  var stdout = FakeStdout.new()
  code = with Console = edit stdout, Log = FakeLog.new() { main() }
  expect code == 0
  expect stdout.out.utf8_lossy().lines() == [
    "1  ribosome    5.21e-406  enriched",
    "2  cell cycle  2.36e-5    enriched",
    "3  DNA repair  2.60e-2    enriched",
    "4  autophagy   7.58e-2    -",
    "5  olfaction   9.84e-1    -",
  ]
}
