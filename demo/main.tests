import system { FakeLog, FakeStdout }

test "the demo reaches the best latency, and names the four settings that matter" {
  var stdout = FakeStdout.new()
  code = with Console = edit stdout, Log = FakeLog.new() { main() }
  expect code == 0
  expect stdout.out.utf8_lossy().lines() == [
    "600 pairs: 55 moves kept, 9 undone",
    "latency: 23.0 ms -> 10.0 ms",
    "the settings that seem to matter:",
    "  fill_factor = 0.85",
    "  compress = 1",
    "  threads = 11",
    "  cache_mb = 1821",
  ]
}
