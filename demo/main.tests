import system { FakeLog, FakeStdout }

test "the demo shows each verdict" {
  var stdout = FakeStdout.new()
  code = with Console = edit stdout, Log = FakeLog.new() { main() }
  expect code == 0
  expect stdout.out.utf8_lossy().lines() == [
    "CLK: clean (4-6 passed)",
    "RST: confirmed_open (7-10 failed)",
    "TX: unresolved(no_untried_pair)",
  ]
}
