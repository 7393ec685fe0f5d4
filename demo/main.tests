import system { FakeLog, FakeStdout }

test "the panel reads the alarm before and after it moves" {
  var stdout = FakeStdout.new()
  code = with Console = edit stdout, Log = FakeLog.new() { main() }
  expect code == 0
  expect stdout.out.utf8_lossy().lines() == [
    "Collecting, with 16 bytes free",
    `  after 0 steps, the panel reads "too warm: 8.8 C" at address 992`,
    `  after 111 steps, the panel reads "too warm: 8.8 C" at address 44`,
    "  after 237 steps, 1552 bytes are recovered",
    "  1568 bytes are free, from address 480",
    "Collecting, with 0 bytes free",
    `  after 0 steps, the panel reads "too warm: 8.8 C" at address 44`,
    "  after 222 steps, 1392 bytes are recovered",
    "  1392 bytes are free, from address 656",
  ]
}
