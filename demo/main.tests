import system { FakeLog, FakeStdout }

test "the demo counts the forecasts that the longer average can't make at first" {
  var stdout = FakeStdout.new()
  code = with Console = edit stdout, Log = FakeLog.new() { main() }
  expect code == 0
  expect stdout.out.starts_with("Horizon 1: compared on 309 of 320 targets (11 lacking a forecast)")
}
