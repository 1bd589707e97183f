import system { FakeLog, FakeStdout }

test "the demo reports the town's totals and its one border" {
  var stdout = FakeStdout.new()
  code = with Console = edit stdout, Log = FakeLog.new() { main() }
  expect code == 0
  expect stdout.out.utf8_lossy().ends_with("""
    West serves 1762.5 m, of which 800.0 m is near
    Station serves 562.5 m, of which 500.0 m is near
    1025.0 m is unserved
    West and Station meet 62.5 m along Station Road

    """)
}
