import system { FakeLog, FakeStdout }

test "the boundary follows the traffic, and stays put in between" {
  var stdout = FakeStdout.new()
  code = with Console = edit stdout, Log = FakeLog.new() { main() }
  expect code == 0
  expect stdout.out.utf8_lossy() == """
    Staff watch the dashboard
      minute 1: saves 248.0s for 3.1s
        totals -> eager
        dashboard -> eager
    A sale floods in
      minute 1: saves 25.5s for 1.0s
        dashboard -> on_demand
    Everyone reads the report
      minute 21: saves 22.7s for 5.2s
        report -> eager

    """
}
