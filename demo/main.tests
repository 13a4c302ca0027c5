import system { FakeLog, FakeStdout }

// The three chances were worked out by hand. Adapting gives 0.6 + 0.3 * 0.8 + 0.1 * 0.75.
test "adapting at the junction beats both roads" {
  var stdout = FakeStdout.new()
  code = with Console = edit stdout, Log = FakeLog.new() { main() }
  expect code == 0
  expect stdout.out.utf8_lossy() == """
    At home, by minutes left:
      0 to 24: hopeless
      25 to 41: take the high street
      42 to 90: take the train
    At the junction, by minutes left:
      0 to 14: hopeless
      15 to 23: take the motorway
      24 to 90: take the back road

    Leaving home with 40 minutes, or to be 95% sure:
      adapting: 91.5% on time, or allow 42 minutes
      always the motorway: 75.0% on time, or allow 60 minutes
      always the back road: 84.0% on time, or allow 44 minutes

    """
}
