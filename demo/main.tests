import system { FakeLog, FakeStdout }

test "the demo tells its story, whatever delays are drawn" {
  var stdout = FakeStdout.new()
  code = with Console = edit stdout, Log = FakeLog.new() { main() }
  expect code == 0
  expect stdout.out.utf8_lossy() == """
     time  event                                 querier    forwarded
       1s  Ann wants the goal and pitch cameras  gateway 1  only goal, pitch
       1s  Bob wants all but ads and goal        gateway 1  all but ads
      60s  Bob leaves                            gateway 1  all but ads
      62s  Only Ann answered the check           gateway 1  only goal, pitch
      62s  Gateway 1 dies                        nobody     only goal, pitch
     300s  Gateway 2 has taken over              gateway 2  only goal, pitch
     300s  Ann vanishes without a word           gateway 2  only goal, pitch
     570s  Her interest has timed out            gateway 2  nothing

    """
}
