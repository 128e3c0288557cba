import system { FakeLog, FakeStdout }

test "the relay's demo tells its story, whatever delays are drawn" {
  var stdout = FakeStdout.new()
  code = with Console = edit stdout, Log = FakeLog.new() { main() }
  expect code == 0
  expect stdout.out.utf8_lossy() == """
      1s  The bar wants goal, pitch
      1s    bar: started goal, pitch
      1s    upstream: started goal, pitch
      5s  The lounge wants crowd, goal
      5s    lounge: started crowd, goal
      5s    upstream: started crowd
    300s  The goal camera goes to: bar, lounge
    300s  The bar wants nothing
    302s    bar: stopped goal, pitch
    304s    upstream: stopped pitch
    400s  The lounge closes
    400s    lounge: stopped crowd, goal
    402s    upstream: stopped crowd, goal

    """
}
