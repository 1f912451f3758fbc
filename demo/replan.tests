import system { FakeStdout }

test "each loss gets its own plan or a reason" {
  var stdout = FakeStdout.new()
  with Console = edit stdout { expect main() == 0 }
  expect stdout.out.utf8_lossy() == """
    open [0] for 48
    without [0]: open [2] for 79
    without [0, 2]: open [1] for 95
    without [0, 1, 2]: no site is allowed to serve client 0

    """
}
