import system { FakeStdout }

test "it prints what README.md shows" {
  var stdout = FakeStdout.new()
  with Console = edit stdout { expect main() == 0 }
  expect stdout.out.utf8_lossy() == """
    open [0, 2] for 37, and nothing beats 37
    client 2 goes to site 2
    losing site 0 adds 34 and strands []
    losing site 2 adds 0 and strands [2]

    """
}
