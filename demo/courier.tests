import system { FakeStdout }

test "a tighter limit opens a second site" {
  var stdout = FakeStdout.new()
  with Console = edit stdout { expect main() == 0 }
  expect stdout.out.utf8_lossy() == """
    limit 3: open [0] for 48, leaving out [2]
      client 2 goes outside
      losing 0 sends out [1], over the limit
    limit 2: open [0, 2] for 57, leaving out []
      client 2 goes to site 2
      losing 0 sends out [1], within the limit
      losing 2 sends out [2], over the limit

    """
}
