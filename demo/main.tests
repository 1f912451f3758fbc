import system { FakeStdout }

test "the bakery needs two depots, and does better with three" {
  var stdout = FakeStdout.new()
  with Console = edit stdout { main() }
  expect stdout.out.utf8_lossy() == """
    With at most 1 depot:
      no choice of sites within max_open can serve enough clients
    With at most 2 depots:
      It costs 2742, and no plan can cost less than 2742.
      The Ashby depot serves Ashby, Brill, Fenwick.
        Losing it would add 1800, and cut off Fenwick.
      The Dunmoor depot serves Dunmoor, Eastry, Garth.
        Losing it would add 960, and cut off Eastry, Garth.
    With at most 3 depots:
      It costs 2303, and no plan can cost less than 2303.
      The Ashby depot serves Ashby, Brill.
        Losing it would add 1650, and cut off nobody.
      The Dunmoor depot serves Dunmoor, Eastry.
        Losing it would add 960, and cut off Eastry.
      The Fenwick depot serves Fenwick, Garth.
        Losing it would add 789, and cut off nobody.

    """
}
