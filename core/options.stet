// How much work a call may do.

pub data Options {
  // The most openings, closings and swaps that each search may make. With none, it always settles.
  max_moves: Size? = none,
  // How long `solve` looks for any way to serve enough clients within max_open, when there's no
  // obvious one. The default is a few seconds' worth. Each restart may use a tenth as much again.
  max_cover_work: Size = 1_000_000_000,
  // The most rounds to spend on raising the lower bound. It's a true bound however few there are,
  // and nothing else in the plan depends on them. Restarts take 500 rounds of their own to choose
  // their starts, which the bound shares. So to save that time, set `restarts` to 0 as well.
  bound_rounds: Size = 500,
  // How many more times `solve` searches, from other starts. It stops once it reaches the bound.
  // While the gap is over 5%, every second restart looks for a start that avoids what's dear, so
  // raise this if the gap stays wide.
  restarts: Size = 8,
  seed: Int = 0,  // Decides those starts.
}
