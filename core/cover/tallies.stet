// The cover searches keep tallies of their work, and scores that steer them. These are the only
// sums in the package that aren't proved to fit, so they all go through here.

pub inline fn add(edit tally: Int, amount: Int) {
  claim tally == old tally + amount

  tally = tally.checked_add(amount) else overflowed()
}

pub fn overflowed() -> never { panic("a tally in the search for a cover has passed 2^63") }
