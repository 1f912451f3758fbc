// Runs the searches for a cover, within a limit on their work.

import ./coverage { Coverage, missed }
import ./exhaustive { Exhaustive }
import ./tallies
import ./trading { Style, Trading }

// Only a max_open that's too low for the clients that have to be served, or nearly so, can lead to
// one of these.
pub type NoPlan = impossible | gave_up

NoPlan is Shown {
  fn text(self) -> Text {
    match self {
      :impossible => "no choice of sites within max_open can serve enough clients"
      :gave_up =>
        "max_cover_work ran out before a way was found to serve enough clients within max_open"
    }
  }
}

// The searches share the work evenly, since any may be the one that finishes. Annealing only joins
// in if there's an allowance.
pub fn find_cover(coverage: Coverage, max_work: Size) -> List<Size> fails NoPlan {
  require not coverage.needs.is_empty()
  proved require coverage.is_sound() and missed([], coverage.needs) > coverage.allowance
  claim never panics except [tallies.overflowed]
  claim terminates
  claim if succeeds { coverage.is_cover(result) }
  claim if fails :impossible { coverage.has_no_cover() }

  if coverage.room == 0 { fail :impossible }
  var exhaustive = Exhaustive.new(coverage)
  var pressing = Trading.new(coverage, :pressing)
  var annealing = Trading.new(coverage, :annealing)
  while i128(exhaustive.work) + pressing.work + annealing.work < max_work {
    decreases max_work - exhaustive.work - pressing.work - annealing.work

    // The exhaustive search has skipped no cover, which is what makes its verdict right.
    invariant exhaustive.is_sound() and exhaustive.coverage == coverage

    if pressing.work < exhaustive.work {
      if pressing.step() is some(sites) { return sites }
      continue
    }

    if coverage.allowance > 0 and annealing.work < exhaustive.work {
      if annealing.step() is some(sites) { return sites }
      continue
    }

    match exhaustive.step() {
      :searching => {}
      :found(sites) => return sites
      :impossible => fail :impossible
    }
  }

  fail :gave_up
}

// Trades these sites for others until they serve enough clients, or the work runs out.
pub fn trade_for_cover(coverage: Coverage, start: [Size], max_work: Size) -> List<Size>? {
  proved require coverage.is_sound() and start.size <= coverage.room
  proved require every site in start { site < coverage.clients_of.size }
  proved require coverage.avoids_ruled_out(start)
  claim never panics except [tallies.overflowed]
  claim terminates
  claim if result is some(cover) { coverage.is_cover(cover) }

  if coverage.room == 0 { return none }
  styles: List<Style> = if coverage.allowance > 0 { [:annealing, :pressing] } else { [:pressing] }
  for style in styles {
    var trading = Trading.new(coverage, style)
    trading.start_from(start)
    while trading.work < max_work / styles.size {
      decreases max_work - trading.work

      if trading.step() is some(cover) { return cover }
    }
  }

  none
}
