// Takes cheap looks at a voxel on coarse grids, before its notes are narrowed down on a fine one.
//
// If a tissue is slow, a steady state may take millions of magnets to trace. But it takes far fewer
// to see a voxel move, and that usually shows either that it won't settle or that it soon stops.

import ./field { Spot }
import ./judge { Judge }
import ./needed { Needed, runs_out, too_many }
import ./numbers { Count }
import ./plan { Loop }
import ./visits { are_within }
import ./voxel { Grid }

// A voxel that's moved no further than this by more repetitions is at its steady state, as nearly
// as rounding can tell.
const stillness = 1.0e-14

// Returns a grid that's fine enough for the loops which may settle, and marks those that can't.
pub fn survey(judge: Judge, spot: Spot, edit needed: [Needed]) -> Grid {
  require needed.size == judge.plan.loops.size
  claim never panics except ["deep recursion"]

  (loops, finest) = (judge.plan.loops, judge.orders.steady_grid())
  for ahead in [1, 1 << 4, 1 << 8, 1 << 12, 1 << 16, 1 << 20] {
    grid = judge.orders.extended_grid(2 * ahead)
    is_cheap = 4 * grid.size <= finest.size

    // The first look is always worth taking, since it can save all of a loop's trials.
    if not is_cheap and ahead > 1 { break }

    // A voxel that ends within tolerance can never move by more than twice that.
    ends = List.filled_by(loops.size, at => if_surveyed(loops[at], needed[at], loops[at].count))
    verdicts = are_within(judge, 2.0 * judge.tolerance, :later(ahead), ends, spot, grid)
    for at, may_settle in verdicts {
      if not may_settle { needed[at] = too_many(loops[at].count) }
    }

    if not is_cheap { break }
    tries = List.filled_by(loops.size, at => if_surveyed(loops[at], needed[at], ahead))
    if not are_within(judge, stillness, :later(ahead), tries, spot, grid).has(false) { return grid }
  }

  finest
}

// A loop with no pulse has rest for its steady state, which takes no finer grid.
inline fn if_surveyed(repeat: Loop, needed: Needed, repetitions: Count) -> Count? {
  if repeat.has_pulse and not runs_out(needed, repeat.count) { repetitions } else { none }
}
