// Counts the repetitions that loops take to reach their steady states, when spots are voxels.
//
// A voxel's distance is a mean over all of its magnets, which may be too many to keep. So each
// tissue's voxel at each spot goes through these steps:
// 1. If there's only one loop, a look ahead may be enough (src/lookahead.stet).
// 2. A survey rules out loops that can't settle, and chooses a grid (src/survey.stet).
// 3. Each trial tells whether some number of repetitions is enough (src/visits.stet and
//    src/trial.stet). A repetition never takes a magnet further from its steady state, so a few
//    trials find the first number that is.

import parallel
import ./field { Spot }
import ./jobs { wanted_jobs }
import ./judge { Judge }
import ./lookahead { Lookahead }
import ./needed { Bounds, Needed, note_for, too_many }
import ./plan { Plan }
import ./rows { lanes }
import ./sequence { Sequence }
import ./survey { survey }
import ./tissue { Tissue }
import ./visits { are_within }
import ./voxel { Grid }

// For each tissue in turn, the note on each of the plan's loops.
pub fn find(
  sequence: Sequence,
  plan: Plan,
  tissues: [Tissue],
  spots: [Spot],
  tolerance: F64,
) -> List<Int?> {
  claim result.size == tissues.size * plan.loops.size
  claim never panics except ["deep recursion"]

  if plan.loops.is_empty() or tissues.is_empty() { return [] }

  per_share = max(spots.size.ceil_div(wanted_jobs.ceil_div(tissues.size)), 1)
  shares = spots.chunks(per_share).list()
  lookahead = Lookahead.of(plan)
  found = parallel.map(tissues, tissue => {
    tissue_notes(Judge(sequence, plan, tissue, tolerance), shares, lookahead)
  })

  var notes = List<Int?>()
  for at, more in found {
    invariant notes.size == at * plan.loops.size

    notes.extend(more)
  }

  notes
}

// Whether the look ahead, if there is one, was made for the judge's plan.
fn suits(lookahead: Lookahead?, judge: Judge) -> Bool { lookahead?.is_for(judge.plan) else true }

fn tissue_notes(judge: Judge, shares: [[Spot]], lookahead: Lookahead?) -> List<Int?> {
  require suits(lookahead, judge)
  claim result.size == judge.plan.loops.size
  claim never panics except ["deep recursion"]

  found = parallel.map(shares, share => slowest(judge, share, lookahead))
  var needed = List.filled(judge.plan.loops.size, Needed(0))
  for more in found {
    for at, edit most in needed { most = max(most, more[at]) }
  }

  List.filled_by(needed.size, at => note_for(needed[at], judge.plan.loops[at].count))
}

// The most repetitions that any of these spots needs in each loop.
fn slowest(judge: Judge, spots: [Spot], lookahead: Lookahead?) -> List<Needed> {
  require suits(lookahead, judge)
  claim result.size == judge.plan.loops.size
  claim never panics except ["deep recursion"]

  var needed = List.filled(judge.plan.loops.size, Needed(0))
  for spot in spots {
    if lookahead is some(it) and it.decides(judge, spot, edit needed[0]) { continue }

    grid = survey(judge, spot, edit needed)

    // A coarse grid usually gives the same answer. It's only a guess, which saves trials.
    var guesses = copy needed
    if grid.size > 2 * lanes {
      guesses = narrow(judge, needed, needed, spot, grid.thinned())
    }

    needed = narrow(judge, needed, guesses, spot, grid)
  }

  needed
}

// For each loop, the first number of repetitions from `least` on that's enough.
fn narrow(
  judge: Judge,
  least: [Needed],
  guesses: [Needed],
  spot: Spot,
  grid: Grid,
) -> List<Needed> {
  require least.size == judge.plan.loops.size, guesses.size == least.size
  claim result.size == least.size
  claim never panics except ["deep recursion"]
  claim terminates

  var bounds = List.filled_by(least.size, at => {
    Bounds { low: least[at], high: too_many(judge.plan.loops[at].count) }
  })

  // Each trial narrows every loop's bounds, so the later ones seldom need any more.
  for index in 0..least.size {
    invariant bounds.size == least.size

    while bounds[index].low < bounds[index].high {
      decreases max(bounds[index].high - bounds[index].low, 0)

      tries = List.filled_by(least.size, at => bounds[at].next_try(guesses[at]))
      verdicts = are_within(judge, judge.tolerance, :steady, tries, spot, grid)
      bounds = List.filled_by(least.size, at => bounds[at].narrowed(guesses[at], verdicts[at]))
    }
  }

  bounds.map(it => it.low)
}
