// Chooses which of an inner loop's runs a trial visits (src/trial.stet).
//
// There may be thousands. But the first or the last is usually too far from the target, or else the
// first few show that the rest can't be. So more are visited only while there's doubt.

import ./field { Spot }
import ./judge { Judge }
import ./numbers { Count }
import ./steady { is_near }
import ./trial { Seen, Target, Visit }
import ./voxel { Grid }

// For each loop, whether the voxel is within `distance` of the target after that many repetitions,
// in every run. It's true for one that isn't tried.
pub fn are_within(
  judge: Judge,
  distance: F64,
  target: Target,
  tries: [Count?],
  spot: Spot,
  grid: Grid,
) -> List<Bool> {
  require tries.size == judge.plan.loops.size
  claim result.size == tries.size
  claim never panics except ["deep recursion"]

  var verdicts = List.filled(tries.size, true), in_doubt = copy tries
  for bits in 0..=60 by 2 {
    if in_doubt.all(count => count is none) { break }

    visits = choose_visits(judge, target, in_doubt, 1 << bits)
    seen = trial.measure(judge, target, in_doubt, visits, spot, grid)
    for at, unseen in unseen_changes(judge, visits, seen) {
      if in_doubt[at] is none { continue }

      squares = seen[at].distances.sums
      verdicts[at] = squares.all(square => is_near(square, distance))
      is_sure = unseen == 0.0 or squares.all(square => square.sqrt() + unseen <= distance)
      if is_sure or not verdicts[at] { in_doubt[at] = none }
    }
  }

  verdicts
}

// Visits about the `most` first repetitions of each loop that has a tried one inside it.
fn choose_visits(judge: Judge, target: Target, tries: [Count?], most: Count) -> List<Visit> {
  require tries.size == judge.plan.loops.size
  claim result.size == tries.size

  var visits = List.filled(tries.size, Visit {})
  for index, repeat in reverse judge.plan.loops {
    is_entered = repeat.body.any(
      part => part is :repeat(inner) and (tries[inner] is not none or visits[inner].first > 0)
    )
    if not is_entered { continue }

    // Once the tissue has forgotten how it entered the loop, the rest are all alike. With no pulse,
    // each starts nearer to rest than the first.
    periods = if target is :steady and repeat.has_pulse {
      judge.memory.periods(repeat.period)
    } else {
      1.0
    }

    unlike = periods.to_int(0, repeat.count) else repeat.count

    // Skipping only a few wouldn't repay looking again.
    visits[index] = if most < unlike / 8 {
      Visit { first: most, skips: repeat.count - most - 1 }
    } else {
      Visit { first: unlike }
    }
  }

  visits
}

// For each loop, the most that its distance in a skipped run can exceed those that were seen.
//
// If the skipped repetitions move the voxel by m and bring it nearer to its steady state by a share
// s, it was at most m / s from there. Any two of them then start within twice that of each other.
fn unseen_changes(judge: Judge, visits: [Visit], seen: [Seen]) -> List<F64> {
  require visits.size == judge.plan.loops.size, seen.size == visits.size
  claim result.size == visits.size

  var changes = List.filled(visits.size, 0.0)
  for index, repeat in judge.plan.loops {
    var change = changes[index]
    if seen[index].skipped.sums.max() is some(square) {
      share = 1.0 - judge.memory.kept(F64(visits[index].skips) * repeat.period.float_seconds())
      change += 2.0 * square.sqrt() / share
    }

    for part in repeat.body {
      if part is :repeat(inner) { changes[inner] = change }
    }
  }

  changes
}
