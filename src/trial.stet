// Measures how far a voxel is from a target, after a given number of each loop's repetitions. It
// takes one row of magnets after another straight there, by their effects, and keeps only sums.
//
// Those take up to 16 bytes for each run of an inner loop that's visited, in each job.

import ./effect { Effect, apply }
import ./factors { Magnets }
import ./field { Spot }
import ./judge { Judge }
import ./numbers { Count }
import ./plan { Part, depth_left }
import ./response { Response }
import ./rows { Row, State, zeros }
import ./steady { weighted_squares }
import ./voxel { Grid }

// What a trial measures from. That's the steady state, for each of a loop's runs. Or for just its
// first run, it's where this many more repetitions would leave the magnets.
pub type Target = steady | later(Count)

// The repetitions of a loop in which the loops inside it are looked at. Those are the `first` few,
// and the last too if it `skips` some that might differ from them.
pub data Visit { first: Count = 0, skips: Count = 0 }

// What a trial finds for one loop: how far it is from the target, and how far its skipped
// repetitions move the magnets.
pub data Seen { distances: Squares = Squares {}, skipped: Squares = Squares {} }

// `tries` has the number of repetitions for each loop, or none for one that isn't to be measured.
pub fn measure(
  judge: Judge,
  target: Target,
  tries: [Count?],
  visits: [Visit],
  spot: Spot,
  grid: Grid,
) -> List<Seen> {
  require tries.size == judge.plan.loops.size, visits.size == tries.size
  claim result.size == tries.size
  claim never panics except ["deep recursion"]

  jobs = judge.share_out(spot, grid, rows => {
    claim result.size == tries.size

    var trial = Trial(judge, target, tries, visits)
    for row in 0..rows.count { trial.add_row(rows.magnets(row)) }
    take trial.seen
  })

  List.filled_by(tries.size, index => {
    var total = Seen {}
    for seen in jobs {
      total.distances.add_all(seen[index].distances)
      total.skipped.add_all(seen[index].skipped)
    }

    total
  })
}

// Squared distances, with a sum for each of a loop's runs. Every row goes through the same runs.
pub type Squares { pub readonly sums: List<F64> = [], run: Size = 0 } where run <= sums.size

fn Squares.add(edit self, square: F64) {
  if @run < @sums.size { @sums[@run] += square } else { @sums.push(square) }
  @run += 1
}

fn Squares.add_all(edit self, other: Squares) {
  @run = 0
  for square in other.sums { @add(square) }
}

// Takes rows of magnets through the plan. Each list has an item for each loop.
type Trial {
  judge: read Judge,
  target: Target,
  tries: [Count?],
  visits: [Visit],
  seen: List<Seen>,
  // These are the current row's.
  response: Response,
  steady: List<State>,
  weight: Row = zeros,
  has_pulsed: Bool = false,
}
  where response.points.shape == judge.plan.shape
    and tries.size == judge.plan.loops.size
    and visits.size == tries.size
    and seen.size == tries.size
    and steady.size == tries.size

fn Trial.new(judge: Judge, target: Target, tries: [Count?], visits: [Visit]) -> Trial {
  require tries.size == judge.plan.loops.size, visits.size == tries.size
  claim result.seen.size == tries.size

  (seen, steady) = (List.filled(tries.size, Seen {}), List.filled(tries.size, State {}))
  Trial { judge, target, tries, visits, seen, steady, response: Response(judge.plan) }
}

fn Trial.add_row(edit self, magnets: Magnets) {
  claim @seen.size == old @seen.size
  claim never panics except ["deep recursion"]

  (plan, tissues) = (@judge.plan, @judge.tissues)
  @response.points.set(plan, tissues, magnets)
  @response.find_repetitions(plan, tissues)
  for index, edit steady in @steady { steady = @response.steady_state(plan, index) }
  (@weight, @has_pulsed) = (magnets.weight, false)
  for edit seen in @seen { (seen.distances.run, seen.skipped.run) = (0, 0) }

  var states = [State {}]
  @walk(plan.parts, edit states)
}

// allow(deep-input): it goes only as deep as the sequence's repeats nest.
fn Trial.walk(edit self, parts: [Part], edit states: [State; 1]) {
  require parts.all(part => part.fits(@judge.plan.shape, @judge.plan.loops.size))
  require @response.repetitions.size >= @judge.plan.loops.size
  claim identical(@judge, old @judge) and identical(@response, old @response)
  claim never panics except ["deep recursion"]
  claim terminates
  decreases depth_left(parts, @judge.plan.loops.size)

  plan = @judge.plan
  for part in parts {
    :repeat(index) = part else {
      @response.carry(plan, @judge.tissues, part, edit states)
      @has_pulsed = @has_pulsed or (part is :run(run) and run.steps.any(it => it.flip is not none))
      continue
    }

    // The magnets stay exactly at rest, where rounding in the loop's effect wouldn't leave them.
    if not @has_pulsed and not plan.loops[index].has_pulse { continue }

    if @tries[index] is some(count) {
      reached = repeated(@response.repetitions[index], count, states[0])
      goal = match @target {
        :steady => @steady[index]
        :later(more) => repeated(@response.repetitions[index], more, reached)
      }

      @seen[index].distances.add(weighted_squares(reached, goal, @weight))
    }

    (repeat, visit) = (plan.loops[index], @visits[index])
    for _ in 0..visit.first { @walk(repeat.body, edit states) }

    if visit.skips == 0 {
      apply(@response.repetitions[index], repeat.count - visit.first, edit states)
    } else {
      before_last = repeated(@response.repetitions[index], visit.skips, states[0])
      @seen[index].skipped.add(weighted_squares(states[0], before_last, @weight))
      states[0] = before_last
      @walk(repeat.body, edit states)
    }

    @has_pulsed = true
  }
}

fn repeated(repetition: Effect, count: Count, start: State) -> State {
  var states = [start]
  apply(repetition, count, edit states)
  states[0]
}
