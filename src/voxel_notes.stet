// Counts the repetitions that loops take to reach their steady states, when spots are voxels.
//
// A voxel's distance is a mean over all of its magnets, which may be too many to keep. So a trial
// names a number of repetitions for each loop, and takes one row of magnets after another straight
// there. A repetition never takes a magnet further from its steady state, so a few trials find the
// first number that's enough. A lone loop may need none, if a look ahead tells
// (src/lookahead.stet).

import parallel
import ./effect { Effect, apply }
import ./factors { SpotFactors, TissueFactors }
import ./field { Spot }
import ./kernel
import ./layout { Group }
import ./lookahead { Depth, Lookahead, depths, most_played }
import ./needed { Bounds, Needed, note_for, runs_out, too_many }
import ./numbers { Count }
import ./plan { Loop, Part, Plan, depth_left }
import ./response { Response }
import ./rows { Row, State, lanes, zeros }
import ./sequence { Sequence }
import ./steady { is_near, weighted_squares }
import ./tissue { Tissue }
import ./voxel { Grid, Point }
import ./winding { Memory, Orders }

// Enough to keep many cores busy. It's fixed, so that sums round alike on every machine.
const wanted_jobs = 32

// Fewer aren't worth a job of their own.
const min_rows_per_job = 256

fn rows_per_job(rows: Size) -> Size { max(rows.ceil_div(wanted_jobs), min_rows_per_job) }

// For each tissue in turn, the note on each of the plan's loops.
pub fn find(
  sequence: Sequence,
  plan: Plan,
  tissues: [Tissue],
  spots: [Spot],
  tolerance: F64,
) -> List<Int?> {
  claim result.size == tissues.size * plan.loops.size
  claim never panics except ["deep recursion"]

  if plan.loops.is_empty() or tissues.is_empty() { return [] }

  per_share = max(spots.size.ceil_div(wanted_jobs.ceil_div(tissues.size)), 1)
  shares = spots.chunks(per_share).list()
  lookahead = Lookahead.of(plan)
  found = parallel.map(tissues, tissue => {
    Judge(sequence, plan, tissue, tolerance).notes(shares, lookahead)
  })

  var notes = List<Int?>()
  for at, more in found {
    invariant notes.size == at * plan.loops.size

    notes.extend(more)
  }

  notes
}

// Judges one tissue's voxels.
type Judge {
  plan: read Plan,
  group: Group,
  tissues: TissueFactors,
  memory: Memory,
  orders: Orders,
  tolerance: F64,
} where tissues.shape == plan.shape and group.width == 1

fn Judge.new(sequence: Sequence, plan: Plan, tissue: Tissue, tolerance: F64) -> Judge {
  claim identical(result.plan, plan)

  (group, memory) = (Group([tissue], 1), Memory([tissue]))
  tissues = TissueFactors(plan, group.rates)
  Judge { plan, group, tissues, memory, orders: Orders(sequence, memory), tolerance }
}

fn Judge.notes(self, shares: [[Spot]], lookahead: Lookahead?) -> List<Int?> {
  require if lookahead is some(it) {
    it.shape == @plan.shape and @plan.loops.size == 1
  } else {
    true
  }

  claim result.size == @plan.loops.size
  claim never panics except ["deep recursion"]

  found = parallel.map(shares, share => @slowest(share, lookahead))
  var needed = List.filled(@plan.loops.size, Needed(0))
  for more in found {
    for at, edit most in needed { most = max(most, more[at]) }
  }

  List.filled_by(needed.size, at => note_for(needed[at], @plan.loops[at].count))
}

// The most repetitions that any of these spots needs in each loop.
fn Judge.slowest(self, spots: [Spot], lookahead: Lookahead?) -> List<Needed> {
  require if lookahead is some(it) {
    it.shape == @plan.shape and @plan.loops.size == 1
  } else {
    true
  }

  claim result.size == @plan.loops.size
  claim never panics except ["deep recursion"]

  var needed = List.filled(@plan.loops.size, Needed(0))
  for spot in spots {
    if lookahead is some(it) and @look_ahead(it, spot, edit needed[0]) { continue }

    grid = @survey(spot, edit needed)

    // A coarse grid usually gives the same answer. It's only a guess, which saves trials.
    var guesses = copy needed
    if grid.size > 2 * lanes { guesses = @narrow(needed, needed, spot, grid.thinned()) }
    needed = @narrow(needed, guesses, spot, grid)
  }

  needed
}

// Raises `needed` to what the spot is sure to need, and returns whether that's sure to be enough.
fn Judge.look_ahead(self, lookahead: Lookahead, spot: Spot, edit needed: Needed) -> Bool {
  require lookahead.shape == @plan.shape
  claim never panics

  if runs_out(needed, lookahead.count) { return true }
  if not lookahead.may_tell(@memory) { return false }

  for depth in depths {
    bounds = lookahead.bounds(@opening_squares(lookahead, spot, depth), @memory, @tolerance)
    needed = max(needed, bounds.low)
    if bounds.high <= needed { return true }
  }

  false
}

// The voxel's squared distances, as `Lookahead.bounds` takes them.
fn Judge.opening_squares(self, lookahead: Lookahead, spot: Spot, depth: Depth) -> List<F64> {
  require lookahead.shape == @plan.shape
  claim result.size == depth
  claim never panics

  (grid, spots) = (@orders.opening_grid(depth, lookahead.count), [Spot { ..spot, weight: 1.0 }])
  rows = grid.batch_count(spots, lanes)
  per_job = rows_per_job(rows)
  jobs = parallel.filled_by(rows.ceil_div(per_job), job => {
    var factors = SpotFactors(@plan)
    var squares = [0.0; most_played]
    var earlier = [State {}; most_played]
    for row in job * per_job..min((job + 1) * per_job, rows) {
      magnets = @group.magnets(grid.batch(spots, row, lanes))
      factors.set(@plan, @tissues, magnets)
      var states = [State {}]
      kernel.carry(lookahead.lead, @tissues, factors, edit states)
      for done in 0..depth {
        earlier[done] = states[0]
        kernel.carry(lookahead.body, @tissues, factors, edit states)
      }

      for done in 0..depth {
        squares[done] += weighted_squares(earlier[done], states[0], magnets.weight)
      }
    }

    squares
  })

  List.filled_by(depth, done => jobs.sum(squares => squares[done]))
}

// A voxel that's moved no further than this by more repetitions is at its steady state, as nearly
// as rounding can tell.
const stillness = 1.0e-14

// Returns a grid that's fine enough for the loops which may settle, and marks those that can't.
//
// If a tissue is slow, a steady state may take millions of magnets to trace. But it takes far fewer
// to see a voxel move, and that usually shows either that it won't settle or that it soon stops.
fn Judge.survey(self, spot: Spot, edit needed: [Needed]) -> Grid {
  require needed.size == @plan.loops.size
  claim never panics except ["deep recursion"]

  (loops, finest) = (@plan.loops, @orders.steady_grid())
  for ahead in [1, 1 << 4, 1 << 8, 1 << 12, 1 << 16, 1 << 20] {
    grid = @orders.extended_grid(2 * ahead)
    is_cheap = 4 * grid.size <= finest.size

    // The first look is always worth taking, since it can save all of a loop's trials.
    if not is_cheap and ahead > 1 { break }

    // A voxel that ends within tolerance can never move by more than twice that.
    ends = List.filled_by(loops.size, at => if_surveyed(loops[at], needed[at], loops[at].count))
    for at, may_settle in @are_within(2.0 * @tolerance, :later(ahead), ends, spot, grid) {
      if not may_settle { needed[at] = too_many(loops[at].count) }
    }

    if not is_cheap { break }
    tries = List.filled_by(loops.size, at => if_surveyed(loops[at], needed[at], ahead))
    if not @are_within(stillness, :later(ahead), tries, spot, grid).has(false) { return grid }
  }

  finest
}

// A loop with no pulse has rest for its steady state, which takes no finer grid.
inline fn if_surveyed(repeat: Loop, needed: Needed, repetitions: Count) -> Count? {
  if repeat.has_pulse and not runs_out(needed, repeat.count) { repetitions } else { none }
}

// For each loop, the first number of repetitions from `least` on that's enough.
fn Judge.narrow(self, least: [Needed], guesses: [Needed], spot: Spot, grid: Grid) -> List<Needed> {
  require least.size == @plan.loops.size, guesses.size == least.size
  claim result.size == least.size
  claim never panics except ["deep recursion"]
  claim terminates

  var bounds = List.filled_by(least.size, at => {
    Bounds { low: least[at], high: too_many(@plan.loops[at].count) }
  })

  // Each trial narrows every loop's bounds, so the later ones seldom need any more.
  for index in 0..least.size {
    invariant bounds.size == least.size

    while bounds[index].low < bounds[index].high {
      decreases max(bounds[index].high - bounds[index].low, 0)

      tries = List.filled_by(least.size, at => bounds[at].next_try(guesses[at]))
      verdicts = @are_within(@tolerance, :steady, tries, spot, grid)
      bounds = List.filled_by(least.size, at => bounds[at].narrowed(guesses[at], verdicts[at]))
    }
  }

  bounds.map(it => it.low)
}

// What a trial measures from. That's the steady state, for each of a loop's runs. Or for just its
// first run, it's where this many more repetitions would leave the magnets.
type Target = steady | later(Count)

// For each loop, whether the voxel is within `distance` of the target after that many repetitions.
// It's true for one that isn't tried.
//
// An inner loop may have thousands of runs. But the first or the last is usually too far away, or
// else the first few show that the rest can't be. So it looks at more only while there's doubt.
fn Judge.are_within(
  self,
  distance: F64,
  target: Target,
  tries: [Count?],
  spot: Spot,
  grid: Grid,
) -> List<Bool> {
  require tries.size == @plan.loops.size
  claim result.size == tries.size
  claim never panics except ["deep recursion"]

  var verdicts = List.filled(tries.size, true), in_doubt = copy tries
  for bits in 0..=60 by 2 {
    if in_doubt.all(count => count is none) { break }

    visits = @visits(target, in_doubt, 1 << bits)
    seen = @look(target, in_doubt, visits, spot, grid)
    for at, unseen in @unseen_changes(visits, seen) {
      if in_doubt[at] is none { continue }

      squares = seen[at].distances.sums
      verdicts[at] = squares.all(square => is_near(square, distance))
      is_sure = unseen == 0.0 or squares.all(square => square.sqrt() + unseen <= distance)
      if is_sure or not verdicts[at] { in_doubt[at] = none }
    }
  }

  verdicts
}

// The repetitions of a loop in which the loops inside it are looked at. Those are the `first` few,
// and the last too if it `skips` some that might differ from them.
data Visit { first: Count = 0, skips: Count = 0 }

fn Judge.visits(self, target: Target, tries: [Count?], most: Count) -> List<Visit> {
  require tries.size == @plan.loops.size
  claim result.size == tries.size

  var visits = List.filled(tries.size, Visit {})
  for index, repeat in reverse @plan.loops {
    is_entered = repeat.body.any(
      part => part is :repeat(inner) and (tries[inner] is not none or visits[inner].first > 0)
    )
    if not is_entered { continue }

    // Once the tissue has forgotten how it entered the loop, the rest are all alike. With no pulse,
    // each starts nearer to rest than the first.
    periods = if target is :steady and repeat.has_pulse {
      @memory.periods(repeat.period)
    } else {
      1.0
    }

    unlike = periods.to_int(0, repeat.count) else repeat.count

    // Skipping only a few wouldn't repay looking again.
    visits[index] = if most < unlike / 8 {
      Visit { first: most, skips: repeat.count - most - 1 }
    } else {
      Visit { first: unlike }
    }
  }

  visits
}

// For each loop, the most that its distance in a skipped run can exceed those that were seen.
//
// If the skipped repetitions move the voxel by m and bring it nearer to its steady state by a share
// s, it was at most m / s from there. Any two of them then start within twice that of each other.
fn Judge.unseen_changes(self, visits: [Visit], seen: [Seen]) -> List<F64> {
  require visits.size == @plan.loops.size, seen.size == visits.size
  claim result.size == visits.size

  var changes = List.filled(visits.size, 0.0)
  for index, repeat in @plan.loops {
    var change = changes[index]
    if seen[index].skipped.sums.max() is some(square) {
      share = 1.0 - @memory.kept(F64(visits[index].skips) * repeat.period.float_seconds())
      change += 2.0 * square.sqrt() / share
    }

    for part in repeat.body {
      if part is :repeat(inner) { changes[inner] = change }
    }
  }

  changes
}

// What a trial finds for one loop: how far it is from the target, and how far its skipped
// repetitions move the magnets.
data Seen { distances: Squares = Squares {}, skipped: Squares = Squares {} }

fn Judge.look(
  self,
  target: Target,
  tries: [Count?],
  visits: [Visit],
  spot: Spot,
  grid: Grid,
) -> List<Seen> {
  require tries.size == @plan.loops.size, visits.size == tries.size
  claim result.size == tries.size
  claim never panics except ["deep recursion"]

  spots = [Spot { ..spot, weight: 1.0 }]
  rows = grid.batch_count(spots, lanes)
  per_job = rows_per_job(rows)
  jobs = parallel.filled_by(rows.ceil_div(per_job), job => {
    claim result.size == tries.size

    var trial = Trial(self, target, tries, visits)
    for row in job * per_job..min((job + 1) * per_job, rows) {
      trial.add_row(grid.batch(spots, row, lanes))
    }

    take trial.seen
  })

  List.filled_by(tries.size, index => {
    var total = Seen {}
    for seen in jobs {
      total.distances.add_all(seen[index].distances)
      total.skipped.add_all(seen[index].skipped)
    }

    total
  })
}

// Squared distances, with a sum for each of a loop's runs. Every row goes through the same runs.
type Squares { sums: List<F64> = [], run: Size = 0 } where run <= sums.size

fn Squares.add(edit self, square: F64) {
  if @run < @sums.size { @sums[@run] += square } else { @sums.push(square) }
  @run += 1
}

fn Squares.add_all(edit self, other: Squares) {
  @run = 0
  for square in other.sums { @add(square) }
}

// Takes rows of magnets through the plan. Each list has an item for each loop.
type Trial {
  judge: read Judge,
  target: Target,
  tries: [Count?],
  visits: [Visit],
  seen: List<Seen>,
  // These are the current row's.
  response: Response,
  steady: List<State>,
  weight: Row = zeros,
  has_pulsed: Bool = false,
}
  where response.spots.shape == judge.plan.shape
    and tries.size == judge.plan.loops.size
    and visits.size == tries.size
    and seen.size == tries.size
    and steady.size == tries.size

fn Trial.new(judge: Judge, target: Target, tries: [Count?], visits: [Visit]) -> Trial {
  require tries.size == judge.plan.loops.size, visits.size == tries.size
  claim result.seen.size == tries.size

  (seen, steady) = (List.filled(tries.size, Seen {}), List.filled(tries.size, State {}))
  Trial { judge, target, tries, visits, seen, steady, response: Response(judge.plan) }
}

fn Trial.add_row(edit self, points: [Point]) {
  require 0 < points.size <= lanes
  claim @seen.size == old @seen.size
  claim never panics except ["deep recursion"]

  (plan, tissues, magnets) = (@judge.plan, @judge.tissues, @judge.group.magnets(points))
  @response.spots.set(plan, tissues, magnets)
  @response.find_repetitions(plan, tissues)
  for index, edit steady in @steady { steady = @response.steady_state(plan, index) }
  (@weight, @has_pulsed) = (magnets.weight, false)
  for edit seen in @seen { (seen.distances.run, seen.skipped.run) = (0, 0) }

  var states = [State {}]
  @walk(plan.parts, edit states)
}

// allow(deep-input): it goes only as deep as the sequence's repeats nest.
fn Trial.walk(edit self, parts: [Part], edit states: [State; 1]) {
  require parts.all(part => part.fits(@judge.plan.shape, @judge.plan.loops.size))
  require @response.repetitions.size >= @judge.plan.loops.size
  claim identical(@judge, old @judge) and identical(@response, old @response)
  claim never panics except ["deep recursion"]
  claim terminates
  decreases depth_left(parts, @judge.plan.loops.size)

  plan = @judge.plan
  for part in parts {
    :repeat(index) = part else {
      @response.carry(plan, @judge.tissues, part, edit states)
      @has_pulsed = @has_pulsed or (part is :run(run) and run.steps.any(it => it.flip is not none))
      continue
    }

    // The magnets stay exactly at rest, where rounding in the loop's effect wouldn't leave them.
    if not @has_pulsed and not plan.loops[index].has_pulse { continue }

    if @tries[index] is some(count) {
      reached = repeated(@response.repetitions[index], count, states[0])
      goal = match @target {
        :steady => @steady[index]
        :later(more) => repeated(@response.repetitions[index], more, reached)
      }

      @seen[index].distances.add(weighted_squares(reached, goal, @weight))
    }

    (repeat, visit) = (plan.loops[index], @visits[index])
    for _ in 0..visit.first { @walk(repeat.body, edit states) }

    if visit.skips == 0 {
      apply(@response.repetitions[index], repeat.count - visit.first, edit states)
    } else {
      before_last = repeated(@response.repetitions[index], visit.skips, states[0])
      @seen[index].skipped.add(weighted_squares(states[0], before_last, @weight))
      states[0] = before_last
      @walk(repeat.body, edit states)
    }

    @has_pulsed = true
  }
}

fn repeated(repetition: Effect, count: Count, start: State) -> State {
  var states = [start]
  apply(repetition, count, edit states)
  states[0]
}
