// Judges a repeat by playing its first few repetitions, with no need for its steady state.
//
// A steady state is wound by endless repetitions, so it takes many more magnets than a few of them
// do, and each magnet takes a whole effect. But a long train all but reaches it in a repetition or
// two. Where the last of those leaves the magnets then stands in for it, give or take a bound.
//
// This plays one tissue's voxel. src/dictionary_notes.stet plays many tissues at once, and uses the
// same bounds.

import ./factors { PointFactors }
import ./field { Spot }
import ./judge { Judge }
import ./kernel
import ./needed { Bounds, Needed, runs_out, too_many }
import ./numbers { Count }
import ./plan { Part, Plan, Shape, Step }
import ./rows { State }
import ./steady { is_near, weighted_squares }
import ./winding { Memory }

// The numbers of repetitions to play, each time that the one before leaves a note in doubt.
pub type Depth = Int where it is 2 | 4 | 8

pub const depths: [Depth; 3] = [2, 4, 8]
pub const most_played = 8

// The steps before a plan's only loop, and those of one repetition.
pub type Lookahead {
  pub readonly shape: Shape,
  pub readonly lead: List<Step>,
  pub readonly body: List<Step>,
  pub readonly count: Count,
  period: Duration,
} where shape.has_all(lead) and shape.has_all(body)

// It's none unless the plan has just one loop, and that has a pulse.
pub fn Lookahead.of(plan: Plan) -> Lookahead? {
  claim if result is some(it) { it.is_for(plan) }
  claim never panics

  [repeat] = plan.loops else return none
  if not repeat.has_pulse { return none }

  (lead, body) = (opening_steps(plan, plan.parts), opening_steps(plan, repeat.body))
  Lookahead { shape: plan.shape, lead, body, count: repeat.count, period: repeat.period }
}

pub fn Lookahead.is_for(self, plan: Plan) -> Bool { @shape == plan.shape and plan.loops.size == 1 }

// The steps before any loop.
fn opening_steps(plan: Plan, parts: [Part]) -> List<Step> {
  require parts.all(part => part.fits(plan.shape, plan.loops.size))
  claim plan.shape.has_all(result)

  var steps = List<Step>()
  for part in parts {
    :run(run) = part else break
    steps.extend(run.steps)
  }

  steps
}

// Raises `needed` to what one voxel is sure to need, and returns whether that's sure to be enough.
pub fn Lookahead.decides(self, judge: Judge, spot: Spot, edit needed: Needed) -> Bool {
  require @is_for(judge.plan)
  claim never panics

  if runs_out(needed, @count) { return true }
  if not @may_tell(judge.memory) { return false }

  for depth in depths {
    bounds = @bounds(@squares(judge, spot, depth), judge.memory, judge.tolerance)
    needed = max(needed, bounds.low)
    if bounds.high <= needed { return true }
  }

  false
}

// Whether a few repetitions are likely to show that the tissues settle, or that they can't.
fn Lookahead.may_tell(self, memory: Memory) -> Bool {
  @count <= 16 or memory.kept(F64(most_played) * @period.float_seconds()) < 0.5
}

// A voxel's squared distances, as `bounds` takes them.
fn Lookahead.squares(self, judge: Judge, spot: Spot, depth: Depth) -> List<F64> {
  require @is_for(judge.plan)
  claim result.size == depth
  claim never panics

  jobs = judge.share_out(spot, judge.orders.opening_grid(depth, @count), rows => {
    var factors = PointFactors(judge.plan)
    var squares = [0.0; most_played]
    var earlier = [State {}; most_played]
    for row in 0..rows.count {
      magnets = rows.magnets(row)
      factors.set(judge.plan, judge.tissues, magnets)
      var states = [State {}]
      kernel.carry(@lead, judge.tissues, factors, edit states)
      for done in 0..depth {
        earlier[done] = states[0]
        kernel.carry(@body, judge.tissues, factors, edit states)
      }

      for done in 0..depth {
        squares[done] += weighted_squares(earlier[done], states[0], magnets.weight)
      }
    }

    squares
  })

  List.filled_by(depth, done => jobs.sum(squares => squares[done]))
}

// `squares` has a spot's squared distance, after each number of repetitions from 0, from where
// all `squares.size` of them leave it.
//
// Say that k repetitions move it by m, and leave at most a share r of any distance. Then it was
// from m / (1 + r) to m / (1 - r) from its steady state, and now has at most r times that to go.
pub fn Lookahead.bounds(self, squares: [F64], memory: Memory, tolerance: F64) -> Bounds {
  require squares.size <= most_played

  shares = List.filled_by(squares.size, done => {
    memory.kept(F64(squares.size - done) * @period.float_seconds())
  })

  var to_go = F64.infinity()
  for done, share in shares {
    if share < 1.0 {
      to_go = min(to_go, squares[done].sqrt() * share / (1.0 - share))
    }
  }

  var low = 0
  var high = if is_near(to_go * to_go, tolerance) { squares.size } else { too_many(@count) }
  for done, share in reverse shares {
    moved = squares[done].sqrt()
    (least, most) = (max(moved - to_go, moved / (1.0 + share)), moved + to_go)
    if is_near(most * most, tolerance) { high = done }
    if not is_near(least * least, tolerance) { low = max(low, done + 1) }
  }

  Bounds { low: min(low, too_many(@count)), high: min(high, too_many(@count)) }
}
