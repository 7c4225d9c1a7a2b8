// The vector code. Each lane carries one magnet's x, y and z through every step of a plan.

import ./plan { Loop, Plan, Tip }
import ./rows { Row, Sample, State, lanes, ones, zeros }
import ./turns { sin_cos }

// How many readouts are kept before they're added to the curves. They fit in the fastest cache.
pub const batch_size = 32

// 1/T1 and 1/T2, per second.
pub data Rates { recovery: Row = ones, decay: Row = ones }

// What sets each lane's magnet apart.
pub data Magnets { rates: Rates = Rates {}, frequency_hz: Row = zeros, pulse_scale: Row = ones }

// Over a gap, x and y turn and fade by `cos` and `sin`, and z regains `recovery` of what it lacks.
data GapFactors { cos: Row = zeros, sin: Row = zeros, recovery: Row = zeros }

data FlipFactors { cos: Row = zeros, sin: Row = zeros }

// Follows the magnets' approach to one loop's steady state.
pub data Watch {
  steady: State,
  tolerance: F64,
  // The most repetitions that each lane has needed. It's above the loop's count if they ran out.
  needed: [Int; lanes] = [0; lanes],
  has_settled: Bool = false,
}

// Plays a plan for one row of magnets after another.
pub type Player {
  gaps: List<GapFactors>,
  // For each gap, the share of x and y that's left after it.
  decays: List<Row>,
  flips: List<FlipFactors>,
  // What those were last worked out for.
  rates: Rates? = none,
  pulse_scale: Row? = none,
  // For each loop, the repetitions that have been started since it was entered.
  repetitions: List<Int>,
  // One for each loop, or none at all.
  pub watches: List<Watch> = [],
  state: State = State {},
  position: Size = 0,
}

pub fn Player.new(plan: Plan) -> Player {
  Player {
    gaps: List.filled(plan.gaps.size, GapFactors {}),
    decays: List.filled(plan.gaps.size, zeros),
    flips: List.filled(plan.flips.size, FlipFactors {}),
    repetitions: List.filled(plan.loops.size, 0),
  }
}

// Puts new magnets in the lanes, at rest and at the start of the plan. Rows that follow each other
// often share their tissues or their pulse scales, and then those factors are kept.
pub fn Player.load(edit self, plan: Plan, magnets: Magnets) {
  if @rates != magnets.rates { @set_rates(plan, magnets.rates) }
  if @pulse_scale != magnets.pulse_scale { @set_pulse_scale(plan, magnets.pulse_scale) }
  @set_frequency(plan, magnets.frequency_hz)
  @watches.clear()
  @rewind()
}

fn Player.rewind(edit self) {
  @state = State {}
  @position = 0
}

simd fn Player.set_rates(edit self, plan: Plan, rates: Rates) {
  @rates = rates
  for index, seconds in plan.gaps {
    edit gap = @gaps[index]
    edit decay = @decays[index]
    for k in 0..lanes { decay[k] = (-seconds * rates.decay[k]).exp() }
    for k in 0..lanes { gap.recovery[k] = 1.0 - (-seconds * rates.recovery[k]).exp() }
  }
}

simd fn Player.set_pulse_scale(edit self, plan: Plan, scale: Row) {
  @pulse_scale = scale
  for index, turns in plan.flips {
    edit flip = @flips[index]
    for k in 0..lanes { (flip.sin[k], flip.cos[k]) = sin_cos(turns * scale[k]) }
  }
}

// The factors include the decay, so this has to follow `set_rates`.
simd fn Player.set_frequency(edit self, plan: Plan, frequency_hz: Row) {
  for index, seconds in plan.gaps {
    var sin = zeros, cos = zeros
    for k in 0..lanes { (sin[k], cos[k]) = sin_cos(frequency_hz[k] * seconds) }

    edit gap = @gaps[index]
    decay = @decays[index]
    for k in 0..lanes {
      (gap.sin[k], gap.cos[k]) = (decay[k] * sin[k], decay[k] * cos[k])
    }
  }
}

// Returns where one repetition of a loop takes magnets that begin at `start`, and rewinds.
pub fn Player.try_repetition(
  edit self,
  plan: Plan,
  repeat: Loop,
  start: State,
  edit scratch: [Sample],
) -> State {
  @state = start
  @position = repeat.head + 1
  while @position < repeat.tail { _ = @play(plan, repeat.tail, edit scratch) }
  end = @state
  @rewind()
  end
}

pub fn Player.has_finished(self, plan: Plan) -> Bool { @position == plan.steps.size }

// Plays on until the step at `end`, or until `batch` is full. Returns the number of samples taken.
pub simd fn Player.play(edit self, plan: Plan, end: Size, edit batch: [Sample]) -> Size {
  // These only stay in registers if they're separate rows that are always used a lane at a time.
  var x = [0.0; lanes], y = [0.0; lanes], z = [0.0; lanes]
  for k in 0..lanes { (x[k], y[k], z[k]) = (@state.x[k], @state.y[k], @state.z[k]) }

  var position = @position, taken: Size = 0
  while position < end {
    step = plan.steps[position]
    position += 1
    match step {
      :evolve(gap) => evolve(edit x, edit y, edit z, @gaps[gap])
      :tip(tip) => rotate(edit x, edit y, edit z, tip, @flips[tip.flip])
      :spoil => for k in 0..lanes { (x[k], y[k]) = (0.0, 0.0) }
      :sample => {
        edit sample = batch[taken]
        for k in 0..lanes { (sample.x[k], sample.y[k]) = (x[k], y[k]) }
        taken += 1
        if taken == batch.size { break }
      }
      :loop_head(index) => {
        done = @repetitions[index]

        // A repetition never takes a magnet further from its steady state. So once they've all
        // settled, there's nothing to see until the loop is entered again.
        if edit @watches.get(index) is some(watch) and (done == 0 or not watch.has_settled) {
          watch.observe(x, y, z, done)
        }

        if done < plan.loops[index].count {
          @repetitions[index] = done + 1
        } else {
          @repetitions[index] = 0
          position = plan.loops[index].tail + 1
        }
      }
      :loop_tail(index) => position = plan.loops[index].head
    }
  }

  for k in 0..lanes { (@state.x[k], @state.y[k], @state.z[k]) = (x[k], y[k], z[k]) }
  @position = position
  taken
}

// Adding this and taking it away again rounds off whatever is far smaller. Otherwise a fading x or
// y would end up as a subnormal float and stay there, and those are many times slower to work with.
const subnormal_guard = 1.0e-100

inline fn evolve(edit x: Row, edit y: Row, edit z: Row, gap: GapFactors) {
  for k in 0..lanes {
    (x0, y0) = (x[k], y[k])
    x[k] = x0.mul_add(gap.cos[k], y0.mul_add(gap.sin[k], subnormal_guard)) - subnormal_guard
    y[k] = y0.mul_add(gap.cos[k], (-x0).mul_add(gap.sin[k], subnormal_guard)) - subnormal_guard
    z[k] = (1.0 - z[k]).mul_add(gap.recovery[k], z[k])
  }
}

// Turns each magnet about the pulse's axis, which mixes z with the part of x and y across that
// axis.
inline fn rotate(edit x: Row, edit y: Row, edit z: Row, tip: Tip, flip: FlipFactors) {
  for k in 0..lanes {
    across = y[k].mul_add(tip.phase_cos, x[k] * -tip.phase_sin)
    change = across.mul_add(flip.cos[k], z[k].mul_add(flip.sin[k], -across))
    z[k] = (-across).mul_add(flip.sin[k], z[k] * flip.cos[k])
    x[k] = change.mul_add(-tip.phase_sin, x[k])
    y[k] = change.mul_add(tip.phase_cos, y[k])
  }
}

// Notes which magnets are still away from their steady state after `done` repetitions.
inline fn Watch.observe(edit self, x: Row, y: Row, z: Row, done: Int) {
  var unsettled = 0
  limit = @tolerance * @tolerance
  next = done + 1
  for k in 0..lanes {
    (dx, dy, dz) = (x[k] - @steady.x[k], y[k] - @steady.y[k], z[k] - @steady.z[k])
    needed = if dx.mul_add(dx, dy.mul_add(dy, dz * dz)) <= limit { 0 } else { next }
    @needed[k] = max(@needed[k], needed)
    unsettled |= needed
  }

  @has_settled = unsettled == 0
}
