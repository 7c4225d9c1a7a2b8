// Estimates many sequences at once, if they differ only in the period of the repeat that has the
// goal's readout, as they do in any search of repetition times. A longer period just adds a pause
// to each repetition, so the effect of all the events is worked out once. Then each lane takes one
// magnet through the repetitions with one of the pauses.

import ./decay { share_left }
import ./effect { Effect, Vector, apply, lane, no_effect }
import ./estimate { Estimator }
import ./factors { Relaxation, TissueFactors }
import ./goal { Goal, contrast_between }
import ./numbers { Count }
import ./plan { Plan }
import ./response { Response }
import ./rows { Lane, Row, Sample, State, floor, flush, lanes, ones, zeros }
import ./sequence { Sequence }
import ./signal { Signal }
import ./turns { sin_cos }

// Returns the contrast at a readout with each pause, in seconds, added to the period of the
// outermost repeat around that readout.
pub fn estimate_with_pauses(
  goal: Goal,
  sequence: Sequence,
  readout: Count,
  pauses: [F64],
) -> List<F64> {
  claim result.size == pauses.size

  // A pause only makes the magnets forget more, so its grid is fine enough for all of them.
  estimator = Estimator(goal, sequence, readout)
  rates = estimator.group.rates

  // For each row of pauses, there's one for each tissue.
  var pause_rows = List.filled_by(2 * pauses.size.ceil_div(lanes), at => {
    PauseRow(pauses.chunk_up_to(at / 2, lanes), rates.recovery[at % 2], rates.decay[at % 2])
  })

  estimator.for_each_row((response, frequencies_hz) => {
    route = Route(estimator.plan, estimator.tissues, response, readout)
    route.follow(frequencies_hz, pauses.size, edit pause_rows)
  })

  List.filled_by(pauses.size, at => {
    (first, second) = (pause_rows[2 * (at / lanes)], pause_rows[2 * (at / lanes) + 1])
    contrast_between(
      first.signal(at % lanes, goal.first.density),
      second.signal(at % lanes, goal.second.density),
    )
  })
}

// One tissue with a row of pauses, and what's been heard from its magnets so far.
data PauseRow { seconds: Row = zeros, pause: Relaxation = Relaxation {}, heard: Sample = Sample {} }

simd fn PauseRow.new(pauses: [F64], recovery_rate: F64, decay_rate: F64) -> PauseRow {
  require pauses.size <= lanes

  var paused = PauseRow {}
  paused.seconds[..pauses.size].copy_from(pauses)

  var kept = [0.0; lanes], decay = [0.0; lanes]
  for k in 0..lanes { kept[k] = share_left(paused.seconds[k] * recovery_rate) }
  for k in 0..lanes { decay[k] = share_left(paused.seconds[k] * decay_rate) }

  edit pause = paused.pause
  for k in 0..lanes {
    (pause.decay[k], pause.kept[k], pause.regained[k]) = (decay[k], kept[k], 1.0 - kept[k])
  }

  paused
}

inline fn PauseRow.signal(self, k: Size, density: F64) -> Signal {
  Signal { x: density * @heard.x[k], y: density * @heard.y[k] }
}

// The way that a row of magnets gets to the readout. They enter the repeat at `start`, go through
// `count` whole repetitions, and then through the `approach`, which leaves the signal in x and y.
data Route { start: State, repetition: read Effect, count: Count, approach: Effect }

fn Route.new(plan: Plan, tissues: TissueFactors, response: Response, readout: Count) -> Route {
  require response.is_for(plan, tissues)

  var start = [State {}], ahead: Count = readout, at = 0
  while ahead >= plan.readouts_in(plan.parts[at]) {
    response.carry(plan, tissues, plan.parts[at], edit start)
    ahead -= plan.readouts_in(plan.parts[at])
    at += 1
  }

  :repeat(index) = plan.parts[at] else panic("the readout is in a repeat")
  repeat = plan.loops[index]
  var approach = no_effect
  response.carry_to(plan, tissues, repeat.body, ahead % repeat.readouts, edit approach)
  Route {
    start: start[0],
    repetition: response.repetitions[index],
    count: ahead / repeat.readouts,
    approach,
  }
}

// Adds each of the row's magnets to its tissue's pause rows. The two tissues alternate in both
// lists.
fn Route.follow(self, frequencies_hz: [F64], pause_count: Size, edit pause_rows: [PauseRow]) {
  require frequencies_hz.size <= lanes

  if @count > 0 and @repetition.all(state => is_along_z(state)) {
    return @follow_spoiled(frequencies_hz.size, edit pause_rows)
  }

  // Whichever there are more of fill the lanes.
  if pause_count < frequencies_hz.size {
    for pause in 0..pause_count { @follow_pause(pause, frequencies_hz, edit pause_rows) }
    return
  }

  for at, edit paused in pause_rows {
    for magnet in at % 2..frequencies_hz.size by 2 {
      @follow_magnet(magnet, frequencies_hz[magnet], edit paused)
    }
  }
}

simd fn is_along_z(state: State) -> Bool {
  var tipped = 0
  for k in 0..lanes {
    tipped |= Int(flush(state.x[k].abs() + state.y[k].abs()) != 0.0)
  }

  tipped == 0
}

simd fn Route.follow_magnet(self, magnet: Lane, frequency_hz: F64, edit paused: PauseRow) {
  var sin = [0.0; lanes], cos = [0.0; lanes]
  for k in 0..lanes { (sin[k], cos[k]) = sin_cos(frequency_hz * paused.seconds[k]) }

  var repetition = no_effect
  for index, edit state in repetition {
    (before, pause) = (lane(@repetition[index], magnet), paused.pause)
    for k in 0..lanes {
      set_paused(edit state, k, before, pause, cos[k], sin[k], index == 0)
    }
  }

  start = lane(@start, magnet)
  var states = [State { x: [start.x; lanes], y: [start.y; lanes], z: [start.z; lanes] }]
  apply(repetition, @count, edit states)
  hear(states[0].x, lane(@approach[1], magnet), edit paused.heard.x, edit paused.heard.y)
  hear(states[0].y, lane(@approach[2], magnet), edit paused.heard.x, edit paused.heard.y)
  hear(states[0].z, lane(@approach[3], magnet), edit paused.heard.x, edit paused.heard.y)
  hear(ones, lane(@approach[0], magnet), edit paused.heard.x, edit paused.heard.y)
}

// Takes all of the row's magnets through the repetitions with one of the first row of pauses.
simd fn Route.follow_pause(self, at: Lane, frequencies_hz: [F64], edit pause_rows: [PauseRow]) {
  require frequencies_hz.size <= lanes, pause_rows.size >= 2

  var hz = zeros, pause = Relaxation {}
  hz[..frequencies_hz.size].copy_from(frequencies_hz)
  for k in 0..lanes {
    theirs = pause_rows[k % 2].pause
    (pause.decay[k], pause.kept[k]) = (theirs.decay[at], theirs.kept[at])
    pause.regained[k] = theirs.regained[at]
  }

  var sin = [0.0; lanes], cos = [0.0; lanes]
  seconds = pause_rows[0].seconds[at]
  for k in 0..lanes { (sin[k], cos[k]) = sin_cos(hz[k] * seconds) }

  var repetition = no_effect
  for index, edit state in repetition {
    before = @repetition[index]
    for k in 0..lanes {
      set_paused(edit state, k, lane(before, k), pause, cos[k], sin[k], index == 0)
    }
  }

  var states = [@start]
  apply(repetition, @count, edit states)
  apply(@approach, 1, edit states)
  for magnet in 0..frequencies_hz.size {
    edit heard = pause_rows[magnet % 2].heard
    heard.x[at] += states[0].x[magnet]
    heard.y[at] += states[0].y[magnet]
  }
}

// Only a magnet regains z in a pause, and not a difference between two.
inline fn set_paused(
  edit state: State,
  k: Lane,
  before: Vector,
  pause: Relaxation,
  cos: F64,
  sin: F64,
  is_magnet: Bool,
) {
  state.x[k] = pause.decay[k] * (before.x * cos + before.y * sin)
  state.y[k] = pause.decay[k] * (before.y * cos - before.x * sin)
  state.z[k] = before.z.mul_add(pause.kept[k], if is_magnet { pause.regained[k] } else { 0.0 })
}

// If each repetition ends with a spoiler, only z is carried from one to the next.
simd fn Route.follow_spoiled(self, magnet_count: Size, edit pause_rows: [PauseRow]) {
  require magnet_count <= lanes

  var after_one = [@start]
  apply(@repetition, 1, edit after_one)

  // The part of each tissue's signal that doesn't depend on z.
  var fixed = [Vector {}; 2]
  for magnet in 0..magnet_count {
    fixed[magnet % 2].x += @approach[0].x[magnet]
    fixed[magnet % 2].y += @approach[0].y[magnet]
  }

  for at, edit paused in pause_rows {
    var x = [0.0; lanes], y = [0.0; lanes]
    for magnet in at % 2..magnet_count by 2 {
      z = @last_z(magnet, after_one[0].z[magnet], paused.pause)
      hear(z, lane(@approach[3], magnet), edit x, edit y)
    }

    rest = fixed[at % 2]
    for k in 0..lanes { paused.heard.x[k] += x[k] + rest.x }
    for k in 0..lanes { paused.heard.y[k] += y[k] + rest.y }
  }
}

// `first_z` is the magnet's z before the first pause. Each later repetition and its pause take z to
// `gain` · z + `offset`, which is doubled as any other effect is.
inline fn Route.last_z(self, magnet: Lane, first_z: F64, pause: Relaxation) -> Row {
  (b, w) = (@repetition[0].z[magnet], @repetition[3].z[magnet])
  var z = [0.0; lanes], gain = [0.0; lanes], offset = [0.0; lanes]
  for k in 0..lanes {
    (kept, regained) = (pause.kept[k], pause.regained[k])
    z[k] = kept.mul_add(first_z, regained)
    (gain[k], offset[k]) = (kept.mul_add(w, floor), kept.mul_add(b, regained))
  }

  var left = @count - 1
  while left > 0 {
    if left % 2 == 1 {
      for k in 0..lanes { z[k] = z[k].mul_add(gain[k], offset[k]) }
    }

    left /= 2
    if left == 0 { break }
    for k in 0..lanes {
      offset[k] = offset[k].mul_add(gain[k], offset[k])
      gain[k] = gain[k].mul_add(gain[k], floor)
    }
  }

  z
}

// Adds what one part of a magnet gives at the readout to a signal's x and y.
inline fn hear(part: Row, gives: Vector, edit x: Row, edit y: Row) {
  for k in 0..lanes {
    (x[k], y[k]) = (part[k].mul_add(gives.x, x[k]), part[k].mul_add(gives.y, y[k]))
  }
}
