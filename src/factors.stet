// What each of a plan's gaps, delays and flips multiplies the magnets in a row by.

import ./decay { share_left }
import ./plan { Gap, Plan, Shape }
import ./rows { Row, lanes, zeros }
import ./turns { Turn, add_turns, sin_cos }
import ./voxel { turn_at }

// 1/T1 and 1/T2, per second.
pub data Rates { recovery: Row = zeros, decay: Row = zeros }

// Over a gap, x and y shrink to `decay` of their size, and z becomes `kept` · z + `regained`.
pub data Relaxation { decay: Row = zeros, kept: Row = zeros, regained: Row = zeros }

// The factors that depend only on the lanes' tissues.
pub data TissueFactors { shape: Shape, gaps: List<Relaxation>, delays: List<Row> }
  where gaps.size == shape.gaps and delays.size == shape.delays

pub simd fn TissueFactors.new(plan: Plan, rates: Rates) -> TissueFactors {
  claim result.shape == plan.shape

  var gaps = List.filled(plan.gaps.size, Relaxation {})
  for index, edit gap in gaps {
    if not plan.gaps[index].is_spoiled { gap.decay = fade(plan.gaps[index], rates.decay) }
    kept = fade(plan.gaps[index], rates.recovery)
    for k in 0..lanes { (gap.kept[k], gap.regained[k]) = (kept[k], 1.0 - kept[k]) }
  }

  var delays = List.filled(plan.delays.size, zeros)
  for index, delay in plan.delays {
    if not delay.is_spoiled { delays[index] = fade(delay, rates.decay) }
  }

  TissueFactors { shape: plan.shape, gaps, delays }
}

pub inline fn fade(gap: Gap, rate: Row) -> Row {
  seconds = gap.seconds()
  var left = [0.0; lanes]
  for k in 0..lanes { left[k] = share_left(seconds * rate[k]) }
  left
}

// What sets each lane's magnet apart from others of its tissue.
pub data Magnets {
  frequency_hz: Row = zeros,
  pulse_scale: Row = zeros,
  weight: Row = zeros,
  place: Row = zeros,
}

// The factors that depend on the lanes' points too. The delays include the points' weights.
pub type PointFactors {
  pub readonly shape: Shape,
  pub readonly gaps: List<Turn>,
  pub readonly delays: List<Turn>,
  pub readonly flips: List<Turn>,
  // What the flips were last worked out for.
  pulse_scale: Row? = none,
} where gaps.size == shape.gaps and delays.size == shape.delays and flips.size == shape.flips

pub fn PointFactors.new(plan: Plan) -> PointFactors {
  claim result.shape == plan.shape

  PointFactors {
    shape: plan.shape,
    gaps: List.filled(plan.gaps.size, Turn {}),
    delays: List.filled(plan.delays.size, Turn {}),
    flips: List.filled(plan.flips.size, Turn {}),
  }
}

pub simd fn PointFactors.set(edit self, plan: Plan, tissues: TissueFactors, magnets: Magnets) {
  require @shape == plan.shape, tissues.shape == plan.shape

  for index, gap in plan.gaps {
    set_turn(edit @gaps[index], gap, magnets, tissues.gaps[index].decay)
  }

  for index, delay in plan.delays {
    var size = [0.0; lanes]
    decay = tissues.delays[index]
    for k in 0..lanes { size[k] = decay[k] * magnets.weight[k] }
    set_turn(edit @delays[index], delay, magnets, size)
  }

  if @pulse_scale == magnets.pulse_scale { return }
  @pulse_scale = magnets.pulse_scale
  for index, circles in plan.flips {
    edit flip = @flips[index]
    for k in 0..lanes {
      (flip.sin[k], flip.cos[k]) = sin_cos(circles * magnets.pulse_scale[k])
    }
  }
}

inline fn set_turn(edit turn: Turn, gap: Gap, magnets: Magnets, size: Row) {
  // A spoiled gap's turn stays at 0, as it was made.
  if gap.is_spoiled { return }

  var few = [gap.phase_shift; lanes]
  if gap.turns != 0.0 {
    for k in 0..lanes { few[k] += turn_at(magnets.place[k], gap.turns) }
  }

  seconds = gap.seconds()
  for k in 0..lanes {
    (sin, cos) = sin_cos(add_turns(magnets.frequency_hz[k] * seconds, few[k]))
    (turn.sin[k], turn.cos[k]) = (size[k] * sin, size[k] * cos)
  }
}
