// What a point does to the magnets of every tissue, in a form that halves the arithmetic.
//
// The turn (x, y) -> (c·x + s·y, c·y - s·x) is c times (x + t·y, y - t·x), where t is s / c. The
// kernel does only that pair of shears. The factors that it leaves out are the same for every
// tissue, so they're multiplied up here, as the scales of x and y. (This is the fast Givens
// rotation.)

import ./plan { Gap, Plan, Shape, Step, samples_in }
import ./rows { Lane, Row, lanes, ones, zeros }
import ./turns { Turn, add_turns, sin_cos }
import ./voxel { Point, turn_at }

// One step at one point.
pub data Shear {
  // The gap adds these multiples of y to x, and of x to y.
  x_from_y: F64,
  y_from_x: F64,
  // The pulse does the same for y and z. It has to shrink z itself, since z has no scale.
  y_from_z: F64,
  z_from_y: F64,
  z_from_z: F64,
  // What the readout adds to the signal's x and y.
  heard_x: Pair,
  heard_y: Pair,
}

// What to multiply the kernel's x and y by.
pub data Pair { x: F64, y: F64 }

// Steps over which no scale gets too small for a float. Only the first may have a spoiler.
pub data Stretch {
  // That of the plan which the steps are from.
  shape: Shape,
  steps: List<Step>,
  // For each point in turn, one for each step.
  shears: List<Shear>,
  // For each point, after the last step.
  scales: List<Pair>,
} where 0 < steps.size <= max_stretch and shape.has_all(steps)

pub spec fn samples_along(stretches: [Stretch]) -> Int { stretches.sum(it => samples_in(it.steps)) }

pub spec fn Stretch.is_for(self, shape: Shape, point_count: Int) -> Bool {
  @shape == shape and @scales.size == point_count and @shears.size == point_count * @steps.size
}

// A shear has no room for a phase that isn't folded into the gaps.
pub spec fn are_folded(steps: [Step]) -> Bool {
  every step in steps { step.phase is none }
}

pub const max_stretch = lanes

// Neither a point's scale nor a tissue's decay falls below this in one stretch.
const least_scale = 1.0e-100

// A smaller cosine is raised to this, which is less than its rounding error.
const least_cos = 1.0e-17

// Covers the steps with as few stretches as it can. `decay_rate` is the fastest tissue's 1/T2.
internal fn stretches(
  plan: Plan,
  steps: [Step],
  points: [Point],
  decay_rate: F64,
) -> List<Stretch> {
  require 0 < steps.size <= max_stretch, plan.shape.has_all(steps)
  proved require are_folded(steps)
  claim every it in result { it.is_for(plan.shape, points.size) }
  claim samples_along(result) == samples_in(steps)
  claim never panics

  angles = Angles(plan, steps)
  courses = points.map(point => Course(angles, point))
  shrinkage = worst_shrinkage(courses)

  var made = List<Stretch>(), start = 0, scale = shrinkage[0], decay = 1.0
  for at in 1..steps.size {
    invariant samples_along(made) == samples_in(steps[..start])

    gap = plan.gaps[steps[at].gap]
    scale *= shrinkage[at]
    decay *= (-gap.seconds() * decay_rate).exp()
    if gap.is_spoiled or scale < least_scale or decay < least_scale {
      made.push(Stretch(plan.shape, steps, courses, start, at))
      (start, scale, decay) = (at, shrinkage[at], 1.0)
    }
  }

  made.push(Stretch(plan.shape, steps, courses, start, steps.size))
  made
}

// A step turns a magnet by `rate` times its frequency or its pulse scale, by `turns` times its
// place, and then by `fixed`. These rows have a step in each lane.
data Angle { rate: Row = zeros, turns: Row = zeros, fixed: Row = zeros }

data Angles { gap: Angle = Angle {}, flip: Angle = Angle {}, delay: Angle = Angle {} }

fn Angles.new(plan: Plan, steps: [Step]) -> Angles {
  require steps.size <= max_stretch, plan.shape.has_all(steps)

  var angles = Angles {}
  for at, step in steps {
    angles.gap.set(at, plan.gaps[step.gap])
    if step.flip is some(flip) { angles.flip.rate[at] = plan.flips[flip] }
    if step.delay is some(delay) { angles.delay.set(at, plan.delays[delay]) }
  }

  angles
}

fn Angle.set(edit self, at: Lane, gap: Gap) {
  (@rate[at], @turns[at], @fixed[at]) = (gap.seconds(), gap.turns, gap.phase_shift)
}

inline fn Angle.turn(self, by: F64, place: F64 = 0.0) -> Turn {
  var turn = Turn {}
  for k in 0..lanes {
    few = @fixed[k] + turn_at(place, @turns[k])
    (turn.sin[k], turn.cos[k]) = sin_cos(add_turns(@rate[k] * by, few))
  }

  turn
}

// The turns that one point's magnets take.
data Course { gap: Turn, flip: Turn, delay: Turn, weight: F64 }

simd fn Course.new(angles: Angles, point: Point) -> Course {
  (spot, place) = (point.spot, point.place)
  var gap = angles.gap.turn(spot.offset_hz, place), flip = angles.flip.turn(spot.pulse_scale)
  for k in 0..lanes {
    gap.cos[k] = if gap.cos[k].abs() < least_cos { least_cos } else { gap.cos[k] }
    flip.cos[k] = if flip.cos[k].abs() < least_cos { least_cos } else { flip.cos[k] }
  }

  Course { gap, flip, delay: angles.delay.turn(spot.offset_hz, place), weight: spot.weight }
}

// For each step, the least that it multiplies any point's scale by.
simd fn worst_shrinkage(courses: [Course]) -> Row {
  var least = ones
  for course in courses {
    for k in 0..lanes {
      least[k] = min(least[k], (course.gap.cos[k] * course.flip.cos[k]).abs())
    }
  }

  least
}

fn Stretch.new(shape: Shape, steps: [Step], courses: [Course], start: Size, end: Size) -> Stretch {
  require start < end <= steps.size <= max_stretch, shape.has_all(steps)
  claim identical(result.steps, steps[start..end]) and result.is_for(shape, courses.size)

  var shears = List<Shear>(), scales = List<Pair>()
  shears.reserve_exact(courses.size * (end - start))
  for course in courses {
    var scale = Pair { x: 1.0, y: 1.0 }
    for at in start..end { shears.push(course.shear(at, edit scale)) }
    scales.push(scale)
  }

  Stretch { shape, steps: steps[start..end], shears, scales }
}

fn Course.shear(self, at: Lane, edit scale: Pair) -> Shear {
  before = scale
  turned = Pair { x: before.x * @gap.cos[at], y: before.y * @gap.cos[at] }
  scale = Pair { x: turned.x, y: turned.y * @flip.cos[at] }
  (cos, sin) = (@weight * @delay.cos[at], @weight * @delay.sin[at])
  Shear {
    x_from_y: @gap.sin[at] * before.y / turned.x,
    y_from_x: -@gap.sin[at] * before.x / turned.y,
    y_from_z: @flip.sin[at] / scale.y,
    z_from_y: -@flip.sin[at] * turned.y,
    z_from_z: @flip.cos[at],
    heard_x: Pair { x: cos * scale.x, y: sin * scale.y },
    heard_y: Pair { x: -sin * scale.x, y: cos * scale.y },
  }
}
