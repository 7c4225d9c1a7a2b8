// Plays a sequence whose steps mostly differ to many tissues, as for a fingerprinting dictionary.
// The player would spend its time on sines and exponentials that it used once. Here a row has 32
// tissues at one point, so a point's sines serve every tissue, and a tissue's exponentials every
// point. A point is a spot, or with gradients, one place in a spot's voxel (src/voxel.stet).

part dictionary_notes, proofs/dictionary

import parallel
import ./factors { Rates, fade }
import ./field { Spot }
import ./layout { Group }
import ./lookahead { Depth, Lookahead, depths, most_played }
import ./mirror { Site, pair_up }
import ./needed { Bounds, in_doubt, too_many }
import ./pen { Pen }
import ./plan { Gap, Plan, Step, samples_in, samples_of }
import ./rows { Row, Sample, State, flush, lanes, ones, zeros }
import ./sequence { Sequence }
import ./shears { Pair, Shear, Stretch, are_folded, max_stretch, samples_along }
import ./signal { Signal }
import ./steady { squared_distances }
import ./tissue { Tissue, max_growth }
import ./voxel { Grid, Point }
import ./winding { Memory, Orders }
import ./write_out { write_out }

// Fewer don't repay the work on each point, or keep the cores busy.
const min_tissues = 4 * lanes

// Steps that are played more often than this can't mostly differ.
const max_plays = 11

// The rows of a job take turns at each stretch, which is then fetched from memory only once. Their
// magnets at this many points fit beside it in a core's second cache.
const max_rows_per_job = 4
const max_points_at_once = 256

// A long sequence takes fewer points at once, to keep their shears to about 20 MB.
const wanted_shears = 1 << 18
const min_points_at_once = 16

// A plan with no loops, since any short repeats are written out, and all of its steps in order.
pub type Script { pub readonly plan: Plan, steps: List<Step> } where plan.shape.has_all(steps)
  claim samples_in(@steps) == @plan.readouts and are_folded(@steps)

// Returns the script to `play`, or none if this kernel doesn't suit the simulation.
pub fn script_for(sequence: Sequence, tissues: [Tissue]) -> Script? {
  claim if result is some(script) { script.suits(sequence, tissues) }
  claim never panics except ["deep recursion", Gap.then]

  if tissues.size < min_tissues { return none }
  if tissues.any(tissue => tissue.shift_hz != tissues[0].shift_hz) { return none }

  plan = if sequence.has_repeat() {
    listed = write_out(sequence, max_plays)
    if listed.has_repeat() { return none }
    Plan(listed, folding: :all)
  } else {
    Plan(sequence, folding: :all)
  }

  var steps = List<Step>()
  for at, part in plan.parts {
    invariant samples_in(steps) == samples_of(plan.parts[..at], plan.loops)

    :run(run) = part else return none
    steps.extend(run.steps)
  }

  if steps.any(step => step.phase is not none) { return none }
  if 4 * (plan.gaps.size + plan.delays.size + plan.flips.size) <= steps.size { return none }
  Script { plan, steps }
}

pub spec fn Script.suits(self, sequence: Sequence, tissues: [Tissue]) -> Bool {
  @plan.readouts == sequence.readout_count and share_a_shift(tissues)
}

pub spec fn share_a_shift(tissues: [Tissue]) -> Bool {
  every tissue in tissues { tissue.shift_hz == tissues[0].shift_hz }
}

// Adds what's heard from these spots to the tissues' curves, which lie one after another.
internal fn play(
  script: Script,
  length: Duration,
  tissues: [Tissue],
  spots: [Spot],
  grid: Grid,
  edit curves: [Signal],
) {
  proved require curves.size == tissues.size * script.plan.readouts and share_a_shift(tissues)
  claim never panics

  (plan, steps, readout_count) = (script.plan, script.steps, script.plan.readouts)
  if tissues.is_empty() or steps.is_empty() or readout_count == 0 { return }

  per_job = lanes * (tissues.size / (32 * lanes)).clamp(1, max_rows_per_job)
  at_once = points_at_once(steps.size)
  for sites in sites_for(plan, length, tissues, spots).chunks(at_once) {
    some_spots = sites.map(site => site.spot)
    for batch in 0..grid.batch_count(some_spots, at_once) {
      points = grid.batch(some_spots, batch, at_once).list()
      point_sites = List.filled_by(points.size, at => sites[at % sites.size])
      stretches = stretches_of(plan, steps, points, tissues)
      curves.parallel_chunks(per_job * readout_count, (start, edit job_curves) => {
        job_tissues = tissues[start / readout_count..].first_items(per_job)
        proof job_has_whole_curves(start, per_job, readout_count, tissues.size)
        play_job(plan, stretches, job_tissues, point_sites, edit job_curves)
      })
    }
  }
}

fn points_at_once(step_count: Size) -> Size {
  (wanted_shears / max(step_count, 1)).clamp(min_points_at_once, max_points_at_once)
}

// The spots with the tissues' shift, in pairs where they can be.
fn sites_for(plan: Plan, length: Duration, tissues: [Tissue], spots: [Spot]) -> List<Site> {
  require tissues.size > 0

  growth = tissues.map(tissue => max_growth(tissue, length)).max() else never
  shifted = spots.map(spot => Spot { ..spot, offset_hz: tissues[0].shift_hz + spot.offset_hz })
  pair_up(plan, length, growth, shifted)
}

fn stretches_of(
  plan: Plan,
  steps: [Step],
  points: [Point],
  tissues: [Tissue],
) -> List<List<Stretch>> {
  require tissues.size > 0, plan.shape.has_all(steps)
  proved require are_folded(steps)
  claim every list in result {
    every it in list { it.is_for(plan.shape, points.size) }
  }

  claim result.sum(list => samples_along(list)) == samples_in(steps)
  claim never panics

  shortest_t2 = tissues.min_by(tissue => tissue.t2)?.t2 else never
  stretches = parallel.filled_by(steps.size.ceil_div(max_stretch), index => {
    some_steps = steps.chunk_up_to(index, max_stretch)
    shears.stretches(plan, some_steps, points, 1.0 / shortest_t2.float_seconds())
  })

  proof chunks_add_up(stretches, steps, stretches.size)
  stretches
}

simd fn play_job(
  plan: Plan,
  stretches: [List<Stretch>],
  tissues: [Tissue],
  sites: [Site],
  edit curves: [Signal],
) {
  require 0 < plan.readouts <= curves.size, tissues.size <= max_rows_per_job * lanes
  proved require curves.size == tissues.size * plan.readouts
  proved require every list in stretches {
    every it in list { it.is_for(plan.shape, sites.size) }
  }

  proved require stretches.sum(list => samples_along(list)) == plan.readouts
  claim never panics

  readout_count = plan.readouts
  var groups = List<Group>(), pens = List<Pen>()
  for index in 0..tissues.size.ceil_div(lanes) {
    groups.push(Group(tissues.chunk_up_to(index, lanes), lanes))
    pens.push(Pen(groups[index].tissue_count, readout_count))
  }

  var states = List.filled(groups.size * sites.size, State {})
  var fading = Fading {}, samples = List.filled(max_stretch, Sample {})
  for lists_done, list in stretches {
    spec before = stretches[..lists_done].sum(it => samples_along(it))

    invariant are_at(pens, tissues.size, readout_count, before)

    for stretches_done, stretch in list {
      spec done = before + samples_along(list[..stretches_done])

      invariant are_at(pens, tissues.size, readout_count, done)

      proof stays_within(stretches, lists_done, stretches_done)
      readouts = stretch.steps.count(step => step.delay is not none)
      for index, group in groups {
        invariant are_between(pens, tissues.size, readout_count, done, index, done + readouts)

        edit pen = pens[index]
        fading.set(plan, stretch, group.rates)
        edit group_curves = curves.chunk_up_to(index, lanes * readout_count)
        for point, edit state in states.chunk(index, sites.size) {
          // Each curve is fetched while a point plays, so that it's at hand for the samples.
          if point < group.tissue_count {
            fetch(group_curves[point * readout_count + pen.at..][..readouts])
          }

          heard: Heard = if sites[point].is_paired { :y } else { :x_and_y }
          play_stretch(stretch, point, heard, fading, edit state, edit samples)
        }

        kept = fading.keep_readouts(stretch.steps, edit samples)
        group.move_samples(edit samples[..kept], edit pen, edit group_curves)
      }
    }
  }

  for pen in take pens { pen.finish() }
}

inline fn fetch(signals: [Signal]) {
  for at in 0..signals.size by 4 { signals.prefetch(at) }
}

// How a row of tissues relaxes over a stretch. After the first gap, the kernel doesn't shrink x and
// y. It makes z grow instead, which keeps the three in proportion.
type Fading {
  first_decay: Row = ones,
  later_decay: Row = ones,
  steps: List<StepFading> = List.filled(max_stretch, StepFading {}),
} where steps.size == max_stretch

// The gap makes z into `kept` · z + `regained`, and the readout's sample has to be multiplied by
// `heard`.
data StepFading { kept: Row = zeros, regained: Row = zeros, heard: Row = zeros }

simd fn Fading.set(edit self, plan: Plan, stretch: Stretch, rates: Rates) {
  require stretch.shape == plan.shape

  steps = stretch.steps
  @first_decay = fade(plan.gaps[steps[0].gap], rates.decay)
  if plan.gaps[steps[0].gap].is_spoiled { @first_decay = zeros }

  var total = [1.0; lanes]
  for at, step in steps {
    edit fading = @steps[at]
    decay = if at == 0 { ones } else { fade(plan.gaps[step.gap], rates.decay) }
    kept = fade(plan.gaps[step.gap], rates.recovery)
    for k in 0..lanes {
      growth = 1.0 / (total[k] * decay[k])
      fading.kept[k] = kept[k] * (total[k] * growth)
      fading.regained[k] = (1.0 - kept[k]) * growth
      total[k] *= decay[k]
    }

    delay = plan.delays[step.delay else continue]
    left = if delay.is_spoiled { zeros } else { fade(delay, rates.decay) }
    for k in 0..lanes { fading.heard[k] = total[k] * left[k] }
  }

  @later_decay = total
}

// Scales the samples of the steps that have readouts, moves them to the front, and clears the rest.
// Returns how many it kept.
simd fn Fading.keep_readouts(self, steps: [Step], edit samples: [Sample]) -> Size {
  require steps.size <= max_stretch, samples.size == max_stretch
  claim result <= steps.size
  claim result == samples_in(steps)

  var kept: Size = 0
  for at, step in steps {
    if step.delay is none { continue }

    var x = [0.0; lanes], y = [0.0; lanes]
    (sample, heard) = (samples[at], @steps[at].heard)
    for k in 0..lanes {
      (x[k], y[k]) = (sample.x[k] * heard[k], sample.y[k] * heard[k])
    }

    edit front = samples[kept]
    for k in 0..lanes { (front.x[k], front.y[k]) = (x[k], y[k]) }
    kept += 1
  }

  samples[kept..steps.size].fill(Sample {})
  kept
}

// A pair's x cancels out.
type Heard = nothing | y | x_and_y

// Each lane carries one magnet through every step, and adds to that step's sample.
inline fn play_stretch(
  stretch: Stretch,
  point: Size,
  heard: Heard,
  fading: Fading,
  edit state: State,
  edit samples: [Sample],
) {
  size = stretch.steps.size
  (course, relaxations) = (stretch.shears[point * size..][..size], fading.steps[..size])
  edit sums = samples[..size]

  var x = [0.0; lanes], y = [0.0; lanes], z = [0.0; lanes]
  for k in 0..lanes {
    decay = fading.first_decay[k]
    (x[k], y[k], z[k]) = (decay * state.x[k], decay * state.y[k], state.z[k])
  }

  if heard is :nothing {
    for at, shear in course { take_step(edit x, edit y, edit z, shear, relaxations[at]) }
  } else if heard is :y {
    for at, shear in course {
      take_step(edit x, edit y, edit z, shear, relaxations[at])
      listen(x, y, shear.heard_y, edit sums[at].y)
    }
  } else {
    for at, shear in course {
      take_step(edit x, edit y, edit z, shear, relaxations[at])
      listen(x, y, shear.heard_x, edit sums[at].x)
      listen(x, y, shear.heard_y, edit sums[at].y)
    }
  }

  scale = stretch.scales[point]
  for k in 0..lanes {
    decay = fading.later_decay[k]
    state.x[k] = flush(x[k] * scale.x * decay)
    state.y[k] = flush(y[k] * scale.y * decay)
    state.z[k] = flush(z[k] * decay)
  }
}

inline fn take_step(edit x: Row, edit y: Row, edit z: Row, shear: Shear, fading: StepFading) {
  for k in 0..lanes {
    y0 = x[k].mul_add(shear.y_from_x, y[k])
    z0 = z[k].mul_add(fading.kept[k], fading.regained[k])
    x[k] = y[k].mul_add(shear.x_from_y, x[k])
    z[k] = z0.mul_add(shear.z_from_z, y0 * shear.z_from_y)
    y[k] = z0.mul_add(shear.y_from_z, y0)
  }
}

inline fn listen(x: Row, y: Row, heard: Pair, edit sum: Row) {
  for k in 0..lanes {
    sum[k] = y[k].mul_add(heard.y, x[k].mul_add(heard.x, sum[k]))
  }
}
