// A block of rows goes through a plan together, so that their samples are added up as vectors, and
// are written to the curves only once for the whole block.
//
// Each row takes 512 bytes for each of the plan's gaps, delays and flips, and about 4 KB for each
// of its loops.

import ./factors { TissueFactors }
import ./kernel { SimpleStep }
import ./layout { Group }
import ./numbers { Count }
import ./pen { Pen }
import ./plan { Plan, Run, Unrolled, max_run_readouts }
import ./response { Response }
import ./rows { Sample, State }
import ./signal { Signal }
import ./voxel { Points }

// The most rows that a block is to have. More gain nothing.
pub type RowCount = Int where 1 <= it <= 16

// A block's factors should fit in a core's second cache.
pub fn rows_that_fit(plan: Plan) -> RowCount {
  row_bytes = 512 * (plan.gaps.size + plan.delays.size + plan.flips.size + 8 * plan.loops.size + 2)
  (256 * 1024 / row_bytes).clamp(1, 16)
}

pub type Block {
  pub readonly plan: read Plan,
  pub readonly group: read Group,
  tissues: TissueFactors,
  // These have an item for each row. In a list of their own, the states line up with the cache's
  // lines.
  pub readonly responses: List<Response> = [],
  pub readonly states: List<State> = [],
  // They're all 0 between runs.
  samples: List<Sample>,
}
  where tissues.shape == plan.shape
    and states.size == responses.size
    and responses.all(response => response.points.shape == plan.shape)
  claim @samples.size == min(max_run_readouts, @plan.readouts)

// It has no rows until it's loaded.
pub fn Block.new(plan: Plan, group: Group) -> Block {
  claim identical(result.plan, plan) and identical(result.group, group)

  samples = List.filled(min(max_run_readouts, plan.readouts), Sample {})
  Block { plan, group, tissues: TissueFactors(plan, group.rates), samples }
}

// Whether the pen is on the group's curves, and they have this many places left.
pub spec fn Block.can_fill(self, places: Int, pen: Pen, curves: [Signal]) -> Bool {
  pen.curve_count == @group.tissue_count
    and pen.has_room(places, curves)
    and pen.length <= @plan.readouts
}

pub spec fn Block.has_same_job(self, other: Block) -> Bool {
  identical(@plan, other.plan) and identical(@group, other.group)
}

// Whether it has the same magnets, though they may have moved.
pub spec fn Block.is_like(self, other: Block) -> Bool {
  @has_same_job(other) and identical(@responses, other.responses)
}

pub spec fn Block.has_effects(self) -> Bool {
  every response in @responses { response.repetitions.size >= @plan.loops.size }
}

// Fills the block with magnets at rest at these points.
pub fn Block.load(edit self, points: Points) {
  claim @has_same_job(old self)

  per_row = @group.points_per_row()
  row_count = points.chunk_count(per_row)
  @responses.truncate(row_count)
  while @responses.size < row_count { @responses.push(Response(@plan)) }

  @states.clear()
  @states.grow_to(row_count, State {})
  for row, edit response in @responses {
    response.points.set(@plan, @tissues, @group.magnets(points.chunk_up_to(row, per_row)))
  }
}

// Finds what one repetition of each loop does to each row.
pub fn Block.find_effects(edit self) {
  claim @has_same_job(old self) and @has_effects()

  for edit response in @responses { response.find_repetitions(@plan, @tissues) }
}

pub inline fn Block.set_state(edit self, row: Size, state: State) {
  require row < @states.size
  claim @is_like(old self)

  @states[row] = state
}

internal fn Block.play_run(edit self, run: Run, edit pen: Pen, edit curves: [Signal]) {
  require run.readouts <= max_run_readouts
  require @plan.shape.has_all(run.steps)
  proved require @can_fill(run.readouts, pen, curves)
  claim @is_like(old self) and pen.has_moved(old pen, run.readouts)
  claim never panics

  edit samples = @samples[..run.readouts]
  for row, response in @responses {
    kernel.play(run.steps, @tissues, response.points, edit @states[row], edit samples)
  }

  if run.readouts > 0 { @group.move_samples(edit samples, edit pen, edit curves) }
}

// Plays `count` repetitions, which have this many `readouts` each.
internal fn Block.play_unrolled(
  edit self,
  unrolled: Unrolled,
  count: Size,
  readouts: Count,
  edit pen: Pen,
  edit curves: [Signal],
) {
  require count <= unrolled.count
  require @plan.shape.has_all(unrolled.steps), @plan.shape.has(unrolled.ending)
  proved require unrolled.takes(readouts) and 0 < count <= unrolled.count
  proved require @can_fill(count * readouts, pen, curves)
  claim @is_like(old self) and pen.has_moved(old pen, count * readouts)
  claim never panics

  steps = unrolled.steps[..count * unrolled.size]
  later_step = if count > 1 and steps.size == count and readouts == 1 {
    SimpleStep.of(steps[1])
  } else {
    none
  }

  edit samples = @samples[..count * readouts]
  for row, response in @responses {
    points = response.points
    if later_step is some(later) {
      kernel.play(steps[..1], @tissues, points, edit @states[row], edit samples[..1])
      kernel.play_repeatedly(later, @tissues, points, edit @states[row], edit samples[1..])
    } else {
      kernel.play(steps, @tissues, points, edit @states[row], edit samples)
    }

    kernel.play([unrolled.ending], @tissues, points, edit @states[row], edit samples[..0])
  }

  @group.move_samples(edit samples, edit pen, edit curves)
}
