// Finds the contrast at one readout without playing every repetition before it. The result differs
// from the played one only by rounding.

import ./factors { TissueFactors }
import ./field { Spot }
import ./goal { Goal, contrast_between }
import ./layout { Group }
import ./numbers { Count }
import ./pen { Pen }
import ./plan { Plan }
import ./response { Response }
import ./rows { Sample, State }
import ./sequence { Sequence }
import ./signal { Signal }
import ./voxel { Grid }
import ./winding { grid_up_to }

pub fn estimate(goal: Goal, sequence: Sequence, readout: Count) -> F64 {
  estimator = Estimator(goal, sequence, readout)
  plan = estimator.plan
  var signals = [Signal {}; 2]
  estimator.for_each_row((response, _) => {
    var states = [State {}]
    response.carry_to(plan, estimator.tissues, plan.parts, readout, edit states)

    var samples = [Sample { x: states[0].x, y: states[0].y }]
    var pen = Pen(2, 1)
    estimator.group.move_samples(edit samples, edit pen, edit signals)
    pen.finish()
  })

  contrast_between(signals[0], signals[1])
}

// The magnets that one readout hears from a goal's two tissues, which take alternate lanes. A sweep
// uses them too (src/sweep.stet).
pub type Estimator {
  pub readonly plan: Plan,
  pub readonly group: Group,
  pub readonly tissues: TissueFactors,
  spots: [Spot],
  grid: Grid,
} where group.tissue_count == 2

pub fn Estimator.new(goal: Goal, sequence: Sequence, readout: Count) -> Estimator {
  (plan, group) = (Plan(sequence), Group([goal.first, goal.second], 2))
  tissues = TissueFactors(plan, group.rates)
  grid = grid_up_to(readout, sequence, [goal.first, goal.second])
  Estimator { plan, group, tissues, spots: goal.field.spots, grid }
}

// Calls `hear` with each row's response, and the frequencies in Hz of its lanes that aren't spare.
// Unless it's inline, the prover can't use `estimates_hold` (src/search.stet).
pub inline fn Estimator.for_each_row(self, hear: fn(Response, [F64])) {
  per_row = @group.points_per_row()
  var response = Response(@plan)
  for batch in 0..@grid.batch_count(@spots) {
    all_points = @grid.batch(@spots, batch)
    for row in 0..all_points.chunk_count(per_row) {
      points = all_points.chunk_up_to(row, per_row)
      magnets = @group.magnets(points)
      response.points.set(@plan, @tissues, magnets)
      response.find_repetitions(@plan, @tissues)
      hear(response, magnets.frequency_hz[..2 * points.size])
    }
  }
}
