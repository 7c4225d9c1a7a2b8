// Finds the contrast at one readout without playing every repetition before it. The result differs
// from the played one only by rounding.

import ./factors { TissueFactors }
import ./goal { Goal, contrast_between }
import ./layout { Group }
import ./numbers { Count }
import ./pen { Pen }
import ./plan { Plan }
import ./response { Response }
import ./rows { Sample, State }
import ./sequence { Sequence }
import ./signal { Signal }
import ./voxel { Points }
import ./winding { grid_up_to }

pub fn estimate(goal: Goal, sequence: Sequence, readout: Count) -> F64 {
  (plan, group) = (Plan(sequence), Group([goal.first, goal.second], 2))
  var signals = [Signal {}; 2]
  grid = grid_up_to(readout, sequence, [goal.first, goal.second])
  for index in 0..grid.batch_count(goal.field.spots) {
    listen(plan, group, grid.batch(goal.field.spots, index), readout, edit signals)
  }

  contrast_between(signals[0], signals[1])
}

// Adds what the readout hears from these spots to the two tissues' signals.
fn listen(plan: Plan, group: Group, points: Points, readout: Count, edit signals: [Signal; 2]) {
  require group.tissue_count == 2

  tissues = TissueFactors(plan, group.rates)
  var response = Response(plan)
  for row in 0..points.chunk_count(group.points_per_row()) {
    response.spots.set(
      plan,
      tissues,
      group.magnets(points.chunk_up_to(row, group.points_per_row())),
    )
    response.find_repetitions(plan, tissues)
    var states = [State {}]
    response.carry_to(plan, tissues, plan.parts, readout, edit states)

    var samples = [Sample { x: states[0].x, y: states[0].y }]
    var pen = Pen(2, 1)
    group.move_samples(edit samples, edit pen, edit signals)
    pen.finish()
  }
}
