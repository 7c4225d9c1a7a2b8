// Finds the contrast at one readout without playing every repetition before it. The result differs
// from the played one only by rounding.

import ./factors { TissueFactors }
import ./goal { Goal, contrast_between }
import ./layout { Group }
import ./numbers { Count }
import ./pen { Pen }
import ./plan { Plan }
import ./response { Response }
import ./rows { Sample, State }
import ./sequence { Sequence }
import ./signal { Signal }

pub fn estimate(goal: Goal, sequence: Sequence, readout: Count) -> F64 {
  (plan, group) = (Plan(sequence), Group([goal.first, goal.second], 2))
  tissues = TissueFactors(plan, group.rates)
  var response = Response(plan), signals = [Signal {}; 2]
  for spots in goal.field.spots.chunks(group.spots_per_row()) {
    response.spots.set(plan, tissues, group.magnets(spots))
    response.find_repetitions(plan, tissues)
    var states = [State {}]
    response.carry_to(plan, tissues, plan.parts, readout, edit states)

    var samples = [Sample { x: states[0].x, y: states[0].y }]
    var pen = Pen(2, 1)
    group.move_samples(edit samples, edit pen, edit signals)
    pen.finish()
  }

  contrast_between(signals[0], signals[1])
}
