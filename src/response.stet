// All that's known about how a row of magnets responds to a plan, before the plan is played.

import ./effect { Effect, apply, no_effect, steady_state }
import ./factors { Magnets, PointFactors, TissueFactors }
import ./kernel
import ./numbers { Count }
import ./plan { Part, Plan }
import ./rows { State }

pub type Response {
  pub points: PointFactors,
  // The effect of one repetition of each loop, once `find_repetitions` has been called.
  pub readonly repetitions: List<Effect>,
}

// Makes room for one row's response after another.
pub fn Response.new(plan: Plan) -> Response {
  claim result.points.shape == plan.shape

  Response { points: PointFactors(plan), repetitions: [] }
}

// Whether it has all of the plan's factors and repetitions.
pub fn Response.is_for(self, plan: Plan, tissues: TissueFactors) -> Bool {
  @points.shape == plan.shape
    and tissues.shape == plan.shape
    and @repetitions.size >= plan.loops.size
}

// This has to follow each change to `points`.
pub fn Response.find_repetitions(edit self, plan: Plan, tissues: TissueFactors) {
  require @points.shape == plan.shape, tissues.shape == plan.shape
  claim @is_for(plan, tissues)

  @repetitions.grow_to(plan.loops.size, no_effect)

  // An outer loop's effect is made from those of the loops inside it.
  for index, repeat in reverse plan.loops {
    var effect = no_effect
    for part in repeat.body { @carry(plan, tissues, part, edit effect) }
    @repetitions[index] = effect
  }
}

// Where endless repetition of a loop leaves the magnets. With no pulse that's exactly rest, which
// solving for it would blur.
pub fn Response.steady_state(self, plan: Plan, index: Size) -> State {
  require index < plan.loops.size <= @repetitions.size

  if plan.loops[index].has_pulse { steady_state(@repetitions[index]) } else { State {} }
}

// Takes an effect's states through a part of the plan, with no readouts.
pub fn Response.carry(self, plan: Plan, tissues: TissueFactors, part: Part, edit states: [State]) {
  require not states.is_empty()
  require @is_for(plan, tissues), part.fits(plan.shape, plan.loops.size)

  match part {
    :run(run) => kernel.carry(run.steps, tissues, @points, edit states)
    :repeat(index) => apply(@repetitions[index], plan.loops[index].count, edit states)
  }
}

// Takes an effect's states through the parts, as far as the readout that has this index. Their x
// and y are then what it adds to the signal, apart from the tissue's density.
// allow(may-not-terminate): it goes only as deep as the sequence's repeats nest.
pub fn Response.carry_to(
  self,
  plan: Plan,
  tissues: TissueFactors,
  parts: [Part],
  readout: Count,
  edit states: [State],
) {
  require not states.is_empty()
  require @is_for(plan, tissues), parts.all(part => part.fits(plan.shape, plan.loops.size))

  var ahead = readout
  for part in parts {
    if ahead >= plan.readouts_in(part) {
      @carry(plan, tissues, part, edit states)
      ahead -= plan.readouts_in(part)
      continue
    }

    match part {
      :run(run) => {
        (steps, delay) = run.steps_up_to(ahead)
        kernel.carry_to(steps, delay, tissues, @points, edit states)
      }
      :repeat(index) => {
        repeat = plan.loops[index]
        apply(@repetitions[index], ahead / repeat.readouts, edit states)
        @carry_to(plan, tissues, repeat.body, ahead % repeat.readouts, edit states)
      }
    }

    return
  }

  panic("the parts have the readout")
}
