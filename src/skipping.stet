// Once a block has settled in a loop, the player plays one more repetition, which stands for the
// rest. A simulation and a search each have their own way to tell when.

import ./block { Block }
import ./layout { Group }
import ./numbers { Count }
import ./plan { Loop, Plan }
import ./rows { State }
import ./steady { Tolerance, Watch, lanes_away, strides_to_settle }
import ./write_out { effect_repetitions }

// The player calls these in the order that they're listed. Each `index` is a loop's.
internal trait Skipper {
  spec is_ready_for(self, block: Block) -> Bool

  // The block has just been loaded.
  get_ready(edit self, edit block: Block)

  // The block is about to start a run of the loop.
  enter(edit self, block: Block, index: Size)
    require index < block.plan.loops.size
    proved require @is_ready_for(block)

  // How many of the repetitions that are `left` have to be played before the rest can be skipped.
  // If it's too soon to tell, this is none, and the player asks again after a few more.
  repetitions_to_settle(self, block: Block, index: Size, left: Count) -> Count?
    require index < block.plan.loops.size
    proved require @is_ready_for(block)

  // Those have been played, and the rest are about to be skipped.
  skip(edit self, edit block: Block, index: Size)
    require index < block.plan.loops.size
    proved require @is_ready_for(block)
}

// The most that any value may change by because magnets which were very near their steady state
// were taken to be at it, as a share of its tissue's density.
const max_settling_error = 1.0e-10

// A simulation keeps each row's steady states, and puts the magnets there once they're near enough.
// It can take its notes from them too.
pub type SimulationSkipper {
  settling_error: F64 = max_settling_error,
  // One for each loop, if it takes notes.
  pub watches: List<Watch> = [],
  // For each row, its steady state in each loop.
  steady: List<List<State>> = [],
}

// It takes notes if it's given a tolerance for them.
pub fn SimulationSkipper.new(plan: Plan, group: Group, tolerance: Tolerance?) -> SimulationSkipper {
  claim result.watches.size == if tolerance is none { 0 } else { plan.loops.size }

  limit = tolerance else return SimulationSkipper {}
  SimulationSkipper {
    // Settling mustn't sway the notes either, however fine their tolerance.
    settling_error: min(max_settling_error, 1.0e-7 * limit),
    watches: plan.loops.map(repeat => Watch(repeat.count, limit, group.width)),
  }
}

pub SimulationSkipper is Skipper {
  spec fn is_ready_for(self, block: Block) -> Bool {
    block.has_effects()
      and @steady.size == block.states.size
      and every states in @steady { states.size == block.plan.loops.size }
  }

  fn get_ready(edit self, edit block: Block) {
    claim @is_ready_for(block) and block.has_same_job(old block)

    block.find_effects()
    @steady.truncate(block.states.size)
    @steady.grow_to(block.states.size, [])
    for row, edit states in @steady {
      states.clear()
      states.reserve_exact(block.plan.loops.size)
      for index in 0..block.plan.loops.size {
        states.push(block.responses[row].steady_state(block.plan, index))
      }
    }
  }

  inline fn enter(edit self, block: Block, index: Size) {
    edit watch = @watches.get(index) else return
    for row, response in block.responses {
      watch.note(block.states[row], response.repetitions[index], @steady[row][index])
    }
  }

  fn repetitions_to_settle(self, block: Block, index: Size, left: Count) -> Count? {
    if left <= 1 { return none }

    // No event makes an error larger, so each time that a loop is started may add its share.
    loops = block.plan.loops
    share = @settling_error / (F64(loops.size) * F64(loops[index].starts))
    for row, state in block.states {
      if lanes_away(state, @steady[row][index], share) != 0 { return none }
    }

    0
  }

  fn skip(edit self, edit block: Block, index: Size) {
    for row, states in @steady { block.set_state(row, states[index]) }
  }
}

// A search's ties are only 1e-9 wide, and averages multiply its errors by up to 16. So it skips
// repetitions once a block is this near, or 1 / n of that for the block's nth skip. However many
// there are, they add up to less than half of the screen's margin for rounding.
const search_settling_error = 1.0e-13

// A search works out once in each run when the magnets will have settled, and leaves them where
// they are then. So no value depends on the events after it, to the last bit.
pub type SearchSkipper {
  // If no loop is long enough to skip any of, their effects needn't be found.
  has_long_loop: Bool,
  // How many times this block has skipped.
  skips: F64 = 0.0,
}

pub fn SearchSkipper.new(plan: Plan) -> SearchSkipper {
  SearchSkipper {
    has_long_loop: plan.loops.any(it => it.count > max(least_played(it), it.stride())),
  }
}

// A search plays this many repetitions before it asks when the rest will settle. The first has
// events that come after its readouts, and a few more may take less time than their effect would.
fn least_played(repeat: Loop) -> Int {
  if repeat.body.any(part => part is :repeat(_)) { 1 } else { effect_repetitions }
}

pub SearchSkipper is Skipper {
  spec fn is_ready_for(self, block: Block) -> Bool {
    if @has_long_loop { block.has_effects() }
  }

  fn get_ready(edit self, edit block: Block) {
    claim @is_ready_for(block) and block.has_same_job(old block)

    @skips = 0.0
    if @has_long_loop { block.find_effects() }
  }

  fn enter(edit self, _block: Block, _index: Size) {}

  fn repetitions_to_settle(self, block: Block, index: Size, left: Count) -> Count? {
    repeat = block.plan.loops[index]
    if not @has_long_loop or repeat.count - left < least_played(repeat) { return none }

    (stride, near) = (repeat.stride(), search_settling_error / (@skips + 1.0))
    var most = 0
    for row, response in block.responses {
      (repetition, steady) = (response.repetitions[index], response.steady_state(block.plan, index))
      strides = strides_to_settle(
        block.states[row],
        steady,
        repetition,
        stride,
        left / stride,
        near,
      ) else return left
      most = max(most, strides * stride)
    }

    most
  }

  fn skip(edit self, edit _block: Block, _index: Size) { @skips += 1.0 }
}
