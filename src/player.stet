// Plays a plan to a group of tissues. A block of rows goes through the plan together, so that their
// samples are added up as vectors, and are written to the curves only once for the whole block.

part proofs/player

import ./factors { TissueFactors }
import ./kernel { Train }
import ./layout { Group }
import ./numbers { Count }
import ./pen { Pen }
import ./plan { Loop, Part, Plan, Run, Unrolled, depth_left, max_run_readouts, samples_of }
import ./response { Response }
import ./rows { Sample, State }
import ./signal { Signal }
import ./steady { Watch, lanes_away, strides_to_settle }
import ./voxel { Located }
import ./write_out { effect_repetitions }

// The most that any value may change by because magnets which were very near their steady state
// were taken to be at it, as a share of its tissue's density.
const max_settling_error = 1.0e-10

// A search's ties are only 1e-9 wide, and averages multiply its errors by up to 16. So it skips
// repetitions once a block is this near, or 1 / n of that for the block's nth skip. However many
// there are, they add up to less than half of the screen's margin for rounding.
const search_settling_error = 1.0e-13

// How a row of magnets responds to the plan, and its steady state in each loop.
type Track { response: Response, steady: List<State> }

type Player {
  plan: read Plan,
  group: read Group,
  tissues: TissueFactors,
  block: List<Track> = [],
  // One for each track. In a list of their own, they line up with the cache's lines.
  states: List<State> = [],
  // They're all 0 between runs.
  samples: List<Sample>,
  // One for each loop, or none at all.
  watches: List<Watch>,
  settling_error: F64,
  needs_effects: Bool,
  // How many times the block has skipped repetitions in a search.
  skips: F64 = 0.0,
}
  where tissues.shape == plan.shape
    and states.size == block.size
    and (watches.is_empty() or watches.size == plan.loops.size)
    and (needs_effects or watches.is_empty())
    and block.all(
      track => track.response.spots.shape == plan.shape and track.steady.size == watches.size
    )

// Adds what's heard from these spots to the group's curves, which lie one after another. Returns a
// watch for each loop.
internal fn play<Where: Located>(
  plan: Plan,
  group: Group,
  spots: [Where],
  steady_tolerance: F64,
  edit curves: [Signal],
) -> List<Watch> {
  proved require curves.size == group.tissue_count * plan.readouts
  claim result.size == plan.loops.size
  claim never panics except ["deep recursion"]

  watches = plan.loops.map(repeat => Watch(repeat.count, steady_tolerance, group.width))

  // Settling mustn't sway the notes either, however fine their tolerance.
  var player = Player(plan, group, watches, min(max_settling_error, 1.0e-7 * steady_tolerance))
  player.play_blocks(spots, rows_per_block(plan), edit curves)
  take player.watches
}

// The same with no watches. Each value then depends only on the events before it and on `rows`, to
// the last bit.
internal fn play_for_search<Where: Located>(
  plan: Plan,
  group: Group,
  spots: [Where],
  rows: Rows,
  edit curves: [Signal],
) {
  require curves.size == group.tissue_count * plan.readouts

  var player = Player(plan, group, [], search_settling_error)
  player.play_blocks(spots, rows, edit curves)
}

// The number of rows in a block. More gain nothing.
pub type Rows = Int where 1 <= it <= 16

// A block's factors should fit in a core's second cache.
fn rows_per_block(plan: Plan) -> Rows {
  row_bytes = 512 * (plan.gaps.size + plan.delays.size + plan.flips.size + 8 * plan.loops.size + 2)
  (256 * 1024 / row_bytes).clamp(1, 16)
}

fn Player.new(plan: Plan, group: Group, take watches: List<Watch>, settling_error: F64) -> Player {
  require watches.is_empty() or watches.size == plan.loops.size
  claim identical(result.plan, plan) and identical(result.group, group)
  claim result.watches.size == old watches.size
  claim result.samples.size == min(max_run_readouts, plan.readouts)

  Player {
    plan,
    group,
    tissues: TissueFactors(plan, group.rates),
    samples: List.filled(min(max_run_readouts, plan.readouts), Sample {}),
    watches,
    settling_error,
    needs_effects: not watches.is_empty()
      or plan.loops.any(it => it.count > max(least_played(it), it.stride())),
  }
}

fn Player.play_blocks<Where: Located>(
  edit self,
  spots: [Where],
  rows: Rows,
  edit curves: [Signal],
) {
  proved require curves.size == @group.tissue_count * @plan.readouts
  proved require @samples.size == min(max_run_readouts, @plan.readouts)
  claim @watches.size == old @watches.size
  claim never panics except ["deep recursion"]

  for block in spots.chunks(rows * @group.spots_per_row()) {
    @load(block)
    var pen = Pen(@group.tissue_count, @plan.readouts)
    @play_parts(@plan.parts, edit pen, edit curves)
    pen.finish()
  }
}

// Fills the block with magnets at rest at these spots.
fn Player.load<Where: Located>(edit self, spots: [Where]) {
  claim every track in @block { @has_effects(track) }

  per_row = @group.spots_per_row()
  row_count = spots.size.ceil_div(per_row)
  @block.truncate(row_count)
  while @block.size < row_count {
    @block.push(Track { response: Response(@plan), steady: List.filled(@watches.size, State {}) })
  }

  @skips = 0.0
  @states.clear()
  @states.grow_to(row_count, State {})
  for row, edit track in @block {
    invariant every it in @block[..row] { @has_effects(it) }

    track.response.spots.set(@plan, @tissues, @group.magnets(spots.chunk_up_to(row, per_row)))
    if not @needs_effects { continue }

    track.response.find_repetitions(@plan, @tissues)
    for index, edit steady in track.steady { steady = track.response.steady_state(@plan, index) }
  }
}

// allow(deep-input): it goes only as deep as the sequence's repeats nest.
fn Player.play_parts(edit self, parts: [Part], edit pen: Pen, edit curves: [Signal]) {
  require parts.all(part => part.fits(@plan.shape, @plan.loops.size))
  proved require @can_fill(samples_of(parts, @plan.loops), pen, curves)
  claim @is_like(old self) and pen.has_moved(old pen, samples_of(parts, @plan.loops))
  claim never panics except ["deep recursion"]
  claim terminates
  decreases (depth_left(parts, @plan.loops.size), 2)

  for at, part in parts {
    invariant @is_like(old self) and pen.has_moved(old pen, samples_of(parts[..at], @plan.loops))

    match part {
      :run(run) => @play_run(run, edit pen, edit curves)
      :repeat(index) => @play_loop(index, edit pen, edit curves)
    }
  }
}

fn Player.play_loop(edit self, index: Size, edit pen: Pen, edit curves: [Signal]) {
  spec places = Part.repeat(index).samples(old @plan.loops)

  require index < @plan.loops.size
  proved require @can_fill(places, pen, curves)
  claim @is_like(old self) and pen.has_moved(old pen, places)
  claim never panics except ["deep recursion"]
  decreases (@plan.loops.size - index, 1)

  if edit @watches.get(index) is some(watch) {
    for row, track in @block {
      watch.note(@states[row], track.response.repetitions[index], track.steady[index])
    }
  }

  repeat = @plan.loops[index]
  var left = repeat.count, settles_at: Int? = none
  while left > 0 {
    invariant left >= 0
      and @is_like(old self)
      and pen.has_moved(old pen, (repeat.count - left) * repeat.readouts)

    if left > 1 and not @watches.is_empty() and @has_settled(index) {
      for row, track in @block { @states[row] = track.steady[index] }
      return @play_settled(index, left, edit pen, edit curves)
    }

    done = repeat.count - left
    if @watches.is_empty() and @needs_effects and done >= least_played(repeat) {
      if settles_at is none { settles_at = done + @repetitions_to_settle(index, left) }
      if settles_at == done {
        @skips += 1.0
        return @play_settled(index, left, edit pen, edit curves)
      }
    }

    if repeat.unrolled is some(unrolled) {
      count = min(left, unrolled.count)
      @play_unrolled(unrolled, count, repeat.readouts, edit pen, edit curves)
      left -= count
    } else {
      @play_parts(repeat.body, edit pen, edit curves)
      left -= 1
    }
  }
}

// No event makes an error larger, so each time that a loop is started may add its share.
fn Player.has_settled(self, index: Size) -> Bool {
  require index < @watches.size

  share = @settling_error / (F64(@plan.loops.size) * F64(@plan.loops[index].starts))
  for row, track in @block {
    if lanes_away(@states[row], track.steady[index], share) != 0 { return false }
  }

  true
}

// A search plays this many repetitions before it asks when the rest will settle. The first has
// events that come after its readouts, and a few more may take less time than their effect would.
fn least_played(repeat: Loop) -> Int {
  if repeat.body.any(part => part is :repeat(_)) { 1 } else { effect_repetitions }
}

// How many more repetitions a search has to play. It's `left` if they don't settle before that.
fn Player.repetitions_to_settle(self, index: Size, left: Count) -> Count {
  require index < @plan.loops.size
  proved require every track in @block { track.response.repetitions.size >= @plan.loops.size }
  claim never panics

  stride = @plan.loops[index].stride()
  var most = 0
  for row, track in @block {
    (repetition, steady) =
      (track.response.repetitions[index], track.response.steady_state(@plan, index))
    near = @settling_error / (@skips + 1.0)
    strides = strides_to_settle(@states[row], steady, repetition, stride, left / stride, near)
      else return left
    most = max(most, strides * stride)
  }

  most
}

// From a loop's steady state every repetition is the same, so one is played for all `count`.
fn Player.play_settled(edit self, index: Size, count: Int, edit pen: Pen, edit curves: [Signal]) {
  require index < @plan.loops.size
  proved require count > 0 and @can_fill(count * @plan.loops[index].readouts, pen, curves)
  claim @is_like(old self) and pen.has_moved(old pen, count * @plan.loops[index].readouts)
  claim never panics except ["deep recursion"]
  decreases (@plan.loops.size - index, 0)

  repeat = @plan.loops[index]
  var once = List.filled(@group.tissue_count * repeat.readouts, Signal {})
  var once_pen = Pen(@group.tissue_count, repeat.readouts)
  @play_parts(repeat.body, edit once_pen, edit once)
  once_pen.finish()
  pen.add_copies(once, count, edit curves)
}

fn Player.play_run(edit self, run: Run, edit pen: Pen, edit curves: [Signal]) {
  require run.readouts <= max_run_readouts
  require @plan.shape.has_all(run.steps)
  proved require @can_fill(run.readouts, pen, curves)
  claim @is_like(old self) and pen.has_moved(old pen, run.readouts)
  claim never panics

  edit samples = @samples[..run.readouts]
  for row, track in @block {
    kernel.play(run.steps, @tissues, track.response.spots, edit @states[row], edit samples)
  }

  if run.readouts > 0 { @group.move_samples(edit samples, edit pen, edit curves) }
}

// Plays `count` repetitions, which have this many `readouts` each.
fn Player.play_unrolled(
  edit self,
  unrolled: Unrolled,
  count: Size,
  readouts: Count,
  edit pen: Pen,
  edit curves: [Signal],
) {
  require count <= unrolled.count
  require @plan.shape.has_all(unrolled.steps), @plan.shape.has(unrolled.ending)
  proved require unrolled.takes(readouts) and 0 < count <= unrolled.count
  proved require @can_fill(count * readouts, pen, curves)
  claim @is_like(old self) and pen.has_moved(old pen, count * readouts)
  claim never panics

  steps = unrolled.steps[..count * unrolled.size]
  train = if count > 1 and steps.size == count and readouts == 1 {
    Train.of(steps[1])
  } else {
    none
  }

  edit samples = @samples[..count * readouts]
  for row, track in @block {
    spots = track.response.spots
    if train is some(later) {
      kernel.play(steps[..1], @tissues, spots, edit @states[row], edit samples[..1])
      kernel.play_train(later, @tissues, spots, edit @states[row], edit samples[1..])
    } else {
      kernel.play(steps, @tissues, spots, edit @states[row], edit samples)
    }

    kernel.play([unrolled.ending], @tissues, spots, edit @states[row], edit samples[..0])
  }

  @group.move_samples(edit samples, edit pen, edit curves)
}
