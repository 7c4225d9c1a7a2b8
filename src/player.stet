// Plays a plan to a group of tissues, one block of rows after another (src/block.stet). A skipper
// says which of a loop's repetitions needn't be played (src/skipping.stet).

part proofs/player

import ./block { Block, RowCount, rows_that_fit }
import ./layout { Group }
import ./pen { Pen }
import ./plan { Part, Plan, depth_left, samples_of }
import ./signal { Signal }
import ./skipping { SearchSkipper, SimulationSkipper, Skipper }
import ./steady { Tolerance, Watch }
import ./voxel { Points }

// Adds what's heard from these points to the group's curves, which lie one after another. If it's
// given a tolerance, it takes notes too, and returns a watch for each loop.
internal fn play_for_simulation(
  plan: Plan,
  group: Group,
  points: Points,
  tolerance: Tolerance?,
  edit curves: [Signal],
) -> List<Watch> {
  proved require curves.size == group.tissue_count * plan.readouts
  claim result.size == if tolerance is none { 0 } else { plan.loops.size }
  claim never panics except ["deep recursion"]

  var player = Player {
    block: Block(plan, group),
    skipper: SimulationSkipper(plan, group, tolerance),
  }

  player.play_blocks(points, rows_that_fit(plan), edit curves)
  take player.skipper.watches
}

// Adds to the curves in the same way. Each value depends only on the events before it and on
// `row_count`, to the last bit.
internal fn play_for_search(
  plan: Plan,
  group: Group,
  points: Points,
  row_count: RowCount,
  edit curves: [Signal],
) {
  require curves.size == group.tissue_count * plan.readouts

  var player = Player { block: Block(plan, group), skipper: SearchSkipper(plan) }
  player.play_blocks(points, row_count, edit curves)
}

type Player<S: Skipper> { block: Block, skipper: S }

fn Player.play_blocks(edit self, points: Points, row_count: RowCount, edit curves: [Signal]) {
  proved require curves.size == @block.group.tissue_count * @block.plan.readouts
  claim never panics except ["deep recursion"]

  (plan, group) = (@block.plan, @block.group)
  per_block = row_count * group.points_per_row()
  for index in 0..points.chunk_count(per_block) {
    @block.load(points.chunk_up_to(index, per_block))
    @skipper.get_ready(edit @block)
    var pen = Pen(group.tissue_count, plan.readouts)
    @play_parts(plan.parts, edit pen, edit curves)
    pen.finish()
  }
}

// allow(deep-input): it goes only as deep as the sequence's repeats nest.
fn Player.play_parts(edit self, parts: [Part], edit pen: Pen, edit curves: [Signal]) {
  spec loops = (old @block).plan.loops

  require parts.all(part => part.fits(@block.plan.shape, @block.plan.loops.size))
  proved require @can_fill(samples_of(parts, loops), pen, curves)
  claim @is_like(old self) and pen.has_moved(old pen, samples_of(parts, loops))
  claim never panics except ["deep recursion"]
  claim terminates
  decreases (depth_left(parts, @block.plan.loops.size), 2)

  for at, part in parts {
    invariant @is_like(old self) and pen.has_moved(old pen, samples_of(parts[..at], loops))

    match part {
      :run(run) => @block.play_run(run, edit pen, edit curves)
      :repeat(index) => @play_loop(index, edit pen, edit curves)
    }
  }
}

fn Player.play_loop(edit self, index: Size, edit pen: Pen, edit curves: [Signal]) {
  spec places = Part.repeat(index).samples((old @block).plan.loops)

  require index < @block.plan.loops.size
  proved require @can_fill(places, pen, curves)
  claim @is_like(old self) and pen.has_moved(old pen, places)
  claim never panics except ["deep recursion"]
  decreases (@block.plan.loops.size - index, 1)

  @skipper.enter(@block, index)
  repeat = @block.plan.loops[index]
  var left = repeat.count, skipped: Int? = none
  while left > 0 {
    invariant left >= 0
      and @is_like(old self)
      and pen.has_moved(old pen, (repeat.count - left) * repeat.readouts)

    if skipped is none and @skipper.repetitions_to_settle(@block, index, left) is some(more) {
      skipped = left - more
    }

    if skipped == left {
      @skipper.skip(edit @block, index)
      return @play_settled(index, left, edit pen, edit curves)
    }

    if repeat.unrolled is some(unrolled) {
      count = min(left, unrolled.count)
      @block.play_unrolled(unrolled, count, repeat.readouts, edit pen, edit curves)
      left -= count
    } else {
      @play_parts(repeat.body, edit pen, edit curves)
      left -= 1
    }
  }
}

// From a loop's steady state every repetition is the same, so one is played for all `count`.
fn Player.play_settled(edit self, index: Size, count: Int, edit pen: Pen, edit curves: [Signal]) {
  spec places = count * (old @block).plan.loops[index].readouts

  require index < @block.plan.loops.size
  proved require count > 0 and @can_fill(places, pen, curves)
  claim @is_like(old self) and pen.has_moved(old pen, places)
  claim never panics except ["deep recursion"]
  decreases (@block.plan.loops.size - index, 0)

  (repeat, tissue_count) = (@block.plan.loops[index], @block.group.tissue_count)
  var once = List.filled(tissue_count * repeat.readouts, Signal {})
  var once_pen = Pen(tissue_count, repeat.readouts)
  @play_parts(repeat.body, edit once_pen, edit once)
  once_pen.finish()
  pen.add_copies(once, count, edit curves)
}
