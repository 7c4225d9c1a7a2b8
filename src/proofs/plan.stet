// Why a plan takes as many samples as its sequence has readouts, and has no index out of range.

part of plan

spec fn are_within(parts: [Part], loop_count: Int) -> Bool {
  every part in parts {
    if part is :repeat(index) { index < loop_count }
  }
}

spec fn Body.takes(self, readouts: Int, loops: [Loop]) -> Bool {
  are_within(@parts, loops.size) and samples_of(@parts, loops) + @run.readouts == readouts
}

// Whether it has this many more readouts than before, and no more loops.
spec fn Body.has_more(self, before: Body, readouts: Int) -> Bool {
  if @parts.size == before.parts.size {
    identical(@parts, before.parts) and @run.readouts == before.run.readouts + readouts
  } else {
    @parts.last() is some(:run(ended))
      and identical(@parts, before.parts + [:run(ended)])
      and ended.readouts + @run.readouts == before.run.readouts + readouts
  }
}

// Whether the earlier loops are as they were, and the new ones are complete.
spec fn extends(loops: [Loop], earlier: [Loop]) -> Bool {
  earlier.size <= loops.size
    and (every index in 0..earlier.size { identical(loops[index], earlier[index]) })
    and every index in earlier.size..loops.size {
      is_complete(loops[index], loops) and start_from(loops[index].body, index + 1)
    }
}

spec fn is_complete(it: Loop, loops: [Loop]) -> Bool {
  are_within(it.body, loops.size) and it.adds_up(loops)
}

spec fn keeps_counts(loops: [Loop], earlier: [Loop]) -> Bool {
  earlier.size <= loops.size and every index, it in earlier {
    loops[index].count == it.count and loops[index].readouts == it.readouts
  }
}

proof fn samples_stay(parts: [Part], earlier: [Loop], loops: [Loop]) {
  require are_within(parts, earlier.size), keeps_counts(loops, earlier)
  claim samples_of(parts, loops) == samples_of(parts, earlier)
  claim every it in earlier {
    if is_complete(it, earlier) { is_complete(it, loops) }
  }
}

spec fn Body.all_parts(self) -> [Part] {
  if @run.steps.is_empty() { @parts } else { @parts + [:run(@run)] }
}

spec fn Body.fits(self, planner: Planner) -> Bool {
  @run.readouts < max_run_readouts
    and planner.shape().has_all(@run.steps)
    and every part in @parts { part.fits(planner.shape(), planner.loops.size) }
}

// Whether no table has shrunk, and the new loops have only indexes that are in them.
spec fn Planner.has_grown(self, before: Planner) -> Bool {
  @gaps.items.size >= before.gaps.items.size
    and @delays.items.size >= before.delays.items.size
    and @flips.size >= before.flips.size
    and every index in before.loops.size..@loops.size { @loops[index].fits(@shape(), @loops.size) }
}

// A loop's body has only later loops, so this falls as a walk through the plan goes deeper.
pub spec fn depth_left(parts: [Part], loop_count: Size) -> Int {
  claim 0 <= result <= loop_count
  claim start_from(parts, loop_count - result)
  claim every first in 0..=loop_count {
    if start_from(parts, first) { result <= loop_count - first }
  }

  decreases parts.size

  last = parts.last() else return 0
  max(
    depth_left(parts[..parts.size - 1], loop_count),
    if last is :repeat(index) { loop_count - index } else { 0 },
  )
}
