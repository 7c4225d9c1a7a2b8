// What the player's methods need of each other.

part of player

// Whether the pen is on the group's curves, and they have this many places left.
spec fn Player.can_fill(self, places: Int, pen: Pen, curves: [Signal]) -> Bool {
  pen.curve_count == @group.tissue_count
    and pen.has_room(places, curves)
    and pen.length <= @plan.readouts
    and @is_loaded()
}

spec fn Player.is_loaded(self) -> Bool {
  @samples.size == min(max_run_readouts, @plan.readouts)
    and every track in @block { track.response.repetitions.size >= @watches.size }
}

spec fn Player.is_like(self, other: Player) -> Bool {
  identical(@plan, other.plan)
    and identical(@group, other.group)
    and identical(@block, other.block)
    and @samples.size == other.samples.size
    and @watches.size == other.watches.size
}

// A loop's body has only later loops, so this falls as the player goes deeper.
spec fn depth_left(parts: [Part], loop_count: Size) -> Int {
  claim 0 <= result <= loop_count
  claim start_from(parts, loop_count - result)
  claim every first in 0..=loop_count {
    if start_from(parts, first) { result <= loop_count - first }
  }

  decreases parts.size

  last = parts.last() else return 0
  max(
    depth_left(parts[..parts.size - 1], loop_count),
    if last is :repeat(index) { loop_count - index } else { 0 },
  )
}
