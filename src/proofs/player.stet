// What the player's methods need of each other.

part of player

// Whether the pen is on the group's curves, and they have this many places left.
spec fn Player.can_fill(self, places: Int, pen: Pen, curves: [Signal]) -> Bool {
  pen.curve_count == @group.tissue_count
    and pen.has_room(places, curves)
    and pen.length <= @plan.readouts
    and @is_loaded()
}

spec fn Player.is_loaded(self) -> Bool {
  @samples.size == min(max_run_readouts, @plan.readouts)
    and every track in @block { @has_effects(track) }
}

spec fn Player.has_effects(self, track: Track) -> Bool {
  if @needs_effects { track.response.repetitions.size >= @plan.loops.size }
}

spec fn Player.is_like(self, other: Player) -> Bool {
  identical(@plan, other.plan)
    and identical(@group, other.group)
    and identical(@block, other.block)
    and @samples.size == other.samples.size
    and @watches.size == other.watches.size
    and @needs_effects == other.needs_effects
}
