// What the player's methods need of each other.

part of player

spec fn Player.can_fill(self, places: Int, pen: Pen, curves: [Signal]) -> Bool {
  @block.can_fill(places, pen, curves) and @skipper.is_ready_for(@block)
}

spec fn Player.is_like(self, other: Player<S>) -> Bool {
  @block.is_like(other.block) and @skipper.is_ready_for(@block)
}
