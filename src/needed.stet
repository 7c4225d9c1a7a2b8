// The number of repetitions that a tissue needs to reach a loop's steady state, which is what its
// note gives. Every way of finding notes counts them like this.

import ./numbers { Count, max_count }

// Any number above the loop's count means that its repetitions ran out first.
pub type Needed = Int where 0 <= it <= max_count + 1

pub inline fn too_many(count: Count) -> Needed { count + 1 }

pub inline fn runs_out(needed: Needed, count: Count) -> Bool { needed >= too_many(count) }

pub inline fn note_for(needed: Needed, count: Count) -> Int? {
  if runs_out(needed, count) { none } else { needed }
}

// What's known so far: the number needed is from `low` to `high`.
pub data Bounds { low: Needed = 0, high: Needed = 0 }

// The indexes of those that aren't exact.
pub fn in_doubt(bounds: [Bounds]) -> List<Size> {
  claim result.size <= bounds.size and every at in result { at < bounds.size }

  List.filled_by(bounds.size, at => Size(at)).filter(at => bounds[at].low != bounds[at].high)
}

// For the slower of two spots.
pub fn Bounds.joined(self, other: Bounds) -> Bounds {
  Bounds { low: max(@low, other.low), high: max(@high, other.high) }
}

// The number of repetitions to try next, or none if there's no doubt left. It takes ever longer
// strides away from the guess, until halving what's left is quicker.
pub fn Bounds.next_try(self, guess: Needed) -> Count? {
  claim (result is none) == (@low >= @high)
  claim if result is some(count) { @low <= count < @high }

  if @low >= @high { return none }

  middle = (@low + @high) / 2
  if guess < @low { return min(@low + (@low - guess) - 1, middle) }
  if guess >= @high { return max(@high - (guess - @high) - 1, middle) }
  guess
}

// What's known once that has been tried.
pub fn Bounds.narrowed(self, guess: Needed, was_enough: Bool) -> Bounds {
  claim if @low < @high { result.high - result.low < @high - @low }

  count = @next_try(guess) else return self
  if was_enough { Bounds { ..self, high: count } } else { Bounds { ..self, low: count + 1 } }
}

expect note_for(0, 3) == 0 and note_for(3, 3) == 3 and note_for(too_many(3), 3) is none
