// The number of repetitions that a tissue needs to reach a loop's steady state, which is what its
// note gives. Every way of finding notes counts them like this.

import ./numbers { Count, max_count }

// Any number above the loop's count means that its repetitions ran out first.
pub type Needed = Int where 0 <= it <= max_count + 1

pub inline fn too_many(count: Count) -> Needed { count + 1 }

pub inline fn runs_out(needed: Needed, count: Count) -> Bool { needed >= too_many(count) }

pub inline fn note_for(needed: Needed, count: Count) -> Int? {
  if runs_out(needed, count) { none } else { needed }
}

expect note_for(0, 3) == 0 and note_for(3, 3) == 3 and note_for(too_many(3), 3) is none
