// What a search is looking for.

import ./field { Field }
import ./finalist
import ./plain_search { comes_close }
import ./sequence { Sequence }
import ./signal { Signal }
import ./tissue { Tissue }

// The readout at which contrast is measured. `strongest` is whichever has the most.
pub type Readout = last | strongest | index(Size)

// Two tissues to tell apart. Their contrast is the difference between their signals' magnitudes.
pub data Goal {
  first: Tissue,
  second: Tissue,
  field: Field = Field.ideal(),
  readout: Readout = :last,
}

// How far short of the best contrast timings may be and still tie, as a share of the larger
// density.
const tie_width = 1.0e-9

pub inline fn contrast_between(a: Signal, b: Signal) -> F64 {
  (a.magnitude() - b.magnitude()).abs()
}

// Whether timings with this contrast tie with those that have the most.
internal fn Goal.ties(self, contrast: F64, most: F64) -> Bool {
  claim result == comes_close(self, contrast, most)

  contrast >= most or most - contrast <= tie_width * max(@first.density, @second.density)
}

internal fn Readout.is_in(self, sequence: Sequence) -> Bool {
  0 <= (@index_in(sequence) else 0) < sequence.readout_count
}

// It's none if the sequence has to be played to find out.
internal fn Readout.index_in(self, sequence: Sequence) -> Int? {
  match self {
    :last => sequence.readout_count - 1
    :index(index) => index
    :strongest => none
  }
}

// Plays the sequence, and returns the index of the goal's readout and the contrast there.
pub fn measure(goal: Goal, sequence: Sequence) -> (Size, F64) {
  require goal.readout.is_in(sequence)
  claim result.0 < sequence.readout_count
  claim identical(result.1, contrast_at(goal, sequence, result.0))
  claim if goal.readout is :last { result.0 == sequence.readout_count - 1 }
  claim if goal.readout is :index(index) { result.0 == index }

  // No readout has more contrast, by however little, and no earlier one has as much.
  claim if goal.readout is :strongest {
    (every at in 0..sequence.readout_count { not (contrast_at(goal, sequence, at) > result.1) })
      and every at in 0..result.0 { contrast_at(goal, sequence, at) != result.1 }
  }

  signals = played_signals(goal, sequence)
  (first, second) = (signals[..signals.size / 2], signals[signals.size / 2..])
  if goal.readout.index_in(sequence) is some(index) {
    return (index, contrast_between(first[0], second[0]))
  }

  index = strongest(first, second)
  (index, contrast_between(first[index], second[index]))
}

// Each tissue's signals in turn, at the readouts that might be the goal's.
fn played_signals(goal: Goal, sequence: Sequence) -> List<Signal> {
  claim result.size == 2 * if goal.readout is :strongest { sequence.readout_count } else { 1 }

  tissues = [goal.first, goal.second]
  if goal.readout.index_in(sequence) is some(index) {
    return finalist.signals(sequence, tissues, goal.field, index, index + 1)
  }

  finalist.signals(sequence, tissues, goal.field, 0, sequence.readout_count)
}

// The contrast at one of a sequence's readouts, which is played alone unless the goal needs them
// all.
pub spec fn contrast_at(goal: Goal, sequence: Sequence, at: Int) -> F64 {
  (start, end) = if goal.readout is :strongest { (0, sequence.readout_count) } else { (at, at + 1) }
  if not (0 <= start < end <= min(sequence.readout_count, Size.largest())) { return F64.nan() }
  if finalist.signals(sequence, [goal.first, goal.second], goal.field, start, end) returns signals
      and signals.get(at - start) is some(first)
      and signals.get(end - start + at - start) is some(second) {
    return (first.magnitude() - second.magnitude()).abs()
  }

  F64.nan()
}

// What `measure` gives, for claims. It's NaN if that wouldn't return.
pub spec fn played_contrast(goal: Goal, sequence: Sequence) -> F64 {
  opaque

  if try_measure(goal, sequence) returns some(contrast) { return contrast }
  F64.nan()
}

fn try_measure(goal: Goal, sequence: Sequence) -> F64? {
  if goal.readout.is_in(sequence) { measure(goal, sequence).1 } else { none }
}

fn strongest(first: [Signal], second: [Signal]) -> Int {
  require 0 < first.size <= second.size

  contrasts = List.filled_by(first.size, at => contrast_between(first[at], second[at]))
  contrasts.find_max_by(contrast => contrast) else never
}
