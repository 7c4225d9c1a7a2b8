// Simulates many tissues through an MRI pulse sequence, and finds the timings that best tell two of
// them apart.

pub module

import ./src/averages
import ./src/curves
import ./src/field as fields
import ./src/goal as goals
import ./src/plain_search { contest_of }
import ./src/scan
import ./src/search as searching
import ./src/sequence as sequences
import ./src/signal
import ./src/steady
import ./src/timings
import ./src/tissue

pub type Event = sequences.Event
pub type Action = sequences.Action
pub type Pulse = sequences.Pulse
pub type Repeat = sequences.Repeat
pub type Sequence = sequences.Sequence
pub type Turns = sequences.Turns
pub type Twist = sequences.Twist
pub type SequenceError = sequences.SequenceError

pub type Tissue = tissue.Tissue
pub type TissueError = tissue.TissueError

pub type Field = fields.Field
pub type Spot = fields.Spot
pub type FieldError = fields.FieldError

pub type Scan = scan.Scan
pub type Signal = signal.Signal
pub type Tolerance = steady.Tolerance

// Plays a sequence to each tissue, starting from rest. The result takes 16 bytes for each tissue at
// each readout.
pub fn simulate(
  sequence: Sequence,
  tissues: [Tissue],
  field: Field = Field.ideal(),
  steady_tolerance: Tolerance = 0.001,
) -> Scan {
  claim result.tissue_count == tissues.size
  claim every index in 0..tissues.size { result.curve(index).size == sequence.readout_count }
  claim never panics except [curves.too_many_values, "deep recursion", plan.Gap.then]
  claim terminates

  scan.simulate(sequence, tissues, field, steady_tolerance)
}

pub type Goal = goals.Goal
pub type Readout = goals.Readout
pub type Limits = searching.Limits
pub type Averages = averages.Averages
pub type Suggestion = searching.Suggestion
pub type Tally = searching.Tally
pub type SearchError = searching.SearchError

// Finds the timings that give the goal's tissues the most contrast within the limits. `allowed` has
// a list of choices for each timing, and `build` is called with every combination of them. Those
// that it can't make a sequence from, as when events would overlap, are counted and passed over.
//
// A combination's scan is as many runs of its sequence as the limits allow, and it's ranked by its
// averaged contrast, which is one run's times the square root of their number.
//
// Timings tie if they're short of the most averaged contrast by at most 1e-9 of the larger density.
// Of those, the shortest scan wins, then the one with less energy, and then the first listed.
pub fn search(
  build: pure fn([Duration]) -> Sequence fails SequenceError,
  allowed: [List<Duration>],
  goal: Goal,
  limits: Limits,
) -> Suggestion fails SearchError | SequenceError {
  claim if succeeds {
    result.sequence.length <= limits.length and result.sequence.energy <= limits.energy
  }

  // All of the runs together are within the limits too.
  claim if succeeds {
    result.averages <= limits.averages
      and result.averages * result.sequence.length.micros() <= limits.length.micros()
      and F64(result.averages) * result.sequence.energy <= limits.energy
  }

  claim if succeeds { timings.are_allowed(result.timings, allowed) }
  claim if succeeds { identical(result.sequence, build(result.timings)) }
  claim if succeeds {
    contest_of(build, allowed, goal, limits).is_counted_by(result.tally)
  }

  claim if succeeds and searching.estimates_hold(build, allowed, goal, limits) {
    contest_of(build, allowed, goal, limits).is_won_by(result)
  }

  searching.search(build, allowed, goal, limits)
}

// The times from `first` up to `last`, `step` apart, as choices for a search.
pub fn steps(first: Duration, last: Duration, step: Duration) -> List<Duration> {
  require step > 0s

  timings.steps(first, last, step)
}
