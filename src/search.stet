// Tries every combination of the allowed timings, and keeps the one with the most contrast.

import parallel
import ./field { Field }
import ./scan { signals_only }
import ./sequence { Sequence, SequenceError }
import ./signal { Signal }
import ./timings { are_allowed, combination, count_combinations }
import ./tissue { Tissue }

// The most that a suggested sequence may take. Energy is in µT²·ms, and may be infinity.
pub data Limits { length: Duration, energy: F64 }

// The readout at which contrast is measured. `strongest` is whichever has the most.
pub type Readout = last | strongest | index(Size)

// Two tissues to tell apart. Their contrast is the difference between their signals' magnitudes.
pub data Goal {
  first: Tissue,
  second: Tissue,
  field: Field = Field.ideal(),
  readout: Readout = :last,
}

// What became of the combinations. Each is counted once, under the first of these that applies.
pub data Tally {
  // They made no valid sequence, as when events overlapped.
  invalid: Int = 0,
  too_long: Int = 0,
  too_much_energy: Int = 0,
  // Their sequences didn't have the goal's readout.
  no_readout: Int = 0,
  compared: Int = 0,
}

fn Tally.add(edit self, other: Tally) {
  @invalid += other.invalid
  @too_long += other.too_long
  @too_much_energy += other.too_much_energy
  @no_readout += other.no_readout
  @compared += other.compared
}

pub data Suggestion {
  timings: List<Duration>,
  sequence: Sequence,
  contrast: F64,
  // The index of the readout that has that contrast.
  readout: Size,
  tally: Tally = Tally {},
}

pub type SearchError = bad_limits | no_choices(Size) | too_many_combinations | nothing_fits(Tally)

pub SearchError is Shown {
  fn text(self) -> Text {
    match self {
      :bad_limits => "a limit can't be negative or NaN"
      :no_choices(index) => "timing {index} has no allowed values"
      :too_many_combinations => "there are more combinations of timings than an Int can count"
      :nothing_fits(tally) => "no timings fit: {tally.invalid} made no valid sequence, "
        + "{tally.too_long} took too long, {tally.too_much_energy} took too much energy "
        + "and {tally.no_readout} lacked the readout"
    }
  }
}

pub spec fn Suggestion.respects(self, allowed: [List<Duration>], limits: Limits) -> Bool {
  are_allowed(@timings, allowed)
    and @sequence.length <= limits.length
    and @sequence.energy <= limits.energy
}

// Enough to keep many cores busy, though some parts are all rejected and take no time.
const max_parts = 256

pub fn search(
  build: pure fn([Duration]) -> Sequence fails SequenceError,
  allowed: [List<Duration>],
  goal: Goal,
  limits: Limits,
) -> Suggestion fails SearchError | SequenceError {
  claim if succeeds { result.respects(allowed, limits) }
  claim if succeeds { identical(result.sequence, build(result.timings)) }

  if not (limits.length >= 0s and limits.energy >= 0.0) { fail SearchError.bad_limits }
  if allowed.find_where(choices => choices.is_empty()) is some(index) {
    fail SearchError.no_choices(index)
  }

  count = count_combinations(allowed) else fail SearchError.too_many_combinations

  per_part = count.ceil_div(max_parts)
  parts = parallel.filled_by(count.ceil_div(per_part), part => {
    first = part * per_part
    search_part(build, allowed, goal, limits, first, min(per_part, count - first))
  })

  prove every part in parts { part.are_sound(build, allowed, limits) }

  var found = Findings {}
  for part in parts {
    found.tally.add(part.tally)
    if part.best is some(best) { found.offer(best) }
  }

  best = found.best else fail SearchError.nothing_fits(found.tally)
  Suggestion { ..best, tally: found.tally }
}

type Findings { best: Suggestion? = none, tally: Tally = Tally {} }

spec fn Findings.are_sound(
  self,
  build: pure fn([Duration]) -> Sequence fails SequenceError,
  allowed: [List<Duration>],
  limits: Limits,
) -> Bool {
  best = @best else return true
  best.respects(allowed, limits)
    and build(best.timings) returns built
    and identical(best.sequence, built)
}

fn Findings.offer(edit self, take candidate: Suggestion) {
  if @best is some(best) and not candidate.beats(best) { return }
  @best = candidate
}

// Of two with the same contrast, the shorter is better, and then the one with less energy.
fn Suggestion.beats(self, other: Suggestion) -> Bool {
  if @contrast != other.contrast { return @contrast > other.contrast }
  if @sequence.length != other.sequence.length { return @sequence.length < other.sequence.length }
  @sequence.energy < other.sequence.energy
}

// Tries `count` combinations, from number `first` on.
fn search_part(
  build: pure fn([Duration]) -> Sequence fails SequenceError,
  allowed: [List<Duration>],
  goal: Goal,
  limits: Limits,
  first: Int,
  count: Int,
) -> Findings fails SequenceError {
  claim if succeeds { result.are_sound(build, allowed, limits) }

  var found = Findings {}
  for number in first..first + count {
    timings = combination(allowed, number)
    sequence = build(timings) catch problem {
      // The other problems are to be expected of some timings. This one is a mistake in `build`.
      if problem is :bad_angle { fail problem }
      found.tally.invalid += 1
      continue
    }

    if sequence.length > limits.length {
      found.tally.too_long += 1
    } else if not (sequence.energy <= limits.energy) {
      found.tally.too_much_energy += 1
    } else if goal.measure(sequence) is some((readout, contrast)) {
      found.tally.compared += 1
      found.offer(Suggestion { timings, sequence, contrast, readout })
    } else {
      found.tally.no_readout += 1
    }
  }

  found
}

// Returns the index of the goal's readout and the contrast there, if the sequence has that readout.
fn Goal.measure(self, sequence: Sequence) -> (Size, F64)? {
  signals = signals_only(sequence, [@first, @second], @field)
  count = sequence.readout_count
  index = match @readout {
    :last => count - 1
    :index(index) => index
    :strongest =>
      try List.filled_by(count, at => contrast_at(signals, at)).find_max_by(contrast => contrast)
  }

  if 0 <= index < count { (index, contrast_at(signals, index)) } else { none }
}

// `signals` has one tissue's curve and then the other's.
fn contrast_at(signals: [Signal], readout: Int) -> F64 {
  (signals[readout].magnitude() - signals[signals.size / 2 + readout].magnitude()).abs()
}
