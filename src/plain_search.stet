// A plain search, which only the claims use. It builds every combination in order, and judges each
// by itself.

import ./averages { Averages }
import ./goal { Goal, played_contrast }
import ./search { Limits, Suggestion, Tally }
import ./sequence { Sequence, SequenceError }
import ./timings { count_of, timings_of }

pub spec data Contest {
  // For each combination, by its number. It's none if the builder fails.
  sequences: List<Sequence?>,
  allowed: List<List<Duration>>,
  goal: Goal,
  limits: Limits,
}

pub spec fn contest_of(
  build: pure fn([Duration]) -> Sequence fails SequenceError,
  allowed: [List<Duration>],
  goal: Goal,
  limits: Limits,
) -> Contest {
  opaque

  claim result.allowed == allowed
    and identical(result.goal, goal)
    and identical(result.limits, limits)
  claim result.sequences.size == count_of(allowed)
  claim every number, sequence in result.sequences {
    identical(sequence, built(build, timings_of(allowed, number)))
  }

  numbers = range_list(0, count_of(allowed))
  Contest {
    sequences: numbers.map(it => built(build, timings_of(allowed, it))),
    allowed,
    goal,
    limits,
  }
}

// It's none if the builder fails or doesn't return.
pub spec fn built(
  build: pure fn([Duration]) -> Sequence fails SequenceError,
  timings: [Duration],
) -> Sequence? {
  opaque

  if timings.size > Size.max_items() { return none }
  if try_build(build, timings) returns made { return made }
  none
}

fn try_build(
  build: pure fn([Duration]) -> Sequence fails SequenceError,
  timings: [Duration],
) -> Sequence? {
  some(build(timings)) catch _ { none }
}

pub spec fn makes_bad_angle(
  build: pure fn([Duration]) -> Sequence fails SequenceError,
  timings: [Duration],
) -> Bool {
  opaque

  if timings.size > Size.max_items() { return false }
  if build(timings) fails :bad_angle { return true }
  false
}

pub spec fn has_good_angles(
  build: pure fn([Duration]) -> Sequence fails SequenceError,
  allowed: [List<Duration>],
) -> Bool {
  opaque

  every number in 0..count_of(allowed) { not makes_bad_angle(build, timings_of(allowed, number)) }
}

pub type Verdict = invalid | too_long | too_much_energy | no_readout | compared

pub spec fn verdict_on(made: Sequence?, goal: Goal, limits: Limits) -> Verdict {
  sequence = made else return :invalid
  if sequence.length > limits.length { return :too_long }
  if not (sequence.energy <= limits.energy) { return :too_much_energy }

  needed = if goal.readout is :index(index) { index + 1 } else { 1 }
  if sequence.readout_count < needed { :no_readout } else { :compared }
}

pub spec fn Contest.verdict(self, number: Int) -> Verdict {
  made = @sequences.get(number) else return :invalid
  verdict_on(made, @goal, @limits)
}

pub spec fn Contest.verdicts(self, numbers: [Int]) -> [Verdict] {
  numbers.map(number => @verdict(number))
}

// Whether the tally counts each combination once, under its verdict.
pub spec fn Contest.is_counted_by(self, tally: Tally) -> Bool {
  counts(tally, @verdicts(range_list(0, @sequences.size)))
}

pub spec fn counts(tally: Tally, verdicts: [Verdict]) -> Bool {
  tally.invalid == verdicts.count_of(:invalid)
    and tally.too_long == verdicts.count_of(:too_long)
    and tally.too_much_energy == verdicts.count_of(:too_much_energy)
    and tally.no_readout == verdicts.count_of(:no_readout)
    and tally.compared == verdicts.count_of(:compared)
}

// Whether this many runs of a sequence, back to back, are within the limits.
pub spec fn runs_fit(runs: Int, sequence: Sequence, limits: Limits) -> Bool {
  1 <= runs <= 64
    and runs <= limits.averages
    and runs * sequence.length.micros() <= limits.length.micros()
    and F64(runs) * sequence.energy <= limits.energy
}

// The most runs that fit. It's 1 if none do.
pub spec fn most_runs(sequence: Sequence, limits: Limits) -> Int {
  runs_up_to(64, sequence, limits)
}

pub spec fn runs_up_to(top: Int, sequence: Sequence, limits: Limits) -> Int {
  opaque

  claim 1 <= result <= max(top, 1)
  claim result == 1 or runs_fit(result, sequence, limits)
  claim if limits.averages >= 1
      and sequence.length <= limits.length
      and sequence.energy <= limits.energy {
    runs_fit(result, sequence, limits)
  }

  claim every more in result + 1..=top { not runs_fit(more, sequence, limits) }
  decreases top

  if top <= 1 { return 1 }
  if runs_fit(top, sequence, limits) { top } else { runs_up_to(top - 1, sequence, limits) }
}

pub spec fn scan_micros(sequence: Sequence, limits: Limits) -> Int {
  most_runs(sequence, limits) * sequence.length.micros()
}

pub spec fn scan_energy(sequence: Sequence, limits: Limits) -> F64 {
  F64(most_runs(sequence, limits)) * sequence.energy
}

// The averaged contrast of some runs that each have this contrast.
pub spec fn worth(contrast: F64, runs: Averages) -> F64 {
  opaque

  contrast * F64(runs).sqrt()
}

// The averaged contrast of as many runs of a sequence as fit, by its played contrast.
pub spec fn scan_worth(sequence: Sequence, goal: Goal, limits: Limits) -> F64 {
  worth(played_contrast(goal, sequence), most_runs(sequence, limits))
}

// A combination's averaged contrast. It's NaN if that isn't fit to be compared.
pub spec fn Contest.averaged(self, number: Int) -> F64 {
  some(some(sequence)) = @sequences.get(number) else return F64.nan()
  if @verdict(number) is :compared { scan_worth(sequence, @goal, @limits) } else { F64.nan() }
}

pub spec fn Contest.has_no_nan(self) -> Bool {
  every number in 0..@sequences.size {
    if @verdict(number) is :compared { not @averaged(number).is_nan() }
  }
}

// Whether a contrast is short of another by at most 1e-9 of the larger density.
pub spec fn comes_close(goal: Goal, contrast: F64, other: F64) -> Bool {
  opaque

  contrast >= other or other - contrast <= 1.0e-9 * max(goal.first.density, goal.second.density)
}

// Whether an averaged contrast comes close to that of every combination that's fit to be compared.
pub spec fn Contest.is_near_best(self, contrast: F64) -> Bool {
  every other in 0..@sequences.size {
    if @verdict(other) is :compared { comes_close(@goal, contrast, @averaged(other)) }
  }
}

pub spec fn Contest.is_tied(self, number: Int) -> Bool {
  @verdict(number) is :compared and @is_near_best(@averaged(number))
}

// A tie goes to the shorter scan, then to less energy, and then to the first listed.
pub spec fn Contest.beats(self, number: Int, other: Int) -> Bool {
  some(some(ours)) = @sequences.get(number) else return false
  some(some(theirs)) = @sequences.get(other) else return false
  (our_length, their_length) = (scan_micros(ours, @limits), scan_micros(theirs, @limits))
  (our_energy, their_energy) = (scan_energy(ours, @limits), scan_energy(theirs, @limits))
  is_thriftier = our_energy < their_energy or (our_energy == their_energy and number < other)
  our_length < their_length or (our_length == their_length and is_thriftier)
}

pub spec fn Contest.is_winner(self, number: Int) -> Bool {
  @is_tied(number)
    and every other in 0..@sequences.size { not (@is_tied(other) and @beats(other, number)) }
}

pub spec fn Contest.is_won_by(self, suggestion: Suggestion) -> Bool {
  any winner in 0..@sequences.size { @has_entry(winner, suggestion) and @is_winner(winner) }
}

// Whether the suggestion is this combination, and that's fit to be compared.
pub spec fn Contest.has_entry(self, number: Int, suggestion: Suggestion) -> Bool {
  0 <= number < @sequences.size
    and @verdict(number) is :compared
    and suggestion.timings == timings_of(@allowed, number)
    and identical(@sequences[number], some(suggestion.sequence))
    and identical(suggestion.contrast, played_contrast(@goal, suggestion.sequence))
    and suggestion.averages == most_runs(suggestion.sequence, @limits)
}
