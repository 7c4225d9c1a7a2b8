// Tries every combination of the allowed timings, and keeps the one with the most contrast. Each
// is built and screened, and those that might win are played in full.

import parallel
import random
import ./family { Family }
import ./goal { Goal, measure }
import ./screen { Screen }
import ./sequence { Sequence, SequenceError }
import ./timings { Order, Walk, are_allowed, combination, count_combinations, has_choices }

// The most that a suggested sequence may take. Energy is in µT²·ms, and may be infinity.
pub data Limits { length: Duration, energy: F64 }

// What became of the combinations. Each is counted once, under the first of these that applies.
pub data Tally {
  // They made no valid sequence, as when events overlapped.
  invalid: Int = 0,
  too_long: Int = 0,
  too_much_energy: Int = 0,
  // Their sequences didn't have the goal's readout.
  no_readout: Int = 0,
  compared: Int = 0,
}

fn Tally.add(edit self, other: Tally) {
  @invalid += other.invalid
  @too_long += other.too_long
  @too_much_energy += other.too_much_energy
  @no_readout += other.no_readout
  @compared += other.compared
}

pub data Suggestion {
  timings: List<Duration>,
  sequence: Sequence,
  contrast: F64,
  // The index of the readout that has that contrast.
  readout: Size,
  tally: Tally = Tally {},
}

pub type SearchError = bad_limits | no_choices(Size) | too_many_combinations | nothing_fits(Tally)

pub SearchError is Shown {
  fn text(self) -> Text {
    match self {
      :bad_limits => "a limit can't be negative or NaN"
      :no_choices(index) => "timing {index} has no allowed values"
      :too_many_combinations => "there are more combinations of timings than an Int can count"
      :nothing_fits(tally) => "no timings fit: {tally.invalid} made no valid sequence, "
        + "{tally.too_long} took too long, {tally.too_much_energy} took too much energy "
        + "and {tally.no_readout} lacked the readout"
    }
  }
}

pub spec fn Suggestion.respects(self, allowed: [List<Duration>], limits: Limits) -> Bool {
  are_allowed(@timings, allowed)
    and @sequence.length <= limits.length
    and @sequence.energy <= limits.energy
}

// Enough to keep many cores busy, though some parts are all rejected and take no time.
const max_parts = 128

// The finalists are played after this many combinations, so that they can't pile up if they all
// tie.
const batch_size = 4096

pub fn search(
  build: pure fn([Duration]) -> Sequence fails SequenceError,
  allowed: [List<Duration>],
  goal: Goal,
  limits: Limits,
) -> Suggestion fails SearchError | SequenceError {
  claim if succeeds { result.respects(allowed, limits) }
  claim if succeeds { identical(result.sequence, build(result.timings)) }

  if not (limits.length >= 0s and limits.energy >= 0.0) { fail SearchError.bad_limits }
  if allowed.find_where(choices => choices.is_empty()) is some(index) {
    fail SearchError.no_choices(index)
  }

  count = count_combinations(allowed) else fail SearchError.too_many_combinations

  innermost = period_timing(build, allowed, goal, count) else max(allowed.size - 1, 0)
  order = Order(allowed, count, innermost)
  per_part = count.ceil_div(max_parts)
  parts = parallel.filled_by(count.ceil_div(per_part), part => {
    first = part * per_part
    search_part(build, order, goal, limits, first, min(per_part, count - first))
  })

  prove every part in parts { part.are_sound(build, allowed, limits) }

  var found = Findings {}
  for part in parts {
    found.tally.add(part.tally)
    if part.best is some(best) { found.offer(best, part.best_number) }
  }

  best = found.best else fail SearchError.nothing_fits(found.tally)
  Suggestion { ..best, tally: found.tally }
}

type Findings { best: Suggestion? = none, best_number: Int = 0, tally: Tally = Tally {} }

spec fn Findings.are_sound(
  self,
  build: pure fn([Duration]) -> Sequence fails SequenceError,
  allowed: [List<Duration>],
  limits: Limits,
) -> Bool {
  best = @best else return true
  best.respects(allowed, limits)
    and build(best.timings) returns built
    and identical(best.sequence, built)
}

fn Findings.offer(edit self, take candidate: Suggestion, number: Int) {
  if @best is some(best) and not candidate.beats(best, is_earlier: number < @best_number) { return }
  (@best, @best_number) = (candidate, number)
}

// Of two with the same contrast, the shorter is better, then the one with less energy, and then the
// one whose timings are listed earlier.
fn Suggestion.beats(self, other: Suggestion, is_earlier: Bool) -> Bool {
  if @contrast != other.contrast { return @contrast > other.contrast }
  if @sequence.length != other.sequence.length { return @sequence.length < other.sequence.length }
  if @sequence.energy != other.sequence.energy { return @sequence.energy < other.sequence.energy }
  is_earlier
}

// Looks for a timing that sets only the period of the readout's repeat, by changing each in a few
// combinations. The screen is far quicker if that one changes fastest, and the result is the same.
fn period_timing(
  build: pure fn([Duration]) -> Sequence fails SequenceError,
  allowed: [List<Duration>],
  goal: Goal,
  count: Int,
) -> Size? {
  proved require has_choices(allowed)

  var rng = random.new(1)
  for _ in 0..min(count / 256, 32) {
    timings = combination(allowed, rng.below(count))
    sequence = build(timings) catch _ { continue }
    if not goal.readout.is_in(sequence) { continue }

    family = Family(0, sequence, try goal.readout.index_in(sequence))
    for index, choices in allowed {
      var changed = copy timings
      changed[index] = choices[rng.below(choices.size)]
      other = build(changed) catch _ { continue }
      if family.period_of(other) is some(period) and period != family.period { return index }
    }
  }

  none
}

// Tries `count` combinations, from position `first` of the walk on.
fn search_part(
  build: pure fn([Duration]) -> Sequence fails SequenceError,
  order: Order,
  goal: Goal,
  limits: Limits,
  first: Int,
  count: Int,
) -> Findings fails SequenceError {
  claim if succeeds { result.are_sound(build, order.allowed, limits) }

  var found = Findings {}, tally = Tally {}, screen = Screen(goal), walk = Walk(order, first)
  for start in first..first + count by batch_size {
    end = start + min(batch_size, first + count - start)
    for position in start..end {
      walk.move_to(position)
      sequence = admit(build, walk.timings, goal, limits, edit tally) else continue
      screen.add(walk.number, sequence)
    }

    for number in screen.take_finalists() {
      timings = combination(order.allowed, number)
      var recount = Tally {}
      sequence =
        admit(build, timings, goal, limits, edit recount) else panic("it was admitted before")
      (readout, contrast) = measure(goal, sequence)
      found.offer(Suggestion { timings, sequence, contrast, readout }, number)
    }
  }

  Findings { ..found, tally }
}

// Counts one combination, and returns its sequence if that's fit to be compared.
inline fn admit(
  build: pure fn([Duration]) -> Sequence fails SequenceError,
  timings: [Duration],
  goal: Goal,
  limits: Limits,
  edit tally: Tally,
) -> Sequence? fails SequenceError {
  sequence = build(timings) catch problem {
    // The other problems are to be expected of some timings. This one is a mistake in `build`.
    if problem is :bad_angle { fail problem }
    tally.invalid += 1
    return none
  }

  if sequence.length > limits.length {
    tally.too_long += 1
  } else if not (sequence.energy <= limits.energy) {
    tally.too_much_energy += 1
  } else if not goal.readout.is_in(sequence) {
    tally.no_readout += 1
  } else {
    tally.compared += 1
    return sequence
  }

  none
}
