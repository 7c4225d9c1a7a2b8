// Tries every combination of the allowed timings, and keeps the one with the most contrast. Each
// is built and screened, and those that might win are played in full.

part proofs/search

import parallel
import random
import ./family { Family }
import ./goal { Goal, measure, played_contrast }
import ./plain_search {
  Contest, Verdict, built, contest_of, counts, has_good_angles, makes_bad_angle, verdict_on,
}
import ./screen { Screen }
import ./sequence { Sequence, SequenceError }
import ./timings {
  Order, Walk, are_allowed, combination, count_combinations, count_of, has_choices, timings_of,
}

// The most that a suggested sequence may take. Energy is in µT²·ms, and may be infinity.
pub data Limits { length: Duration, energy: F64 }

// What became of the combinations. Each is counted once, under the first of these that applies.
pub data Tally {
  // They made no valid sequence, as when events overlapped.
  invalid: Int = 0,
  too_long: Int = 0,
  too_much_energy: Int = 0,
  // Their sequences didn't have the goal's readout.
  no_readout: Int = 0,
  compared: Int = 0,
}

fn Tally.add(edit self, other: Tally) {
  @invalid += other.invalid
  @too_long += other.too_long
  @too_much_energy += other.too_much_energy
  @no_readout += other.no_readout
  @compared += other.compared
}

pub data Suggestion {
  timings: List<Duration>,
  sequence: Sequence,
  contrast: F64,
  // The index of the readout that has that contrast.
  readout: Size,
  tally: Tally = Tally {},
}

pub type SearchError = bad_limits | no_choices(Size) | too_many_combinations | nothing_fits(Tally)

pub SearchError is Shown {
  fn text(self) -> Text {
    match self {
      :bad_limits => "a limit can't be negative or NaN"
      :no_choices(index) => "timing {index} has no allowed values"
      :too_many_combinations => "there are more combinations of timings than an Int can count"
      :nothing_fits(tally) => "no timings fit: {tally.invalid} made no valid sequence, "
        + "{tally.too_long} took too long, {tally.too_much_energy} took too much energy "
        + "and {tally.no_readout} lacked the readout"
    }
  }
}

pub spec fn Suggestion.respects(self, allowed: [List<Duration>], limits: Limits) -> Bool {
  are_allowed(@timings, allowed)
    and @sequence.length <= limits.length
    and @sequence.energy <= limits.energy
}

// Enough to keep many cores busy, though some parts are all rejected and take no time.
const max_parts = 128

// The finalists are played after this many combinations, so that they can't pile up if they all
// tie.
const batch_size = 4096

pub fn search(
  build: pure fn([Duration]) -> Sequence fails SequenceError,
  allowed: [List<Duration>],
  goal: Goal,
  limits: Limits,
) -> Suggestion fails SearchError | SequenceError {
  claim if succeeds { result.respects(allowed, limits) }
  claim if succeeds { identical(result.sequence, build(result.timings)) }
  claim if succeeds {
    contest_of(build, allowed, goal, limits).is_counted_by(result.tally)
  }

  claim if fails SearchError.nothing_fits(tally) {
    contest_of(build, allowed, goal, limits).is_counted_by(tally)
  }

  claim if succeeds {
    identical(result.contrast, played_contrast(goal, result.sequence))
  }

  claim if succeeds and estimates_hold(build, allowed, goal, limits) {
    contest_of(build, allowed, goal, limits).is_won_by(result)
  }

  claim if fails SearchError.nothing_fits(tally) {
    if estimates_hold(build, allowed, goal, limits) { tally.compared == 0 }
  }

  claim if fails SequenceError(_) { not has_good_angles(build, allowed) }

  task = Task(build, allowed, goal, limits)
  found = try_all(build, task)
  proof finds_the_winner(found, task.contest(build))
  best = found.best else fail SearchError.nothing_fits(found.tally)
  proof unfold built(build, best.timings)
  Suggestion { ..best, tally: found.tally }
}

// What the proofs take for granted about the arithmetic, which is only tested: each estimate that
// this search makes is within the screen's margin of the played contrast, and none of those is NaN.
pub spec fn estimates_hold(
  build: pure fn([Duration]) -> Sequence fails SequenceError,
  allowed: [List<Duration>],
  goal: Goal,
  limits: Limits,
) -> Bool {
  contest_of(build, allowed, goal, limits).has_no_nan()
    and Task(build, allowed, goal, limits) returns task
    and try_all(build, task) returns found
    and found.estimates_held
}

// A request that has been checked, and the order in which to try it.
data Task { order: Order, goal: read Goal, limits: Limits }

fn Task.new(
  build: pure fn([Duration]) -> Sequence fails SequenceError,
  allowed: [List<Duration>],
  goal: Goal,
  limits: Limits,
) -> Task fails SearchError {
  claim fails SearchError.bad_limits == not (limits.length >= 0s and limits.energy >= 0.0)
  claim if fails SearchError.no_choices(index) {
    allowed.get(index) is some(choices) and choices.is_empty()
  }

  claim if fails SearchError.too_many_combinations { count_of(allowed) > Int.max_value() }
  claim if succeeds {
    result.order.allowed == allowed
      and identical(result.goal, goal)
      and identical(result.limits, limits)
  }

  claim never fails :nothing_fits(_)

  if not (limits.length >= 0s and limits.energy >= 0.0) { fail :bad_limits }
  if allowed.find_where(choices => choices.is_empty()) is some(index) { fail :no_choices(index) }

  count = count_combinations(allowed) else fail :too_many_combinations
  innermost = period_timing(build, allowed, goal, count) else max(allowed.size - 1, 0)
  Task { order: Order(allowed, count, innermost), goal, limits }
}

// Shares the combinations out among the cores.
fn try_all(build: pure fn([Duration]) -> Sequence fails SequenceError, task: Task) -> Findings
    fails SequenceError {
  claim if fails { not has_good_angles(build, task.order.allowed) }
  claim if succeeds {
    result.cover(task.contest(build), range_list(0, task.order.count))
  }

  count = task.order.count
  per_part = count.ceil_div(max_parts)
  parts = parallel.filled_by(count.ceil_div(per_part), part => {
    first = part * per_part
    search_part(build, task, first, first + min(per_part, count - first))
  })

  prove are_parts_of(parts, task.contest(build), task.order.numbers(), per_part)

  var found = Findings {}
  for at, part in parts {
    spec numbers = task.order.numbers()
    spec done = min(at * per_part, count)

    // The parts so far cover the start of the order.
    invariant found.cover(task.contest(build), numbers[..done])

    spec before = found
    found.add(part)
    proof parts_join(
      before,
      part,
      found,
      task.contest(build),
      numbers[..min(done + per_part, count)],
      done,
    )
  }

  // The order has each number once, so it doesn't matter that they weren't taken in turn.
  prove is_permutation(task.order.numbers(), range_list(0, count))
  found
}

type Findings {
  best: Suggestion? = none,
  best_number: Int = 0,
  tally: Tally = Tally {},
  estimates_held: ProofOnly<Bool> = proof_only(true),
}

fn Findings.add(edit self, other: Findings) {
  claim @joins(old self, other)

  @tally.add(other.tally)
  @estimates_held = proof_only(@estimates_held and other.estimates_held)
  if other.best is some(best) { @offer(best, other.best_number) }
}

fn Findings.offer(edit self, take candidate: Suggestion, number: Int) {
  claim @has_better_of(old self, some(old candidate), number)
  claim @tally == old @tally and @estimates_held == old @estimates_held

  if @best is some(best) and not candidate.beats(best, is_earlier: number < @best_number) { return }
  (@best, @best_number) = (candidate, number)
}

// Of two with the same contrast, the shorter is better, then the one with less energy, and then the
// one whose timings are listed earlier.
fn Suggestion.beats(self, other: Suggestion, is_earlier: Bool) -> Bool {
  if @contrast != other.contrast { return @contrast > other.contrast }
  if @sequence.length != other.sequence.length { return @sequence.length < other.sequence.length }
  if @sequence.energy != other.sequence.energy { return @sequence.energy < other.sequence.energy }
  is_earlier
}

// Looks for a timing that sets only the period of the readout's repeat, by changing each in a few
// combinations. The screen is far quicker if that one changes fastest, and the result is the same.
fn period_timing(
  build: pure fn([Duration]) -> Sequence fails SequenceError,
  allowed: [List<Duration>],
  goal: Goal,
  count: Int,
) -> Size? {
  proved require has_choices(allowed)

  var rng = random.new(1)
  for _ in 0..min(count / 256, 32) {
    timings = combination(allowed, rng.below(count))
    sequence = build(timings) catch _ { continue }
    if not goal.readout.is_in(sequence) { continue }

    family = Family(0, sequence, try goal.readout.index_in(sequence))
    for index, choices in allowed {
      var changed = copy timings
      changed[index] = choices[rng.below(choices.size)]
      other = build(changed) catch _ { continue }
      if family.period_of(other) is some(period) and period != family.period { return index }
    }
  }

  none
}

// Tries the combinations from position `first` of the order until just before `last`.
fn search_part(
  build: pure fn([Duration]) -> Sequence fails SequenceError,
  task: Task,
  first: Int,
  last: Int,
) -> Findings fails SequenceError {
  spec numbers = task.order.numbers()

  require 0 <= first < last <= task.order.count
  claim if succeeds { result.cover(task.contest(build), numbers[first..last]) }
  claim if fails { not has_good_angles(build, task.order.allowed) }

  var found = Findings {}, screen = Screen(task.goal), start = first
  while start < last {
    invariant first <= start <= last and knows(screen, task.contest(build))

    // Each batch ends by playing its finalists, so none is left waiting in the screen.
    invariant found.cover(task.contest(build), numbers[first..start])

    end = start + min(batch_size, last - start)
    batch = search_batch(build, task, start, end, edit screen)
    spec before = found
    found.add(batch)
    proof parts_join(before, batch, found, task.contest(build), numbers[first..end], start - first)
    start = end
  }

  found
}

// Builds and screens the combinations from `start` until just before `end`, and plays the
// finalists.
fn search_batch(
  build: pure fn([Duration]) -> Sequence fails SequenceError,
  task: Task,
  start: Int,
  end: Int,
  edit screen: Screen,
) -> Findings fails SequenceError {
  spec numbers = task.order.numbers()

  require 0 <= start < end <= task.order.count
  proved require knows(screen, task.contest(build))
  claim if succeeds { knows(screen, task.contest(build)) }
  claim if succeeds { result.cover(task.contest(build), numbers[start..end]) }
  claim if fails { not has_good_angles(build, task.order.allowed) }

  var tally = Tally {}, walk = Walk(task.order, start)
  for position in start..end {
    invariant identical(walk.order, task.order) and knows(screen, task.contest(build))
    invariant counts(tally, task.contest(build).verdicts(numbers[start..position]))
    invariant holds_leaders(screen, task.contest(build), numbers[start..position])

    walk.move_to(position)
    spec (counted, screened) = (tally, screen)
    proof blames_the_builder(build, task, walk.number)
    admitted = admit(build, walk.timings, task, edit tally)
    proof counts_one_more(counted, tally, task.contest(build), numbers, start, position)
    if take admitted is some(sequence) { screen.add(walk.number, sequence) }
    proof holds_one_more(screened, screen, task.contest(build), numbers, start, position)
  }

  spec screened = screen
  finalists = screen.take_finalists()
  proof leaders_are_finalists(screened, screen, finalists, task.contest(build), numbers[start..end])
  Findings { ..play_all(build, task, finalists), tally, estimates_held: screen.estimates_held }
}

fn play_all(
  build: pure fn([Duration]) -> Sequence fails SequenceError,
  task: Task,
  finalists: [Int],
) -> Findings fails SequenceError {
  proved require every number in finalists { task.contest(build).verdict(number) is :compared }
  claim succeeds and result.are_from(task.contest(build))
  claim if succeeds { loses_none(result, true, task.contest(build), finalists) }

  var found = Findings {}
  for at, number in finalists {
    invariant found.are_from(task.contest(build))
    invariant loses_none(found, true, task.contest(build), finalists[..at])

    found.offer(play(build, task, number), number)
  }

  found
}

// Builds a finalist again, and plays it in full.
fn play(
  build: pure fn([Duration]) -> Sequence fails SequenceError,
  task: Task,
  number: Int,
) -> Suggestion fails SequenceError {
  proved require task.contest(build).verdict(number) is :compared
  claim succeeds and task.contest(build).has_entry(number, result)

  timings = combination(task.order.allowed, number)
  proof unfold built(build, timings)
  sequence = build(timings)
  (readout, contrast) = measure(task.goal, sequence)
  proof unfold played_contrast(task.goal, sequence)
  Suggestion { timings, sequence, contrast, readout }
}

// Counts one combination, and returns its sequence if that's fit to be compared.
inline fn admit(
  build: pure fn([Duration]) -> Sequence fails SequenceError,
  timings: [Duration],
  task: Task,
  edit tally: Tally,
) -> Sequence? fails SequenceError {
  claim if fails { makes_bad_angle(build, timings) }
  claim if succeeds {
    tally.has_one_more(old tally, task.verdict(built(build, timings)))
  }

  claim if succeeds {
    (result is not none) == (task.verdict(built(build, timings)) is :compared)
  }

  claim if succeeds and result is some(sequence) {
    identical(built(build, timings), some(sequence)) and identical(sequence, build(timings))
  }

  // The plain search calls the builder just as this does.
  proof {
    unfold built(build, timings)
    unfold makes_bad_angle(build, timings)
  }

  sequence = build(timings) catch problem {
    // The other problems are to be expected of some timings. This one is a mistake in `build`.
    if problem is :bad_angle { fail problem }
    tally.invalid += 1
    return none
  }

  if sequence.length > task.limits.length {
    tally.too_long += 1
  } else if not (sequence.energy <= task.limits.energy) {
    tally.too_much_energy += 1
  } else if not task.goal.readout.is_in(sequence) {
    tally.no_readout += 1
  } else {
    tally.compared += 1
    return sequence
  }

  none
}
