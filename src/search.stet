// Tries every combination of the allowed timings, and keeps the thriftiest of those that tie for
// the most averaged contrast. Each is built and screened, and those that might win are played up
// to the goal's readout (src/finalist.stet).

part proofs/search

import parallel
import random
import ./averages { Averages, averaged }
import ./family { Family }
import ./goal { Goal, measure, played_contrast }
import ./plain_search {
  Contest, Verdict, built, comes_close, contest_of, counts, has_good_angles, makes_bad_angle,
  most_runs, runs_fit, scan_energy, scan_micros, scan_worth, verdict_on, worth,
}
import ./screen { Screen }
import ./sequence { Sequence, SequenceError }
import ./timings {
  Order, Walk, are_allowed, combination, count_combinations, count_of, has_choices, timings_of,
}

// The most that a suggested scan may take, in all of its runs. Energy is in µT²·ms, and may be
// infinity. `averages` is the most runs, from 1 to 64.
pub data Limits { length: Duration, energy: F64, averages: Int = 1 }

// The most runs of a sequence that are within the limits, given that one is.
inline fn Limits.averages_for(self, sequence: Sequence) -> Averages {
  proved require 1 <= @averages <= 64
  proved require 0s < sequence.length <= @length and sequence.energy <= @energy
  claim result == most_runs(sequence, self) and runs_fit(result, sequence, self)

  // This spares most searches a division for each combination.
  if @averages == 1 { return 1 }

  var runs = min(@averages, @length / sequence.length)
  while F64(runs) * sequence.energy > @energy {
    invariant most_runs(sequence, self) <= runs <= min(@averages, @length / sequence.length)

    runs -= 1
  }

  runs
}

// What became of the combinations. Each is counted once, under the first of these that applies to
// one run of its sequence.
pub data Tally {
  // They made no valid sequence, as when events overlapped.
  invalid: Int = 0,
  too_long: Int = 0,
  too_much_energy: Int = 0,
  // Their sequences didn't have the goal's readout.
  no_readout: Int = 0,
  compared: Int = 0,
}

fn Tally.add(edit self, other: Tally) {
  @invalid += other.invalid
  @too_long += other.too_long
  @too_much_energy += other.too_much_energy
  @no_readout += other.no_readout
  @compared += other.compared
}

// Its sequence, contrast and readout are those of one run.
pub data Suggestion {
  timings: List<Duration>,
  sequence: Sequence,
  contrast: F64,
  // The index of the readout that has that contrast.
  readout: Size,
  tally: Tally = Tally {},
  // How many times to run the sequence, back to back.
  averages: Averages = 1,
}

// Its contrast times the square root of its averages, which is what a search ranks by.
pub fn Suggestion.averaged_contrast(self) -> F64 {
  claim identical(result, @contrast * F64(@averages).sqrt())

  averaged(@contrast, @averages)
}

pub type SearchError = bad_limits | no_choices(Size) | too_many_combinations | nothing_fits(Tally)

pub SearchError is Shown {
  fn text(self) -> Text {
    match self {
      :bad_limits => "a limit can't be negative or NaN, and averages have to be from 1 to 64"
      :no_choices(index) => "timing {index} has no allowed values"
      :too_many_combinations => "there are more combinations of timings than an Int can count"
      :nothing_fits(tally) => "no timings fit: {tally.invalid} made no valid sequence, "
        + "{tally.too_long} took too long, {tally.too_much_energy} took too much energy "
        + "and {tally.no_readout} lacked the readout"
    }
  }
}

pub spec fn Suggestion.respects(self, allowed: [List<Duration>], limits: Limits) -> Bool {
  are_allowed(@timings, allowed)
    and @sequence.length <= limits.length
    and @sequence.energy <= limits.energy
    and runs_fit(@averages, @sequence, limits)
}

// Enough to keep many cores busy, though some parts are all rejected and take no time.
const max_parts = 128

// The finalists are played after this many combinations, so that they can't pile up if they all
// tie.
const batch_size = 4096

pub fn search(
  build: pure fn([Duration]) -> Sequence fails SequenceError,
  allowed: [List<Duration>],
  goal: Goal,
  limits: Limits,
) -> Suggestion fails SearchError | SequenceError {
  claim if succeeds { result.respects(allowed, limits) }
  claim if succeeds { result.averages == most_runs(result.sequence, limits) }
  claim if succeeds { identical(result.sequence, build(result.timings)) }
  claim if succeeds {
    contest_of(build, allowed, goal, limits).is_counted_by(result.tally)
  }

  claim if fails SearchError.nothing_fits(tally) {
    contest_of(build, allowed, goal, limits).is_counted_by(tally)
  }

  claim if succeeds {
    identical(result.contrast, played_contrast(goal, result.sequence))
  }

  claim if succeeds and estimates_hold(build, allowed, goal, limits) {
    contest_of(build, allowed, goal, limits).is_won_by(result)
  }

  claim if fails SearchError.nothing_fits(tally) {
    if estimates_hold(build, allowed, goal, limits) { tally.compared == 0 }
  }

  claim if fails SequenceError(_) { not has_good_angles(build, allowed) }

  task = Task(build, allowed, goal, limits)
  found = try_all(build, task)
  proof finds_the_winner(found, task.contest(build))
  pick = found.pick else fail SearchError.nothing_fits(found.tally)
  timings = combination(allowed, pick.cost.number)
  proof unfold built(build, timings)
  sequence = build(timings)
  Suggestion {
    timings,
    sequence,
    contrast: pick.contrast,
    readout: pick.readout,
    tally: found.tally,
    averages: pick.averages,
  }
}

// What the proofs take for granted about the arithmetic, which is only tested: each estimate that
// this search makes is within the screen's margin of the played contrast, and none of those is NaN.
pub spec fn estimates_hold(
  build: pure fn([Duration]) -> Sequence fails SequenceError,
  allowed: [List<Duration>],
  goal: Goal,
  limits: Limits,
) -> Bool {
  contest_of(build, allowed, goal, limits).has_no_nan()
    and Task(build, allowed, goal, limits) returns task
    and try_all(build, task) returns found
    and found.estimates_held
}

// A request that has been checked, and the order in which to try it.
data Task { order: Order, goal: read Goal, limits: Limits } where 1 <= limits.averages <= 64

fn Task.new(
  build: pure fn([Duration]) -> Sequence fails SequenceError,
  allowed: [List<Duration>],
  goal: Goal,
  limits: Limits,
) -> Task fails SearchError {
  claim fails SearchError.bad_limits
    == not (limits.length >= 0s and limits.energy >= 0.0 and 1 <= limits.averages <= 64)
  claim if fails SearchError.no_choices(index) {
    allowed.get(index) is some(choices) and choices.is_empty()
  }

  claim if fails SearchError.too_many_combinations { count_of(allowed) > Int.max_value() }
  claim if succeeds {
    result.order.allowed == allowed
      and identical(result.goal, goal)
      and identical(result.limits, limits)
  }

  claim never fails :nothing_fits(_)

  if not (limits.length >= 0s and limits.energy >= 0.0) { fail :bad_limits }
  if Averages.of(limits.averages) is none { fail :bad_limits }
  if allowed.find_where(choices => choices.is_empty()) is some(index) { fail :no_choices(index) }

  count = count_combinations(allowed) else fail :too_many_combinations
  innermost = period_timing(build, allowed, goal, count) else max(allowed.size - 1, 0)
  Task { order: Order(allowed, count, innermost), goal, limits }
}

// Each part has to pick before the most contrast is known. If that leaves its pick out of the tie,
// the part is tried again. It can't just keep all that might win, since a contrast that creeps up
// with the scan's length makes that every combination. Seldom is more than one part tried again,
// and none is if all the timings tie. The job `search_rise` in bench/jobs.stet is the worst case.
fn try_all(build: pure fn([Duration]) -> Sequence fails SequenceError, task: Task) -> Findings
    fails SequenceError {
  claim if fails { not has_good_angles(build, task.order.allowed) }
  claim if succeeds { result.decide(task.contest(build)) }

  (drafts, draft) = try_parts(build, task, [], -F64.infinity())
  (_, found) = try_parts(build, task, drafts, draft.most)
  spec both_held = draft.estimates_held and found.estimates_held
  checked = Findings { ..found, estimates_held: proof_only(both_held) }
  proof second_try_decides(draft, found, checked, task.contest(build))
  checked
}

// Shares the combinations out among the cores, and returns each part's findings and their sum. Some
// combination is `known` to have that much contrast. A part's draft is kept if that settles it.
fn try_parts(
  build: pure fn([Duration]) -> Sequence fails SequenceError,
  task: Task,
  drafts: [Findings],
  known: F64,
) -> (List<Findings>, Findings) fails SequenceError {
  spec contest = task.contest(build)
  spec numbers = task.order.numbers()

  proved require is_reached(contest, known)
  proved require are_parts_of(drafts, contest, numbers, task.part_size())
  claim if fails { not has_good_angles(build, task.order.allowed) }
  claim if succeeds { are_parts_of(result.0, contest, numbers, task.part_size()) }
  claim if succeeds { result.1.cover(contest, range_list(0, task.order.count)) }
  claim if succeeds { result.1.build_on(known, task.goal) }

  (count, per_part) = (task.order.count, task.part_size())
  parts = parallel.filled_by(count.ceil_div(per_part), part => {
    if drafts.get(part) is some(draft) and draft.is_settled(known, task.goal) { return draft }
    first = part * per_part
    search_part(build, task, first, first + min(per_part, count - first), known)
  })

  prove are_parts_of(parts, contest, numbers, per_part)
  prove every part in parts { part.is_settled(known, task.goal) }

  var found = Findings { most: known }
  for at, part in parts {
    spec done = min(at * per_part, count)

    // The parts so far cover the start of the order.
    invariant found.cover(contest, numbers[..done]) and found.build_on(known, task.goal)

    spec before = found
    found.add(part, task.goal)
    proof parts_join(before, part, found, contest, numbers[..min(done + per_part, count)], done)
    proof settled_parts_join(before, part, found, known, task.goal)
  }

  // The order has each number once, so it doesn't matter that they weren't taken in turn.
  prove is_permutation(numbers, range_list(0, count))
  (parts, found)
}

fn Task.part_size(self) -> Int { @order.count.ceil_div(max_parts) }

// What breaks a tie. The length and energy are the whole scan's.
data Cost { length: Duration, energy: F64, number: Int }

// The shorter scan is thriftier, then the one with less energy, and then the first listed.
fn Cost.is_below(self, other: Cost) -> Bool {
  if @length != other.length { return @length < other.length }
  if @energy != other.energy { return @energy < other.energy }
  @number < other.number
}

// A combination that has been played, so its contrast is no estimate.
data Entry { cost: Cost, contrast: F64, readout: Size, averages: Averages, averaged: F64 }

// What's been learned from some of the combinations.
type Findings {
  // The most averaged contrast that's been seen.
  most: F64,
  // No combination that ties with `most` is thriftier than this one. It may have fallen out of the
  // tie itself, if `most` has risen since it was picked.
  pick: Entry? = none,
  tally: Tally = Tally {},
  estimates_held: ProofOnly<Bool> = proof_only(true),
}

fn Findings.add(edit self, other: Findings, goal: Goal) {
  claim @joins(old self, other, goal)

  @tally.add(other.tally)
  @estimates_held = proof_only(@estimates_held and other.estimates_held)
  if not goal.ties(@most, other.most) { @pick = none }
  if goal.ties(other.most, @most) and other.pick is some(pick) and @would_pick(pick.cost) {
    @pick = pick
  }

  if other.most > @most { @most = other.most }
}

fn Findings.would_pick(self, cost: Cost) -> Bool {
  pick = @pick else return true
  cost.is_below(pick.cost)
}

fn Findings.offer_if_tied(edit self, entry: Entry, goal: Goal) {
  claim @has_weighed(entry, old self, goal)

  if goal.ties(entry.averaged, @most) and @would_pick(entry.cost) { @pick = entry }
}

// Whether the pick ties with `most`, or else nothing here does.
fn Findings.is_settled(self, most: F64, goal: Goal) -> Bool {
  pick = @pick else return true
  goal.ties(pick.averaged, most) or not goal.ties(@most, most)
}

// Looks for a timing that sets only the period of the readout's repeat, by changing each in a few
// combinations. The screen is far quicker if that one changes fastest, and the result is the same.
fn period_timing(
  build: pure fn([Duration]) -> Sequence fails SequenceError,
  allowed: [List<Duration>],
  goal: Goal,
  count: Int,
) -> Size? {
  proved require has_choices(allowed)

  var rng = random.new(1)
  for _ in 0..min(count / 256, 32) {
    timings = combination(allowed, rng.below(count))
    sequence = build(timings) catch _ { continue }
    if not goal.readout.is_in(sequence) { continue }

    family = Family(0, sequence, try goal.readout.index_in(sequence))
    for index, choices in allowed {
      var changed = copy timings
      changed[index] = choices[rng.below(choices.size)]
      other = build(changed) catch _ { continue }
      if family.period_of(other) is some(period) and period != family.period { return index }
    }
  }

  none
}

// Tries the combinations from position `first` of the order until just before `last`.
fn search_part(
  build: pure fn([Duration]) -> Sequence fails SequenceError,
  task: Task,
  first: Int,
  last: Int,
  known: F64,
) -> Findings fails SequenceError {
  spec numbers = task.order.numbers()

  require 0 <= first < last <= task.order.count
  proved require is_reached(task.contest(build), known)
  claim if succeeds { result.cover(task.contest(build), numbers[first..last]) }
  claim if succeeds { result.build_on(known, task.goal) }
  claim if fails { not has_good_angles(build, task.order.allowed) }

  var found = Findings { most: known }, start = first
  while start < last {
    // Each batch ends by playing its contenders, so none is left waiting in a screen.
    invariant found.cover(task.contest(build), numbers[first..start])

    end = start + min(batch_size, last - start)
    batch = search_batch(build, task, start, end, found.most)
    spec before = found
    found.add(batch, task.goal)
    proof parts_join(before, batch, found, task.contest(build), numbers[first..end], start - first)
    proof settled_parts_join(before, batch, found, known, task.goal)
    start = end
  }

  found
}

// Builds and screens the combinations from `start` until just before `end`, and picks one.
fn search_batch(
  build: pure fn([Duration]) -> Sequence fails SequenceError,
  task: Task,
  start: Int,
  end: Int,
  known: F64,
) -> Findings fails SequenceError {
  spec numbers = task.order.numbers()

  require 0 <= start < end <= task.order.count
  proved require is_reached(task.contest(build), known)
  claim if succeeds { result.cover(task.contest(build), numbers[start..end]) }
  claim if succeeds { result.build_on(known, task.goal) }
  claim if fails { not has_good_angles(build, task.order.allowed) }

  var tally = Tally {}, walk = Walk(task.order, start), screen = Screen(task.goal, known)
  for position in start..end {
    invariant identical(walk.order, task.order) and identical(screen.known, known)
    invariant knows(screen, task.contest(build))
    invariant counts(tally, task.contest(build).verdicts(numbers[start..position]))
    invariant holds_all(screen, task.contest(build), numbers[start..position])

    walk.move_to(position)
    spec (counted, screened) = (tally, screen)
    proof blames_the_builder(build, task, walk.number)
    admitted = admit(build, walk.timings, task, edit tally)
    proof counts_one_more(counted, tally, task.contest(build), numbers, start, position)

    // The screen learns just what the plain search has. Without this, the proof takes a long
    // search.
    prove if admitted is some(sequence) {
      identical(
        task.contest(build).averaged(walk.number),
        scan_worth(sequence, task.goal, task.limits),
      ) and task.contest(build).verdict(walk.number) is :compared
    }

    if take admitted is some(sequence) {
      averages = task.limits.averages_for(sequence)
      screen.add(walk.number, sequence, averages)
    }

    proof holds_one_more(screened, screen, task.contest(build), numbers, start, position)
  }

  screen.finish()
  prove are_contenders(screen, task.contest(build), numbers[start..end])
  found = play_contenders(build, task, screen)
  batch = Findings { ..found, tally, estimates_held: screen.estimates_held }
  proof contenders_cover(screen, found, batch, task.contest(build), numbers[start..end])
  batch
}

fn play_contenders(
  build: pure fn([Duration]) -> Sequence fails SequenceError,
  task: Task,
  screen: Screen,
) -> Findings fails SequenceError {
  spec contest = task.contest(build)

  proved require knows(screen, contest) and is_reached(contest, screen.known)
  claim succeeds and result.are_from(contest) and result.build_on(screen.known, task.goal)
  claim if succeeds and screen.estimates_held {
    every it in screen.contenders { result.account_for(contest, it.number) }
  }

  finalists = screen.finalists()
  var found = play_finalists(build, task, finalists, screen.known)
  spec leading = found
  runners_up = screen.runners_up(found.most)
  play_runners_up(build, task, runners_up, edit found)
  proof screen_loses_none(screen, leading, found, contest, finalists, runners_up)
  found
}

// Finds the most averaged contrast, and picks the thriftiest finalist that ties with it.
fn play_finalists(
  build: pure fn([Duration]) -> Sequence fails SequenceError,
  task: Task,
  numbers: [Int],
  known: F64,
) -> Findings fails SequenceError {
  spec contest = task.contest(build)

  proved require is_reached(contest, known)
  proved require every number in numbers { contest.verdict(number) is :compared }
  claim succeeds and result.are_from(contest) and result.most >= known
  claim if succeeds { result.picks_near(result.most, task.goal) }
  claim if succeeds {
    every number in numbers { result.account_for(contest, number) }
  }

  var entries = List<Entry>(), most = known
  for at, number in numbers {
    invariant entries.size == at and most >= known and is_reached(contest, most)
    invariant every index, entry in entries {
      entry.is_from(contest) and entry.cost.number == numbers[index] and not (entry.averaged > most)
    }

    entry = play(build, task, number)
    if entry.averaged > most { most = entry.averaged }
    entries.push(entry)
  }

  var found = Findings { most }
  for at, entry in entries {
    invariant identical(found.most, most) and found.are_from(contest)
    invariant every number in numbers[..at] { found.outdo(contest, number) }

    found.offer_if_tied(entry, task.goal)
  }

  found
}

// These can only win by thrift. Taking the thriftiest first leaves the fewest to play.
fn play_runners_up(
  build: pure fn([Duration]) -> Sequence fails SequenceError,
  task: Task,
  numbers: [Int],
  edit found: Findings,
) fails SequenceError {
  spec contest = task.contest(build)

  proved require found.are_from(contest) and found.picks_near(found.most, task.goal)
  proved require every number in numbers { contest.verdict(number) is :compared }
  claim succeeds and found.refine(old found, contest)
  claim if succeeds {
    every number in numbers { found.outdo(contest, number) }
  }

  var costs = numbers.map(number => rebuild(build, task, number).1)
  costs.sort_by(cost => (cost.length, cost.energy, cost.number))
  prove every cost in costs { cost.is_from(contest) }

  for at, cost in costs {
    invariant found.refine(old found, contest)
    invariant every done in costs[..at] { found.outdo(contest, done.number) }

    if found.would_pick(cost) {
      entry = play(build, task, cost.number)
      found.offer_if_tied(entry, task.goal)
    }
  }
}

fn play(
  build: pure fn([Duration]) -> Sequence fails SequenceError,
  task: Task,
  number: Int,
) -> Entry fails SequenceError {
  proved require task.contest(build).verdict(number) is :compared
  claim succeeds and result.cost.number == number and result.is_from(task.contest(build))

  (sequence, cost) = rebuild(build, task, number)
  (readout, contrast) = measure(task.goal, sequence)
  averages = task.limits.averages_for(sequence)
  Entry { cost, contrast, readout, averages, averaged: averaged(contrast, averages) }
}

// The screen keeps only a combination's number, so its sequence is built again.
fn rebuild(
  build: pure fn([Duration]) -> Sequence fails SequenceError,
  task: Task,
  number: Int,
) -> (Sequence, Cost) fails SequenceError {
  proved require task.contest(build).verdict(number) is :compared
  claim succeeds and result.1.number == number and result.1.is_from(task.contest(build))
  claim if succeeds {
    identical(task.contest(build).sequences[number], some(result.0))
  }

  timings = combination(task.order.allowed, number)
  proof unfold built(build, timings)
  sequence = build(timings)
  runs = task.limits.averages_for(sequence)
  cost = Cost { length: runs * sequence.length, energy: F64(runs) * sequence.energy, number }
  (sequence, cost)
}

// Counts one combination, and returns its sequence if that's fit to be compared.
inline fn admit(
  build: pure fn([Duration]) -> Sequence fails SequenceError,
  timings: [Duration],
  task: Task,
  edit tally: Tally,
) -> Sequence? fails SequenceError {
  claim if fails { makes_bad_angle(build, timings) }
  claim if succeeds {
    tally.has_one_more(old tally, task.verdict(built(build, timings)))
  }

  claim if succeeds {
    (result is not none) == (task.verdict(built(build, timings)) is :compared)
  }

  claim if succeeds and result is some(sequence) {
    identical(built(build, timings), some(sequence)) and identical(sequence, build(timings))
  }

  // The plain search calls the builder just as this does.
  proof {
    unfold built(build, timings)
    unfold makes_bad_angle(build, timings)
  }

  sequence = build(timings) catch problem {
    // The other problems are to be expected of some timings. This one is a mistake in `build`.
    if problem is :bad_angle { fail problem }
    tally.invalid += 1
    return none
  }

  if sequence.length > task.limits.length {
    tally.too_long += 1
  } else if not (sequence.energy <= task.limits.energy) {
    tally.too_much_energy += 1
  } else if not task.goal.readout.is_in(sequence) {
    tally.no_readout += 1
  } else {
    tally.compared += 1
    return sequence
  }

  none
}
