// Why a search's parts add up to the plain search.

part of search

spec fn Task.contest(self, build: pure fn([Duration]) -> Sequence fails SequenceError) -> Contest {
  contest_of(build, @order.allowed, @goal, @limits)
}

spec fn Task.verdict(self, made: Sequence?) -> Verdict { verdict_on(made, @goal, @limits) }

proof fn blames_the_builder(
  build: pure fn([Duration]) -> Sequence fails SequenceError,
  task: Task,
  number: Int,
) {
  require 0 <= number < task.order.count
  claim if makes_bad_angle(build, timings_of(task.order.allowed, number)) {
    not has_good_angles(build, task.order.allowed)
  }
}

proof fn counts_one_more(
  before: Tally,
  after: Tally,
  contest: Contest,
  numbers: [Int],
  first: Int,
  position: Int,
) {
  require 0 <= first <= position < numbers.size
  require counts(before, contest.verdicts(numbers[first..position]))
  require after.has_one_more(before, contest.verdict(numbers[position]))
  claim counts(after, contest.verdicts(numbers[first..position + 1]))
}

spec fn Tally.has_one_more(self, before: Tally, verdict: Verdict) -> Bool {
  @invalid == before.invalid + Int(verdict is :invalid)
    and @too_long == before.too_long + Int(verdict is :too_long)
    and @too_much_energy == before.too_much_energy + Int(verdict is :too_much_energy)
    and @no_readout == before.no_readout + Int(verdict is :no_readout)
    and @compared == before.compared + Int(verdict is :compared)
}

// Whether these are the findings for the combinations with these numbers.
spec fn Findings.cover(self, contest: Contest, numbers: [Int]) -> Bool {
  opaque

  counts(@tally, contest.verdicts(numbers))
    and @are_from(contest)
    and if @estimates_held {
      every number in numbers { @account_for(contest, number) }
    }
}

spec fn Findings.are_from(self, contest: Contest) -> Bool {
  is_reached(contest, @most) and if @pick is some(pick) { pick.is_from(contest) }
}

spec fn Entry.is_from(self, contest: Contest) -> Bool {
  @cost.is_from(contest)
    and identical(@averaged, contest.averaged(@cost.number))
    and contest.sequences.get(@cost.number) is some(some(sequence))
    and identical(@contrast, played_contrast(contest.goal, sequence))
    and @averages == most_runs(sequence, contest.limits)
}

spec fn Cost.is_from(self, contest: Contest) -> Bool {
  contest.verdict(@number) is :compared
    and contest.sequences.get(@number) is some(some(sequence))
    and @length.micros() == scan_micros(sequence, contest.limits)
    and @energy == scan_energy(sequence, contest.limits)
}

// Whether some combination has at least this averaged contrast. Minus infinity stands for none yet.
spec fn is_reached(contest: Contest, contrast: F64) -> Bool {
  opaque

  claim if result { not contrast.is_nan() }
  claim if contrast == -F64.infinity() { result }

  contrast == -F64.infinity()
    or any number in 0..contest.sequences.size { contest.averaged(number) >= contrast }
}

spec fn Findings.account_for(self, contest: Contest, number: Int) -> Bool {
  not (contest.averaged(number) > @most) and @outdo(contest, number)
}

// Whether a combination is out of the tie, or else no thriftier than the pick.
spec fn Findings.outdo(self, contest: Contest, number: Int) -> Bool {
  opaque

  not comes_close(contest.goal, contest.averaged(number), @most)
    or (@pick is some(pick) and not contest.beats(number, pick.cost.number))
}

spec fn Findings.picks_near(self, most: F64, goal: Goal) -> Bool {
  pick = @pick else return true
  comes_close(goal, pick.averaged, most)
}

spec fn Findings.build_on(self, known: F64, goal: Goal) -> Bool {
  @most >= known and @picks_near(known, goal)
}

// A smaller shortfall is still a tie, however it rounds.
proof fn stays_close(goal: Goal, low: F64, high: F64, raised: F64, lowered: F64) {
  claim if comes_close(goal, low, high) and raised >= low and lowered <= high {
    comes_close(goal, raised, lowered)
  }

  // Rounding keeps two differences in order if only one end moves.
  if low <= raised < lowered <= high {
    prove lowered - raised <= high - raised
    prove high - raised <= high - low
  }
}

spec fn Findings.has_weighed(self, entry: Entry, before: Findings, goal: Goal) -> Bool {
  is_picked = comes_close(goal, entry.averaged, before.most) and before.would_pick(entry.cost)
  identical(@most, before.most)
    and identical(@pick, if is_picked { some(entry) } else { before.pick })
}

// Whether these have the same most contrast as before, and a tied pick that's at least as thrifty.
spec fn Findings.refine(self, before: Findings, contest: Contest) -> Bool {
  identical(@most, before.most)
    and @are_from(contest)
    and @picks_near(@most, contest.goal)
    and every number: Int {
      if before.outdo(contest, number) { @outdo(contest, number) }
    }
}

// Whether all that the screen was given are combinations that are fit to be compared.
spec fn knows(screen: Screen, contest: Contest) -> Bool {
  identical(screen.goal, contest.goal) and every it, contrast in screen.played {
    contest.verdict(it.number) is :compared
      and identical(worth(contrast, it.averages), contest.averaged(it.number))
  }
}

spec fn holds_all(screen: Screen, contest: Contest, numbers: [Int]) -> Bool {
  every number in numbers {
    if contest.verdict(number) is :compared { screen.holds(number) }
  }
}

proof fn holds_one_more(
  before: Screen,
  after: Screen,
  contest: Contest,
  numbers: [Int],
  start: Int,
  position: Int,
) {
  require 0 <= start <= position < numbers.size
  require holds_all(before, contest, numbers[start..position])
  require every other: Int {
    if before.holds(other) { after.holds(other) }
  }

  require if contest.verdict(numbers[position]) is :compared { after.holds(numbers[position]) }
  claim holds_all(after, contest, numbers[start..position + 1])
}

spec fn are_contenders(screen: Screen, contest: Contest, numbers: [Int]) -> Bool {
  every number in numbers {
    if contest.verdict(number) is :compared {
      any it in screen.contenders { it.number == number }
    }
  }
}

// The floor was known or is a finalist's, so no other contender has more than the most. One that
// isn't a runner-up is out of the tie, since even its ceiling is.
proof fn screen_loses_none(
  screen: Screen,
  leading: Findings,
  found: Findings,
  contest: Contest,
  finalists: [Int],
  runners_up: [Int],
) {
  require knows(screen, contest), leading.most >= screen.known, found.refine(leading, contest)
  require every it in screen.contenders { it.ceiling < screen.floor or finalists.has(it.number) }
  require every it in screen.contenders {
    if it.ceiling < screen.floor and screen.goal.ties(it.ceiling, leading.most) {
      runners_up.has(it.number)
    }
  }

  require every number in finalists { leading.account_for(contest, number) }
  require every number in runners_up { found.outdo(contest, number) }
  claim found.build_on(screen.known, contest.goal)
  claim if screen.estimates_held {
    every it in screen.contenders { found.account_for(contest, it.number) }
  }

  if found.pick is some(pick) {
    stays_close(contest.goal, pick.averaged, found.most, pick.averaged, screen.known)
  }

  if screen.estimates_held {
    prove screen.floor <= found.most
    prove every it in screen.contenders { found.account_for(contest, it.number) } by {
      prove not (it.ceiling < contest.averaged(it.number))
      stays_close(contest.goal, contest.averaged(it.number), found.most, it.ceiling, found.most)
    }
  }
}

proof fn contenders_cover(
  screen: Screen,
  found: Findings,
  batch: Findings,
  contest: Contest,
  numbers: [Int],
) {
  require are_contenders(screen, contest, numbers), found.are_from(contest)
  require identical(batch.most, found.most), identical(batch.pick, found.pick)
  require counts(batch.tally, contest.verdicts(numbers))
  require if batch.estimates_held {
    every it in screen.contenders { found.account_for(contest, it.number) }
  }

  claim batch.cover(contest, numbers)

  prove every number in numbers {
    if batch.estimates_held { batch.account_for(contest, number) }
  } by {
    unfold comes_close(contest.goal, contest.averaged(number), found.most)
    unfold found.outdo(contest, number)
    unfold batch.outdo(contest, number)
  }
}

spec fn Findings.joins(self, a: Findings, b: Findings, goal: Goal) -> Bool {
  kept = if comes_close(goal, a.most, b.most) { a.pick } else { none }
  is_replaced = comes_close(goal, b.most, a.most)
    and b.pick is some(theirs)
    and if kept is some(ours) { theirs.cost.is_below(ours.cost) }
  @tally.is_sum_of(a.tally, b.tally)
    and identical(@most, if b.most > a.most { b.most } else { a.most })
    and identical(@pick, if is_replaced { b.pick } else { kept })
    and @estimates_held == (a.estimates_held and b.estimates_held)
}

spec fn are_parts_of(parts: [Findings], contest: Contest, numbers: [Int], per_part: Int) -> Bool {
  per_part > 0 and every at, part in parts {
    at * per_part < numbers.size
      and part.cover(contest, numbers[at * per_part..min((at + 1) * per_part, numbers.size)])
  }
}

proof fn parts_join(
  before: Findings,
  part: Findings,
  after: Findings,
  contest: Contest,
  numbers: [Int],
  middle: Int,
) {
  require 0 <= middle <= numbers.size
  require before.cover(contest, numbers[..middle]), part.cover(contest, numbers[middle..])
  require after.joins(before, part, contest.goal)
  claim after.cover(contest, numbers)

  prove every number in numbers {
    if after.estimates_held { after.account_for(contest, number) }
  } by {
    either_accounts(before, part, after, contest, number)
  }
}

// A combination that still ties keeps its part in the tie, so that part's pick is weighed.
proof fn either_accounts(a: Findings, b: Findings, sum: Findings, contest: Contest, number: Int) {
  require a.are_from(contest), b.are_from(contest), sum.joins(a, b, contest.goal)
  claim if a.account_for(contest, number) or b.account_for(contest, number) {
    sum.account_for(contest, number)
  }

  (goal, contrast) = (contest.goal, contest.averaged(number))
  prove if comes_close(goal, contrast, sum.most) { not contrast.is_nan() }

  // It tied within its own part.
  stays_close(goal, contrast, sum.most, contrast, a.most)
  stays_close(goal, contrast, sum.most, contrast, b.most)

  // That part's most is at least as high, so it ties with the other's.
  stays_close(goal, contrast, sum.most, a.most, b.most)
  stays_close(goal, contrast, sum.most, b.most, a.most)
}

proof fn settled_parts_join(a: Findings, b: Findings, sum: Findings, known: F64, goal: Goal) {
  require a.build_on(known, goal), sum.joins(a, b, goal)
  require b.is_settled(known, goal) or b.picks_near(a.most, goal)
  claim sum.build_on(known, goal)

  stays_close(goal, b.most, a.most, b.most, known)
  if b.pick is some(pick) {
    stays_close(goal, pick.averaged, a.most, pick.averaged, known)
  }
}

// Whether these are the findings for every combination, and their pick ties.
spec fn Findings.decide(self, contest: Contest) -> Bool {
  @cover(contest, range_list(0, contest.sequences.size))
    and if @estimates_held { @picks_near(@most, contest.goal) }
}

// The first try found the most contrast, so the second can't raise it.
proof fn second_try_decides(draft: Findings, found: Findings, checked: Findings, contest: Contest) {
  spec numbers = range_list(0, contest.sequences.size)

  require draft.cover(contest, numbers), found.cover(contest, numbers)
  require found.build_on(draft.most, contest.goal)
  require identical(checked, Findings { ..found, estimates_held: checked.estimates_held })
  require checked.estimates_held == (draft.estimates_held and found.estimates_held)

  claim checked.decide(contest)

  unfold is_reached(contest, found.most)
  prove if draft.estimates_held { found.most <= draft.most }
}

spec fn Tally.is_sum_of(self, a: Tally, b: Tally) -> Bool {
  @invalid == a.invalid + b.invalid
    and @too_long == a.too_long + b.too_long
    and @too_much_energy == a.too_much_energy + b.too_much_energy
    and @no_readout == a.no_readout + b.no_readout
    and @compared == a.compared + b.compared
}

proof fn finds_the_winner(found: Findings, contest: Contest) {
  spec is_sound = found.estimates_held and contest.has_no_nan()

  require found.decide(contest)

  claim found.are_from(contest) and contest.is_counted_by(found.tally)
  claim if is_sound and found.pick is some(pick) { contest.is_winner(pick.cost.number) }
  claim if is_sound and found.pick is none { found.tally.compared == 0 }

  spec count = contest.sequences.size
  if is_sound {
    prove every number in 0..count { found.account_for(contest, number) }

    prove every number in 0..count {
      if contest.verdict(number) is :compared {
        contest.is_tied(number) == comes_close(contest.goal, contest.averaged(number), found.most)
      }
    } by {
      ties_with_the_most(contest, found.most, contest.averaged(number))
    }

    // If anything is compared, something has the most contrast, and that ties with itself.
    prove every number in 0..count {
      if contest.verdict(number) is :compared { found.pick is not none }
    } by {
      unfold is_reached(contest, found.most)
    }
  }
}

proof fn ties_with_the_most(contest: Contest, most: F64, contrast: F64) {
  require contest.has_no_nan(), is_reached(contest, most), not contrast.is_nan()
  require every number in 0..contest.sequences.size { not (contest.averaged(number) > most) }
  claim contest.is_near_best(contrast) == comes_close(contest.goal, contrast, most)

  unfold is_reached(contest, most)
  prove every other in 0..contest.sequences.size {
    if contest.verdict(other) is :compared and comes_close(contest.goal, contrast, most) {
      comes_close(contest.goal, contrast, contest.averaged(other))
    }
  } by {
    stays_close(contest.goal, contrast, most, contrast, contest.averaged(other))
  }
}
