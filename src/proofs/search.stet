// Why a search's parts add up to the plain search.

part of search

spec fn Task.contest(self, build: pure fn([Duration]) -> Sequence fails SequenceError) -> Contest {
  contest_of(build, @order.allowed, @goal, @limits)
}

spec fn Task.verdict(self, made: Sequence?) -> Verdict { verdict_on(made, @goal, @limits) }

proof fn blames_the_builder(
  build: pure fn([Duration]) -> Sequence fails SequenceError,
  task: Task,
  number: Int,
) {
  require 0 <= number < task.order.count
  claim if makes_bad_angle(build, timings_of(task.order.allowed, number)) {
    not has_good_angles(build, task.order.allowed)
  }
}

proof fn counts_one_more(
  before: Tally,
  after: Tally,
  contest: Contest,
  numbers: [Int],
  first: Int,
  position: Int,
) {
  require 0 <= first <= position < numbers.size
  require counts(before, contest.verdicts(numbers[first..position]))
  require after.has_one_more(before, contest.verdict(numbers[position]))
  claim counts(after, contest.verdicts(numbers[first..position + 1]))
}

spec fn Tally.has_one_more(self, before: Tally, verdict: Verdict) -> Bool {
  @invalid == before.invalid + Int(verdict is :invalid)
    and @too_long == before.too_long + Int(verdict is :too_long)
    and @too_much_energy == before.too_much_energy + Int(verdict is :too_much_energy)
    and @no_readout == before.no_readout + Int(verdict is :no_readout)
    and @compared == before.compared + Int(verdict is :compared)
}

// Whether these are the findings for the combinations with these numbers.
spec fn Findings.cover(self, contest: Contest, numbers: [Int]) -> Bool {
  opaque

  counts(@tally, contest.verdicts(numbers))
    and @are_from(contest)
    and loses_none(self, @estimates_held, contest, numbers)
}

spec fn Findings.are_from(self, contest: Contest) -> Bool {
  best = @best else return true
  contest.has_entry(@best_number, best)
}

// The most contrast of the combinations before `end`.
spec fn most_contrast(contest: Contest, end: Int) -> F64 {
  opaque

  claim not result.is_nan() and every number in 0..end { not (contest.contrast(number) > result) }
  claim result == -F64.infinity() or any number in 0..end { contest.contrast(number) == result }
  decreases max(end, 0)

  if end <= 0 { return -F64.infinity() }
  earlier = most_contrast(contest, end - 1)
  if contest.contrast(end - 1) > earlier { contest.contrast(end - 1) } else { earlier }
}

// The leaders tie for the most contrast. Only they have to get past the screen.
spec fn is_leader(contest: Contest, number: Int) -> Bool {
  contest.contrast(number) >= most_contrast(contest, contest.sequences.size)
}

// If the estimates held, no leader among these numbers beats the best that was found.
spec fn loses_none(
  found: Findings,
  estimates_held: Bool,
  contest: Contest,
  numbers: [Int],
) -> Bool {
  not (estimates_held and contest.has_no_nan()) or every number in numbers {
    if is_leader(contest, number) {
      found.best is not none and not contest.beats(number, found.best_number)
    }
  }
}

// Whether all that the screen was given are combinations that are fit to be compared.
spec fn knows(screen: Screen, contest: Contest) -> Bool {
  identical(screen.goal, contest.goal)
    and screen.most <= most_contrast(contest, contest.sequences.size)
    and every number, contrast in screen.played {
      contest.verdict(number) is :compared and identical(contrast, contest.contrast(number))
    }
}

spec fn holds_leaders(screen: Screen, contest: Contest, numbers: [Int]) -> Bool {
  not screen.estimates_held or every number in numbers {
    if is_leader(contest, number) { screen.holds(number) }
  }
}

// A leader's contrast is the most of all, so the screen never has one that's higher.
proof fn holds_one_more(
  before: Screen,
  after: Screen,
  contest: Contest,
  numbers: [Int],
  start: Int,
  position: Int,
) {
  require 0 <= start <= position < numbers.size, knows(after, contest)
  require holds_leaders(before, contest, numbers[start..position])
  require if after.estimates_held { before.estimates_held }
  require every other: Int {
    if before.holds(other) { after.holds(other) or after.may_drop(other) }
  }

  require if contest.verdict(numbers[position]) is :compared { after.holds(numbers[position]) }
  claim holds_leaders(after, contest, numbers[start..position + 1])
}

spec fn has_leaders(finalists: [Int], contest: Contest, numbers: [Int]) -> Bool {
  every number in numbers {
    if is_leader(contest, number) { finalists.has(number) }
  }
}

proof fn leaders_are_finalists(
  before: Screen,
  after: Screen,
  finalists: [Int],
  contest: Contest,
  numbers: [Int],
) {
  require knows(before, contest), holds_leaders(before, contest, numbers), after.continues(before)
  require every number: Int {
    if before.holds(number) { finalists.has(number) or after.may_drop(number) }
  }

  require every number in finalists { after.played.has(number) }
  claim knows(after, contest) and every number in finalists { contest.verdict(number) is :compared }
  claim if after.estimates_held { has_leaders(finalists, contest, numbers) }
}

spec fn Findings.joins(self, a: Findings, b: Findings) -> Bool {
  @tally.is_sum_of(a.tally, b.tally)
    and @has_better_of(a, b.best, b.best_number)
    and @estimates_held == (a.estimates_held and b.estimates_held)
}

spec fn Findings.has_better_of(self, before: Findings, other: Suggestion?, number: Int) -> Bool {
  is_better = other is some(candidate)
    and if before.best is some(best) { candidate.beats(best, number < before.best_number) }
  if is_better {
    identical(@best, other) and @best_number == number
  } else {
    identical(@best, before.best) and @best_number == before.best_number
  }
}

spec fn are_parts_of(parts: [Findings], contest: Contest, numbers: [Int], per_part: Int) -> Bool {
  per_part > 0 and every at, part in parts {
    at * per_part < numbers.size
      and part.cover(contest, numbers[at * per_part..min((at + 1) * per_part, numbers.size)])
  }
}

proof fn parts_join(
  before: Findings,
  part: Findings,
  after: Findings,
  contest: Contest,
  numbers: [Int],
  middle: Int,
) {
  require 0 <= middle <= numbers.size
  require before.cover(contest, numbers[..middle]), part.cover(contest, numbers[middle..])
  require after.joins(before, part)
  claim after.cover(contest, numbers)
}

spec fn Tally.is_sum_of(self, a: Tally, b: Tally) -> Bool {
  @invalid == a.invalid + b.invalid
    and @too_long == a.too_long + b.too_long
    and @too_much_energy == a.too_much_energy + b.too_much_energy
    and @no_readout == a.no_readout + b.no_readout
    and @compared == a.compared + b.compared
}

proof fn finds_the_winner(found: Findings, contest: Contest) {
  spec is_sound = found.estimates_held and contest.has_no_nan()

  require found.cover(contest, range_list(0, contest.sequences.size))

  claim if is_sound and found.best is some(best) {
    contest.is_won_by(Suggestion { ..best, tally: found.tally })
  }

  claim if is_sound and found.best is none { found.tally.compared == 0 }

  // If anything is compared, there's a leader. The best is at least as good, so it's one too.
  spec count = contest.sequences.size
  unfold found.cover(contest, range_list(0, count))
  prove every number in 0..count {
    if is_sound and contest.verdict(number) is :compared {
      found.best is not none and is_leader(contest, found.best_number)
    }
  }
}
