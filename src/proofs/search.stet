// Why a search's parts add up to the plain search.

part of search

spec fn Task.contest(self, build: pure fn([Duration]) -> Sequence fails SequenceError) -> Contest {
  contest_of(build, @order.allowed, @goal, @limits)
}

spec fn Task.verdict(self, made: Sequence?) -> Verdict { verdict_on(made, @goal, @limits) }

proof fn counts_one_more(
  before: Tally,
  after: Tally,
  contest: Contest,
  numbers: [Int],
  first: Int,
  position: Int,
) {
  require 0 <= first <= position < numbers.size
  require counts(before, contest.verdicts(numbers[first..position]))
  require after.has_one_more(before, contest.verdict(numbers[position]))
  claim counts(after, contest.verdicts(numbers[first..position + 1]))

  prove contest.verdicts(numbers[first..position + 1])
    == contest.verdicts(numbers[first..position]) + [contest.verdict(numbers[position])]
}

spec fn Tally.has_one_more(self, before: Tally, verdict: Verdict) -> Bool {
  @invalid == before.invalid + Int(verdict is :invalid)
    and @too_long == before.too_long + Int(verdict is :too_long)
    and @too_much_energy == before.too_much_energy + Int(verdict is :too_much_energy)
    and @no_readout == before.no_readout + Int(verdict is :no_readout)
    and @compared == before.compared + Int(verdict is :compared)
}

// Whether these are the findings for the combinations with these numbers.
spec fn Findings.cover(self, contest: Contest, numbers: [Int]) -> Bool {
  counts(@tally, contest.verdicts(numbers)) and @are_from(contest)
}

// Whether the best so far is the combination that its number says, and is fit to be compared.
spec fn Findings.are_from(self, contest: Contest) -> Bool {
  best = @best else return true
  0 <= @best_number < contest.sequences.size
    and contest.verdict(@best_number) is :compared
    and best.timings == timings_of(contest.allowed, @best_number)
    and identical(contest.sequences[@best_number], some(best.sequence))
}

spec fn Findings.joins(self, a: Findings, b: Findings) -> Bool {
  @tally.is_sum_of(a.tally, b.tally) and (@has_best_of(a) or @has_best_of(b))
}

spec fn Findings.has_best_of(self, other: Findings) -> Bool {
  identical(@best, other.best) and @best_number == other.best_number
}

spec fn are_parts_of(parts: [Findings], contest: Contest, numbers: [Int], per_part: Int) -> Bool {
  per_part > 0 and every at, part in parts {
    at * per_part < numbers.size
      and part.cover(contest, numbers[at * per_part..min((at + 1) * per_part, numbers.size)])
  }
}

proof fn parts_join(
  before: Findings,
  part: Findings,
  after: Findings,
  contest: Contest,
  numbers: [Int],
  middle: Int,
  end: Int,
) {
  require 0 <= middle <= end <= numbers.size
  require before.cover(contest, numbers[..middle]), part.cover(contest, numbers[middle..end])
  require after.joins(before, part)
  claim after.cover(contest, numbers[..end])

  prove contest.verdicts(numbers[..end])
    == contest.verdicts(numbers[..middle]) + contest.verdicts(numbers[middle..end])
}

spec fn Tally.is_sum_of(self, a: Tally, b: Tally) -> Bool {
  @invalid == a.invalid + b.invalid
    and @too_long == a.too_long + b.too_long
    and @too_much_energy == a.too_much_energy + b.too_much_energy
    and @no_readout == a.no_readout + b.no_readout
    and @compared == a.compared + b.compared
}

proof fn any_order_covers_alike(found: Findings, contest: Contest, numbers: [Int]) {
  spec in_order = range_list(0, contest.sequences.size)

  require is_permutation(numbers, in_order), found.cover(contest, numbers)

  claim found.cover(contest, in_order)

  permutation_map(numbers, in_order, number => contest.verdict(number))
  prove every verdict: Verdict {
    contest.verdicts(numbers).count_of(verdict) == contest.verdicts(in_order).count_of(verdict)
  } by {
    permutation_count_of(contest.verdicts(numbers), contest.verdicts(in_order), verdict)
  }
}
