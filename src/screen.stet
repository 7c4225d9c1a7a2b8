// Finds which combinations can win a search, by estimates that are far quicker than playing them.

import math { tau }
import ./averages { Averages, averaged }
import ./family { Family, Member }
import ./goal { Goal, played_contrast }
import ./plain_search { worth }
import ./sequence { Sequence }
import ./tissue { max_growth }

// A combination's number, and the most averaged contrast that it might have.
pub data Contender { number: Int, ceiling: F64, averages: ProofOnly<Averages> }

fn Contender.new(member: Member, ceiling: F64) -> Contender {
  Contender { number: member.number, ceiling, averages: proof_only(member.averages) }
}

// A combination, with the averages that the screen was told it has.
pub data Given { number: Int, averages: Averages }

spec fn Contender.given(self) -> Given { Given { number: @number, averages: @averages } }

spec fn given_as(member: Member) -> Given {
  Given { number: member.number, averages: member.averages }
}

pub type Screen {
  pub readonly goal: read Goal,
  // No magnet turns faster.
  fastest_hz: F64,
  // The most averaged contrast that the search had found before this screen.
  pub readonly known: F64,
  // Some combination is sure to have this much averaged contrast.
  pub readonly floor: F64,
  pub readonly contenders: List<Contender> = [],
  // The latest combinations, which haven't been estimated yet.
  family: Family? = none,
  // The contrast that one run of each combination so far would have if it were played.
  pub readonly played: ProofOnly<SpecMap<Given, F64>> = proof_only(SpecMap<Given, F64>()),
  // Whether each estimate so far was within the margin of its played contrast.
  pub readonly estimates_held: ProofOnly<Bool> = proof_only(true),
}
  claim if @family is some(family) {
    every it in family.members { @played.has(given_as(it)) }
  }
  claim every it in @contenders {
    @played.has(it.given())
      and if @estimates_held { not (it.ceiling < worth(@played[it.given()], it.averages)) }
  }
  claim if @estimates_held and not identical(@floor, @known) {
    any it in @contenders {
      @played.has(it.given())
        and @floor <= it.ceiling
        and @floor <= worth(@played[it.given()], it.averages)
    }
  }

// Whether a combination is a contender, or will be once it's estimated.
pub spec fn Screen.holds(self, number: Int) -> Bool {
  opaque

  (any it in @contenders { it.number == number })
    or (@family is some(family) and any it in family.members { it.number == number })
}

// Whether it knows of the same combinations as before.
pub spec fn Screen.continues(self, before: Screen) -> Bool {
  identical(@goal, before.goal)
    and identical(@known, before.known)
    and identical(@played, before.played)
}

// Whether it knows of one more combination than before.
pub spec fn Screen.has_heard_of(self, given: Given, contrast: F64, before: Screen) -> Bool {
  played = if before.played.has(given) {
    before.played
  } else {
    before.played.with_entry(given, contrast)
  }

  identical(@goal, before.goal) and identical(@known, before.known) and identical(@played, played)
}

pub fn Screen.new(goal: Goal, known: F64 = -F64.infinity()) -> Screen {
  claim identical(result.goal, goal) and identical(result.known, known)
  claim every given: Given { not result.played.has(given) }

  shift_hz = max(goal.first.shift_hz.abs(), goal.second.shift_hz.abs())
  spot = goal.field.spots.max_by(spot => spot.offset_hz.abs()) else never
  Screen { goal, fastest_hz: shift_hz + spot.offset_hz.abs(), known, floor: known }
}

// The sequence has to have the goal's readout.
pub fn Screen.add(edit self, number: Int, take sequence: Sequence, averages: Averages = 1) {
  claim @has_heard_of(
    Given { number, averages },
    played_contrast(old @goal, old sequence),
    old self,
  )
  claim @holds(number)
  claim every other: Int {
    if (old self).holds(other) { @holds(other) }
  }

  @remember(Given { number, averages }, proof_only(played_contrast(@goal, sequence)))

  // With no repeat to skip over, an estimate would take as long as playing does.
  if @goal.readout.index_in(sequence) is some(readout) and sequence.has_repeat() {
    if edit @family is some(family) and family.try_add(number, sequence, readout, averages) {
      return
    }

    @estimate_family()
    @family = Family(number, sequence, readout, averages)
  } else {
    @contenders.push(Contender { number, ceiling: F64.infinity(), averages: proof_only(averages) })
  }
}

fn Screen.remember(edit self, given: Given, contrast: ProofOnly<F64>) {
  claim @has_heard_of(given, contrast, old self)
  claim identical(self, Screen { ..old self, played: @played })

  @played =
    proof_only(if @played.has(given) { @played } else { @played.with_entry(given, contrast) })
}

fn Screen.estimate_family(edit self) {
  claim @continues(old self) and @family is none
  claim every number: Int {
    if (old self).holds(number) { @holds(number) }
  }

  family = @family.take() else return
  magnets_per_spot = family.magnets_per_spot(@goal)
  margin = @margin(family.length, magnets_per_spot)

  // The margin is named again here, so that a proof would fail if the code used a narrower one.
  spec allowed = @margin(family.length, magnets_per_spot)
  for at, contrast in family.estimates(@goal) {
    member = family.members[at]
    @estimates_held =
      proof_only(@estimates_held and is_within(@played[given_as(member)], contrast, allowed))
    @note(member, contrast, margin)
  }
}

spec fn is_within(played: F64, estimate: F64, margin: F64) -> Bool {
  estimate - margin <= played <= estimate + margin
}

fn Screen.note(edit self, member: Member, contrast: F64, margin: F64) {
  proved require @played.has(given_as(member))
  proved require if @estimates_held { is_within(@played[given_as(member)], contrast, margin) }

  // Averages multiply an estimate's error along with its contrast.
  floor = averaged(contrast - margin, member.averages)
  ceiling = averaged(contrast + margin, member.averages)
  proof averaging_keeps_order(contrast - margin, @played[given_as(member)], member.averages)
  proof averaging_keeps_order(@played[given_as(member)], contrast + margin, member.averages)
  @contenders.push(Contender(member, ceiling))
  if floor > @floor { @floor = floor }
}

proof fn averaging_keeps_order(low: F64, high: F64, averages: Averages) {
  claim if low <= high { worth(low, averages) <= worth(high, averages) }

  prove 1.0 <= F64(averages) <= 64.0
  prove 0.5 <= F64(averages).sqrt() <= 9.0

  unfold worth(low, averages)
  unfold worth(high, averages)
}

// More than rounding can put between an estimate and the played contrast. It adds up with each
// magnet, with each event, of which there's at most one in a microsecond, and with each radian that
// a magnet turns. It's in proportion to the largest possible signals, down to the smallest normal
// float. It also covers the repetitions that a search skips (src/skipping.stet).
pub fn Screen.margin(self, length: Duration, magnets_per_spot: Int = 1) -> F64 {
  radians = tau * @fastest_hz * length.float_seconds()
  magnets = F64(@goal.field.spots.size) * F64(magnets_per_spot)
  roundings = 1000.0 + magnets + F64(length.micros()) + radians
  (first, second) = (@goal.first, @goal.second)
  signals = first.density * max_growth(first, length) + second.density * max_growth(second, length)
  max(signals, F64.smallest_normal()) * 16.0 * F64.epsilon() * roundings
}

// Makes a contender of each combination that's still waiting for an estimate.
pub fn Screen.finish(edit self) {
  claim @continues(old self)
  claim every number: Int {
    if (old self).holds(number) {
      any it in @contenders { it.number == number }
    }
  }

  // In a small search, each combination may have a screen to itself.
  if @contenders.is_empty() and @family is some(family) and family.members is [only] {
    @contenders.push(Contender(only, F64.infinity()))
    @family = none
  }

  @estimate_family()
}

// The numbers of the contenders that might have the most averaged contrast.
pub fn Screen.finalists(self) -> List<Int> {
  claim every number in result {
    any it in @contenders { it.number == number }
  }

  claim every it in @contenders { it.ceiling < @floor or result.has(it.number) }

  @contenders.filter(it => not (it.ceiling < @floor)).map(it => it.number)
}

// The numbers of the other contenders that might tie with `most`.
pub fn Screen.runners_up(self, most: F64) -> List<Int> {
  claim every number in result {
    any it in @contenders { it.number == number }
  }

  claim every it in @contenders {
    if it.ceiling < @floor and @goal.ties(it.ceiling, most) { result.has(it.number) }
  }

  @contenders
    .filter(it => it.ceiling < @floor and @goal.ties(it.ceiling, most))
    .map(it => it.number)
}
