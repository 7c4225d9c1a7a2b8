// What the package's claims mean for a scanner that plays a sequence, with every repeat written
// out, and for a caller who searches with a builder of their own.

import ./mri { Goal, Limits, SearchError, Suggestion, Tally }
import ./src/goal { played_contrast }
import ./src/plain_search {
  Contest, built, comes_close, contest_of, has_good_angles, runs_fit, scan_energy, scan_micros,
  scan_worth, verdict_on,
}
import ./src/search { estimates_hold }
import ./src/sequence { Event, Sequence, SequenceError, energy_in }
import ./src/timings { are_allowed, count_of, has_choices, number_of }

// Follows `path` down through the repeats, and says whether the event that it ends at is playing at
// microsecond `time`. Each step of a path is an event's index and the number of a repetition, which
// is 0 for an event that isn't a repeat.
pub spec fn is_playing(sequence: Sequence, path: [(Int, Int)], time: Int) -> Bool {
  decreases path.size

  (index, repetition) = path.first() else return false
  event = sequence.events.get(index) else return false
  if event.action is :repeat(repeat) {
    start = event.start.micros() + repetition * repeat.period.micros()
    0 <= repetition < repeat.count and is_playing(repeat.body, path[1..], time - start)
  } else {
    path.size == 1 and repetition == 0 and event.start.micros() <= time < event.end.micros()
  }
}

pub proof fn nothing_plays_past_the_length(sequence: Sequence, path: [(Int, Int)], time: Int) {
  require is_playing(sequence, path, time)
  claim 0 <= time < sequence.length.micros()
  claim sequence.events[path[0].0].start.micros() <= time < sequence.events[path[0].0].end.micros()
  decreases path.size

  (index, repetition) = path[0]
  event = sequence.events[index]
  if event.action is :repeat(repeat) {
    start = event.start.micros() + repetition * repeat.period.micros()
    nothing_plays_past_the_length(repeat.body, path[1..], time - start)
  }
}

pub proof fn one_event_plays_at_a_time(
  sequence: Sequence,
  path: [(Int, Int)],
  other: [(Int, Int)],
  time: Int,
) {
  require is_playing(sequence, path, time), is_playing(sequence, other, time)
  claim path == other
  decreases path.size

  // Both paths begin at an event that spans this time, and only one event does.
  nothing_plays_past_the_length(sequence, path, time)
  nothing_plays_past_the_length(sequence, other, time)
  (index, repetition) = path[0]
  event = sequence.events[index]
  if event.action is :repeat(repeat) {
    elapsed = time - event.start.micros()
    period = repeat.period.micros()
    nothing_plays_past_the_length(repeat.body, path[1..], elapsed - repetition * period)
    nothing_plays_past_the_length(repeat.body, other[1..], elapsed - other[0].1 * period)

    // The body fits in its period, so only one repetition spans this time.
    prove other[0].1 == repetition
    one_event_plays_at_a_time(repeat.body, path[1..], other[1..], elapsed - repetition * period)
  }
}

// No event takes energy back, or makes the total NaN. So a limit on a sequence's energy is also one
// on each of its pulses and repeats, and on each repetition of those.
pub proof fn no_energy_is_hidden(sequence: Sequence) {
  claim sequence.energy >= 0.0
  claim every event in sequence.events { 0.0 <= energy_in(event) <= sequence.energy }
  claim every event in sequence.events {
    if event.action is :repeat(repeat) { repeat.body.energy <= sequence.energy }
  }

  prove every event in sequence.events { energy_in(event) >= 0.0 } by { takes_energy(event) }

  sum_covers_each(sequence.events)
  prove every event in sequence.events {
    if event.action is :repeat(repeat) { repeat.body.energy <= energy_in(event) }
  } by {
    takes_energy(event)
  }
}

proof fn takes_energy(event: Event) {
  claim energy_in(event) >= 0.0
  claim if event.action is :repeat(repeat) { repeat.body.energy <= energy_in(event) }

  if event.action is :repeat(repeat) {
    prove every inner in repeat.body.events { energy_in(inner) >= 0.0 } by { takes_energy(inner) }
    sum_covers_each(repeat.body.events)
    prove F64(repeat.count) >= 1.0
  }
}

proof fn sum_covers_each(events: [Event]) {
  require every event in events { energy_in(event) >= 0.0 }
  claim events.sum(event => energy_in(event)) >= 0.0
  claim every one in events { energy_in(one) <= events.sum(event => energy_in(event)) }
  decreases events.size

  if events.last() is some(last) {
    earlier = events[..events.size - 1]
    sum_covers_each(earlier)
    (before, total) =
      (earlier.sum(event => energy_in(event)), events.sum(event => energy_in(event)))
    prove identical(total, before + energy_in(last))
    prove total >= before and total >= energy_in(last)
  }
}

// A function's claims are proved for the builders that it's passed. The prover knows nothing of one
// that's stored in a value, so what holds for this one holds for all.
pub data AnyBuilder { build: fn([Duration]) -> Sequence fails SequenceError }

pub fn search_with(
  builder: AnyBuilder,
  allowed: [List<Duration>],
  goal: Goal,
  limits: Limits,
  rival: [Duration],
) -> Suggestion {
  search_against(builder.build, allowed, goal, limits, rival)
}

// `rival` stands for any timings that the caller might have preferred.
fn search_against(
  build: pure fn([Duration]) -> Sequence fails SequenceError,
  allowed: [List<Duration>],
  goal: Goal,
  limits: Limits,
  rival: [Duration],
) -> Suggestion {
  claim if succeeds {
    result.sequence.length <= limits.length and result.sequence.energy <= limits.energy
  }

  // All of the runs together are within the limits too.
  claim if succeeds {
    result.averages <= limits.averages
      and result.averages * result.sequence.length.micros() <= limits.length.micros()
      and F64(result.averages) * result.sequence.energy <= limits.energy
  }

  claim if succeeds {
    every more in result.averages + 1..=64 { not runs_fit(more, result.sequence, limits) }
  }

  claim if succeeds { are_allowed(result.timings, allowed) }
  claim if succeeds { identical(result.sequence, build(result.timings)) }
  claim if succeeds {
    identical(result.contrast, played_contrast(goal, result.sequence))
  }

  claim if succeeds {
    contest_of(build, allowed, goal, limits).is_counted_by(result.tally)
  }

  // If timings that I allowed are within my limits, I'm not told that nothing fits, and they never
  // give more averaged contrast by over 1e-9 of the larger density. If they come that close to the
  // best, they don't make a shorter scan, or one as short with less energy.
  claim if estimates_hold(build, allowed, goal, limits)
      and are_allowed(rival, allowed)
      and built(build, rival) is some(sequence)
      and sequence.length <= limits.length
      and sequence.energy <= limits.energy
      and sequence.readout_count > (if goal.readout is :index(index) { index } else { 0 }) {
    (not fails SearchError.nothing_fits(_))
      and if succeeds {
        withstands(result, sequence, contest_of(build, allowed, goal, limits))
      }
  }

  // Otherwise it fails only if the request or the builder is at fault.
  claim fails SearchError.bad_limits
    == not (limits.length >= 0s and limits.energy >= 0.0 and 1 <= limits.averages <= 64)
  claim if fails SearchError.no_choices(_) { not has_choices(allowed) }
  claim if fails SearchError.too_many_combinations { count_of(allowed) > Int.max_value() }
  claim if fails SequenceError(_) { not has_good_angles(build, allowed) }

  proof rival_competes(build, allowed, goal, limits, rival)
  mri.search(build, allowed, goal, limits)
}

spec fn withstands(best: Suggestion, rival: Sequence, contest: Contest) -> Bool {
  contrast = scan_worth(rival, contest.goal, contest.limits)
  (micros, energy) = (scan_micros(rival, contest.limits), scan_energy(rival, contest.limits))
  best_micros = best.averages * best.sequence.length.micros()
  is_thriftier = micros < best_micros
    or (micros == best_micros and energy < F64(best.averages) * best.sequence.energy)
  comes_close(contest.goal, best.averaged_contrast(), contrast)
    and not (contest.is_near_best(contrast) and is_thriftier)
}

// Allowed timings are among the numbered combinations, so the plain search weighs them too.
proof fn rival_competes(
  build: pure fn([Duration]) -> Sequence fails SequenceError,
  allowed: [List<Duration>],
  goal: Goal,
  limits: Limits,
  rival: [Duration],
) {
  claim if are_allowed(rival, allowed)
      and built(build, rival) is some(sequence)
      and verdict_on(sequence, goal, limits) is :compared {
    is_weighed(contest_of(build, allowed, goal, limits), sequence)
  }

  if are_allowed(rival, allowed) {
    entry_is_weighed(contest_of(build, allowed, goal, limits), number_of(allowed, rival))
  }
}

spec fn is_weighed(contest: Contest, rival: Sequence) -> Bool {
  (every tally: Tally {
    if contest.is_counted_by(tally) { tally.compared > 0 }
  })
    and every best: Suggestion {
      if contest.is_won_by(best) { withstands(best, rival, contest) }
    }
}

proof fn entry_is_weighed(contest: Contest, number: Int) {
  require 0 <= number < contest.sequences.size
  claim if contest.verdict(number) is :compared and contest.sequences[number] is some(sequence) {
    is_weighed(contest, sequence)
  }
}
