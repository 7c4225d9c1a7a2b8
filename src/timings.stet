// The combinations of timings that a search tries. `allowed` has a list of choices for each timing.

// The times from `first` up to `last`, `step` apart. It has `last` only if a step lands on it.
pub fn steps(first: Duration, last: Duration, step: Duration) -> List<Duration> {
  require step > 0s

  var times = List<Duration>()
  for micros in first.micros()..=last.micros() by step.micros() { times.push(micros * 1us) }
  times
}

// Returns none if there are more than an Int can count.
pub fn count_combinations(allowed: [List<Duration>]) -> Int? {
  var count = 1
  for choices in allowed { count = try count.checked_mul(choices.size) }
  count
}

// Combinations are numbered as nested loops would visit them, with the last timing innermost.
pub fn combination(allowed: [List<Duration>], number: Int) -> List<Duration> {
  require number >= 0
  claim are_allowed(result, allowed)

  var timings = List.filled(allowed.size, 0s), rest = number
  for index, choices in reverse allowed {
    timings[index] = choices[rest % choices.size]
    rest /= choices.size
  }

  timings
}

pub spec fn are_allowed(timings: [Duration], allowed: [List<Duration>]) -> Bool {
  timings.size == allowed.size and every index, choices in allowed { choices.has(timings[index]) }
}

expect steps(10ms, 30ms, 10ms) == [10ms, 20ms, 30ms]
expect steps(10ms, 29ms, 10ms) == [10ms, 20ms]
expect steps(10ms, 9ms, 10ms).is_empty()

test "each combination has a number" {
  allowed = [steps(1s, 2s, 1s), steps(1ms, 3ms, 1ms)]
  expect count_combinations(allowed) == 6
  expect List.filled_by(6, number => combination(allowed, number))
    == [[1s, 1ms], [1s, 2ms], [1s, 3ms], [2s, 1ms], [2s, 2ms], [2s, 3ms]]
}

expect count_combinations([]) == 1
expect count_combinations(List.filled(63, steps(1s, 2s, 1s))) is none
