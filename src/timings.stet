// The combinations of timings that a search tries. `allowed` has a list of choices for each timing.

// The times from `first` up to `last`, `step` apart. It has `last` only if a step lands on it.
pub fn steps(first: Duration, last: Duration, step: Duration) -> List<Duration> {
  require step > 0s

  var times = List<Duration>()
  for micros in first.micros()..=last.micros() by step.micros() { times.push(micros * 1us) }
  times
}

// Returns none if there are more than an Int can count.
pub fn count_combinations(allowed: [List<Duration>]) -> Int? {
  var count = 1
  for choices in allowed { count = try count.checked_mul(choices.size) }
  count
}

// Combinations are numbered as nested loops would visit them, with the last timing innermost.
pub fn combination(allowed: [List<Duration>], number: Int) -> List<Duration> {
  require number >= 0
  claim are_allowed(result, allowed)

  var timings = List.filled(allowed.size, 0s), rest = number
  for index, choices in reverse allowed {
    timings[index] = choices[rest % choices.size]
    rest /= choices.size
  }

  timings
}

// Visits the combinations with the timing at `innermost` changing fastest, and the others in their
// usual order. It calls `visit` with the number and the timings of those from `start` to `end` in
// that order.
pub fn walk<E>(
  allowed: [List<Duration>],
  innermost: Size,
  start: Int,
  end: Int,
  visit: fn(Int, [Duration]) fails E,
) fails E {
  if allowed.is_empty() { return visit(0, []) }

  choices = allowed[innermost]
  stride = count_combinations(allowed[innermost + 1..]) else panic("they've all been counted")
  for line in start / choices.size..end.ceil_div(choices.size) {
    (position, number) =
      (line * choices.size, (line - line % stride) * choices.size + line % stride)
    var timings = combination(allowed, number)
    for choice in max(start - position, 0)..min(end - position, choices.size) {
      timings[innermost] = choices[choice]
      visit(number + choice * stride, timings)
    }
  }
}

pub spec fn are_allowed(timings: [Duration], allowed: [List<Duration>]) -> Bool {
  timings.size == allowed.size and every index, choices in allowed { choices.has(timings[index]) }
}

expect steps(10ms, 30ms, 10ms) == [10ms, 20ms, 30ms]
expect steps(10ms, 29ms, 10ms) == [10ms, 20ms]
expect steps(10ms, 9ms, 10ms).is_empty()

test "each combination has a number" {
  allowed = [steps(1s, 2s, 1s), steps(1ms, 3ms, 1ms)]
  expect count_combinations(allowed) == 6
  expect List.filled_by(6, number => combination(allowed, number))
    == [[1s, 1ms], [1s, 2ms], [1s, 3ms], [2s, 1ms], [2s, 2ms], [2s, 3ms]]
}

test "a walk visits each combination once, however it's divided" {
  allowed = [steps(1s, 2s, 1s), steps(1ms, 3ms, 1ms), steps(1us, 4us, 1us)]
  (innermost, middle) = (each(0..3), each(1..24))
  var seen = List<(Int, List<Duration>)>()
  for (start, end) in [(0, middle), (middle, 24)] {
    walk(allowed, innermost, start, end, (number, timings) => seen.push((number, timings.list())))
  }

  expect seen[0].1[innermost] != seen[1].1[innermost]
  expect seen.sorted() == List.filled_by(24, number => (number, combination(allowed, number)))
}

expect count_combinations([]) == 1
expect count_combinations(List.filled(63, steps(1s, 2s, 1s))) is none
