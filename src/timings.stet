// The combinations of timings that a search tries. `allowed` has a list of choices for each timing.

part proofs/timings

// The times from `first` up to `last`, `step` apart. It has `last` only if a step lands on it.
pub fn steps(first: Duration, last: Duration, step: Duration) -> List<Duration> {
  require step > 0s

  var times = List<Duration>()
  for micros in first.micros()..=last.micros() by step.micros() { times.push(micros * 1us) }
  times
}

pub spec fn are_allowed(timings: [Duration], allowed: [List<Duration>]) -> Bool {
  timings.size == allowed.size and every index, choices in allowed { choices.has(timings[index]) }
}

pub spec fn has_choices(allowed: [List<Duration>]) -> Bool {
  every choices in allowed { choices.size > 0 }
}

pub spec fn count_of(allowed: [List<Duration>]) -> Int {
  claim result >= 0
  claim if has_choices(allowed) { result > 0 }

  choices = allowed.last() else return 1
  count_of(allowed[..allowed.size - 1]) * choices.size
}

// Combinations are numbered as nested loops would visit them, with the last timing innermost.
pub spec fn timings_of(allowed: [List<Duration>], number: Int) -> [Duration] {
  claim if number >= 0 and has_choices(allowed) { are_allowed(result, allowed) }

  choices = allowed.last() else return []
  if number < 0 or choices.is_empty() { return [] }
  timings_of(allowed[..allowed.size - 1], number / choices.size) + [choices[number % choices.size]]
}

// Returns none if there are more than an Int can count.
internal fn count_combinations(allowed: [List<Duration>]) -> Int? {
  proved require has_choices(allowed)
  claim if result is some(count) { count == count_of(allowed) }
  claim if result is none { count_of(allowed) > Int.max_value() }

  var count = 1
  for index, choices in allowed {
    proof counts_multiply(allowed, index + 1)
    count = try count.checked_mul(choices.size)
  }

  count
}

internal fn combination(allowed: [List<Duration>], number: Int) -> List<Duration> {
  require number >= 0
  proved require has_choices(allowed)
  claim result.size == allowed.size
  claim result == timings_of(allowed, number)

  var timings = List.filled(allowed.size, 0s), rest = number
  for index, choices in reverse allowed {
    invariant timings_of(allowed, number) == timings_of(allowed[..index], rest) + timings[index..]

    timings[index] = choices[rest % choices.size]
    rest /= choices.size
  }

  timings
}

// An order to visit the combinations in. The timing at `innermost` changes fastest, and the others
// keep their usual order.
pub type Order {
  pub readonly allowed: [List<Duration>],
  pub readonly count: Int,
  innermost: Size,
  // How many choices that timing has, and how far apart their combinations are numbered.
  width: Size,
  stride: Int,
}
  where count > 0
    and width > 0
    and stride > 0
    and (width == 1 or (innermost < allowed.size and width == allowed[innermost].size))
  claim has_choices(@allowed) and @count == count_of(@allowed)
  claim if @innermost < @allowed.size {
    @width == @allowed[@innermost].size and @stride == count_of(@allowed[@innermost + 1..])
  } else {
    @width == 1 and @stride == 1
  }

internal fn Order.new(allowed: [List<Duration>], count: Int, innermost: Size) -> Order {
  require count > 0
  proved require has_choices(allowed) and count == count_of(allowed)
  claim identical(result.allowed, allowed) and result.count == count
  claim never panics

  choices = allowed.get(innermost)
    else return Order { allowed, count, innermost, width: 1, stride: 1 }
  proof counts_multiply(allowed, innermost + 1)
  stride = count_combinations(allowed[innermost + 1..]) else panic("they've all been counted")
  Order { allowed, count, innermost, width: choices.size, stride }
}

// The numbers of the combinations, in this order. Each is there exactly once.
pub spec fn Order.numbers(self) -> [Int] {
  opaque

  claim result.size == @count
  claim every number in result { 0 <= number < @count } by { transposing_permutes(self) }
  claim is_permutation(result, range_list(0, @count)) by { transposing_permutes(self) }

  range_list(0, @count).map(position => transposed(position, @width, @stride))
}

// Takes the combinations one at a time.
pub type Walk {
  pub readonly order: Order,
  pub readonly number: Int,
  pub readonly timings: List<Duration>,
  position: Int,
  // The index of the innermost timing's choice.
  choice: Size,
} where timings.size == order.allowed.size
  claim 0 <= @position < @order.count and @choice == @position % @order.width
  claim @number == transposed(@position, @order.width, @order.stride)
  claim @timings == timings_of(@order.allowed, @number)

pub fn Walk.new(order: Order, position: Int) -> Walk {
  require 0 <= position < order.count
  claim identical(result.order, order) and result.position == position
  claim never panics

  (line, choice) = (position / order.width, position % order.width)
  proof transposed_fits(order, position)
  number = (line / order.stride * order.width + choice) * order.stride + line % order.stride
  Walk { order, number, timings: combination(order.allowed, number), position, choice }
}

// It's quickest to move to the next position.
pub inline fn Walk.move_to(edit self, position: Int) {
  require 0 <= position < @order.count
  claim identical(@order, old @order)
  claim @number == @order.numbers()[position] and @timings == timings_of(@order.allowed, @number)
  claim never panics

  if position == @position + 1 and @choice + 1 < @order.width {
    proof next_choice(@order, @position)
    proof transposed_fits(@order, position)
    (@position, @choice) = (position, @choice + 1)
    @number += @order.stride
    @timings[@order.innermost] = @order.allowed[@order.innermost][@choice]
  } else if position != @position {
    self = Walk(@order, position)
  }
}

expect steps(10ms, 30ms, 10ms) == [10ms, 20ms, 30ms]
expect steps(10ms, 29ms, 10ms) == [10ms, 20ms]
expect steps(10ms, 9ms, 10ms).is_empty()

test "each combination has a number" {
  allowed = [steps(1s, 2s, 1s), steps(1ms, 3ms, 1ms)]
  expect count_combinations(allowed) == 6
  expect List.filled_by(6, number => combination(allowed, number))
    == [[1s, 1ms], [1s, 2ms], [1s, 3ms], [2s, 1ms], [2s, 2ms], [2s, 3ms]]
}

test "a walk visits each combination once, however it's divided" {
  allowed = [steps(1s, 2s, 1s), steps(1ms, 3ms, 1ms), steps(1us, 4us, 1us)]
  (innermost, middle) = (each(0..3), each(1..24))
  var seen = List<(Int, List<Duration>)>()
  for (start, end) in [(0, middle), (middle, 24)] {
    var walk = Walk(Order(allowed, 24, innermost), start)
    for position in start..end {
      walk.move_to(position)
      seen.push((walk.number, walk.timings))
    }
  }

  expect seen[0].1[innermost] != seen[1].1[innermost]
  expect seen.sorted() == List.filled_by(24, number => (number, combination(allowed, number)))
}

expect count_combinations([]) == 1
expect count_combinations(List.filled(63, steps(1s, 2s, 1s))) is none
