// Why a walk reaches each combination exactly once.

part of timings

// Every allowed list of timings is one of the numbered combinations.
pub spec fn number_of(allowed: [List<Duration>], timings: [Duration]) -> Int {
  require are_allowed(timings, allowed)
  claim 0 <= result < count_of(allowed) and timings_of(allowed, result) == timings
  decreases allowed.size

  choices = allowed.last() else return 0
  last = allowed.size - 1
  earlier = number_of(allowed[..last], timings[..last])
  choice = choices.find(timings[last]) else 0
  proof divides_back(earlier, choices.size, choice)
  earlier * choices.size + choice
}

proof fn divides_back(high: Int, base: Int, low: Int) {
  require high >= 0, 0 <= low < base
  claim (high * base + low) / base == high and (high * base + low) % base == low
}

proof fn counts_multiply(allowed: [List<Duration>], split: Int) {
  require 0 <= split <= allowed.size, has_choices(allowed)
  claim count_of(allowed) == count_of(allowed[..split]) * count_of(allowed[split..])
  claim count_of(allowed[..split]) <= count_of(allowed)
  claim count_of(allowed[split..]) <= count_of(allowed)
  decreases allowed.size

  if split < allowed.size {
    earlier = allowed[..allowed.size - 1]
    counts_multiply(earlier, split)
  }
}

// A number's high part chooses the earlier timings, and its low part the later ones.
proof fn numbers_split(allowed: [List<Duration>], split: Int, high: Int, low: Int) {
  require 0 <= split <= allowed.size, has_choices(allowed)
  require high >= 0, 0 <= low < count_of(allowed[split..])
  claim timings_of(allowed, high * count_of(allowed[split..]) + low)
    == timings_of(allowed[..split], high) + timings_of(allowed[split..], low)
  decreases allowed.size

  if split < allowed.size {
    (earlier, size) = (allowed[..allowed.size - 1], allowed[allowed.size - 1].size)
    numbers_split(earlier, split, high, low / size)
  }
}

// Swaps two digits of a number: the last, in base `width`, and the one before it, in base `stride`.
spec fn transposed(position: Int, width: Int, stride: Int) -> Int {
  if width <= 0 or stride <= 0 { return position }
  line = position / width
  (line / stride * width + position % width) * stride + line % stride
}

proof fn transposes_back(position: Int, width: Int, stride: Int) {
  require position >= 0, width > 0, stride > 0
  claim transposed(position, width, stride) >= 0
  claim transposed(transposed(position, width, stride), stride, width) == position

  line = position / width
  divides_back(line / stride * width + position % width, stride, line % stride)
}

proof fn stays_below(position: Int, width: Int, stride: Int, blocks: Int) {
  require width > 0, stride > 0, 0 <= position < blocks * width * stride
  claim transposed(position, width, stride) < blocks * width * stride
}

proof fn transposed_fits(order: Order, position: Int) {
  require 0 <= position < order.count
  claim 0 <= transposed(position, order.width, order.stride) < order.count
  claim 0 <= transposed(position, order.stride, order.width) < order.count

  blocks = count_of(order.allowed[..min(order.innermost, order.allowed.size)])
  if order.innermost < order.allowed.size { counts_multiply(order.allowed, order.innermost + 1) }
  prove order.count == blocks * order.width * order.stride
  stays_below(position, order.width, order.stride, blocks)
}

proof fn reached_once(width: Int, stride: Int, number: Int, end: Int) {
  require width > 0, stride > 0, number >= 0, end >= 0
  claim range_list(0, end).map(position => transposed(position, width, stride)).count_of(number)
    == Int(transposed(number, stride, width) < end)
  claim range_list(0, end).count_of(number) == Int(number < end)
  decreases end

  transposes_back(number, stride, width)
  if end > 0 {
    reached_once(width, stride, number, end - 1)
    transposes_back(end - 1, width, stride)
  }
}

proof fn transposing_permutes(order: Order) {
  spec numbers =
    range_list(0, order.count).map(position => transposed(position, order.width, order.stride))

  claim every number in numbers { 0 <= number < order.count }
  claim is_permutation(numbers, range_list(0, order.count))

  prove every position in 0..order.count { 0 <= numbers[position] < order.count } by {
    transposed_fits(order, position)
  }

  prove every number in 0..order.count {
    numbers.count_of(number) == range_list(0, order.count).count_of(number)
  } by {
    reached_once(order.width, order.stride, number, order.count)
    transposed_fits(order, number)
  }
}

// Within a line, only the innermost timing changes from one position to the next.
proof fn next_choice(order: Order, position: Int) {
  spec number = transposed(position, order.width, order.stride)
  spec choice = position % order.width + 1

  require position >= 0, choice < order.width

  claim (position + 1) % order.width == choice
  claim transposed(position + 1, order.width, order.stride) == number + order.stride
  claim number >= 0 and order.innermost < order.allowed.size
  claim timings_of(order.allowed, number + order.stride)
    == timings_of(order.allowed, number)
      .with_item_at(order.innermost, order.allowed[order.innermost][choice])

  line = position / order.width
  timings_around(order, line / order.stride, choice - 1, line % order.stride)
  timings_around(order, line / order.stride, choice, line % order.stride)
}

proof fn timings_around(order: Order, high: Int, choice: Int, low: Int) {
  require order.innermost < order.allowed.size
  require high >= 0, 0 <= choice < order.width, 0 <= low < order.stride
  claim timings_of(order.allowed, (high * order.width + choice) * order.stride + low)
    == timings_of(order.allowed[..order.innermost], high)
      + [order.allowed[order.innermost][choice]]
      + timings_of(order.allowed[order.innermost + 1..], low)

  numbers_split(order.allowed, order.innermost + 1, high * order.width + choice, low)
}
