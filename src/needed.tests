test "bounds close on the first number that's enough, from any guess" {
  (low, answer, guess) = (each(0, 3), each(0..=9), each(0..=9))
  var bounds = Bounds { low, high: 9 }, trials = 0
  while bounds.next_try(guess) is some(count) {
    bounds = bounds.narrowed(guess, count >= answer)
    trials += 1
  }

  expect bounds.low == max(answer, low)
  if guess == answer and low <= answer { expect trials <= 2 }
}
