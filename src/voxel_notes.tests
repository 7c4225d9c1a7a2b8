test "a bracket closes on the first number that's enough, from any guess" {
  (low, answer, guess) = (each(0, 3), each(0..=9), each(0..=9))
  var bracket = Bracket { low, high: 9, guess }, trials = 0
  while bracket.next_try() is some(count) {
    bracket = bracket.narrowed(count >= answer)
    trials += 1
  }

  expect bracket.low == max(answer, low)
  if guess == answer and low <= answer { expect trials <= 2 }
}
