// A sine and a cosine together, for vector loops. An angle in whole turns can be reduced exactly
// and with no branch, which makes this several times as fast as calling `sin` and `cos`.

import math { tau }
import ./rows { Row, zeros }

// A turn by some angle in each lane, which may also shrink what's turned.
pub data Turn { cos: Row = zeros, sin: Row = zeros }

// Drops the whole turns from `many` first, so that they don't drown the other angle.
pub inline fn add_turns(many: F64, few: F64) -> F64 { many - many.round_half_even() + few }

// Within a quarter turn of 0, the first term that's left out is below 2e-17.
const terms = 11

const sin_series = taylor_series(1)
const cos_series = taylor_series(0)

// The coefficients of every other power of the angle.
fn taylor_series(first_power: u8) -> [F64; terms] {
  var series = [1.0; terms]
  for index in 1..terms {
    power = first_power + 2 * index
    series[index] = -series[index - 1] / F64(power * (power - 1))
  }

  series
}

pub inline fn sin_cos(turns: F64) -> (F64, F64) {
  fraction = turns - turns.round_half_even()

  // This is -1, 0 or 1. Half a turn changes the sign of both results.
  halves = (2.0 * fraction).round_half_even()
  sign = halves.abs().mul_add(-2.0, 1.0)
  angle = tau * halves.mul_add(-0.5, fraction)

  square = angle * angle
  (sign * angle * sum_series(sin_series, square), sign * sum_series(cos_series, square))
}

inline fn sum_series(series: [F64; terms], square: F64) -> F64 {
  var sum = series[terms - 1]
  for index in reverse 0..terms - 1 { sum = sum.mul_add(square, series[index]) }
  sum
}

test "sin_cos agrees with the library's sine and cosine all the way around" {
  for step in -2048..=2048 {
    turns = F64(step) / 4096.0
    (sin, cos) = sin_cos(turns)
    expect sin.is_near((tau * turns).sin(), 1.0e-15) and cos.is_near((tau * turns).cos(), 1.0e-15)
    expect sin_cos(turns + 1_000_001.0) == (sin, cos)
  }
}

expect sin_cos(0.0) == (0.0, 1.0) and sin_cos(0.5) == (0.0, -1.0) and sin_cos(1.0e200) == (0.0, 1.0)
