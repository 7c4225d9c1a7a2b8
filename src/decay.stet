// An exponential for vector loops. It has only one sign and no special values to deal with, which
// makes it several times as fast as calling `exp`.

// Within half a halving of 0, the first term that's left out is below 5e-18.
const terms = 14

const series = taylor_series()

// The coefficients of 2^x.
fn taylor_series() -> [F64; terms] {
  var made = [1.0; terms]
  for power in 1..terms { made[power] = made[power - 1] * 2.0.ln() / F64(power) }
  made
}

// Adding this to a small number rounds it, and leaves it in the low bits with an exponent's bias.
const rounder = 6_755_399_441_055_744.0 + 1023.0

const log2_e = 1.4426950408889634

// What's left after this many halvings is 1e-120, and any less is taken as 0.
const max_halvings = 400.0

// e to the power of minus `time_constants`, which mustn't be negative.
pub inline fn share_left(time_constants: F64) -> F64 {
  power = -log2_e * time_constants
  whole = power + rounder
  fraction = power - (whole - rounder)

  var sum = series[terms - 1]
  for index in reverse 0..terms - 1 { sum = sum.mul_add(fraction, series[index]) }
  scale = F64.from_bits(whole.bits() <<% 52)
  if power < -max_halvings { 0.0 } else { sum * scale }
}

test "the share that's left agrees with the library's exponential" {
  for step in 0..5000 {
    time = F64(step * step) / 100_000.0
    expect (share_left(time) / (-time).exp()).is_near(1.0, 3.0e-16 * (1.0 + time))
  }
}

expect share_left(0.0) == 1.0 and share_left(278.0) == 0.0 and share_left(1.0e19) == 0.0
