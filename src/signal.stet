// The values that curves are made of.

// What the scanner hears from one tissue at one readout: the weighted mean of its magnets' x and y,
// times its density.
pub data Signal { x: F64 = 0.0, y: F64 = 0.0 }

pub inline fn Signal.magnitude(self) -> F64 {
  // `hypot` is several times slower, and is only needed where a square overflows or loses digits.
  square = @x * @x + @y * @y
  if 1.0e-280 <= square <= F64.max_value() { square.sqrt() } else { @x.hypot(@y) }
}

// The angle from x toward y, from -180 to 180.
pub fn Signal.phase_degrees(self) -> F64 { @y.atan2(@x).to_degrees() }

pub spec fn Signal.plus(self, other: Signal) -> Signal {
  Signal { x: @x + other.x, y: @y + other.y }
}

pub simd fn add_signals(edit totals: [Signal], more: [Signal]) {
  require totals.size == more.size
  claim every at, signal in more { identical(totals[at], (old totals)[at].plus(signal)) }

  for at, signal in more {
    totals[at].x += signal.x
    totals[at].y += signal.y
  }
}

test "a magnitude is right at every scale" {
  for exponent in -1074..=1020 {
    unit = 1.0.ldexp(exponent)
    expect Signal { x: -3.0 * unit, y: 4.0 * unit }.magnitude() == 5.0 * unit
  }
}

expect Signal {}.magnitude() == 0.0
expect Signal { x: F64.nan(), y: F64.infinity() }.magnitude() == F64.infinity()
