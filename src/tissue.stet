// The properties of a tissue.

import ./numbers { is_in_range }

pub type TissueError = relaxation_not_positive | bad_density | bad_shift

pub TissueError is Shown {
  fn text(self) -> Text {
    match self {
      :relaxation_not_positive => "a tissue's T1 and T2 have to be positive"
      :bad_density => "a tissue's density has to be a number from 0 to 1e100"
      :bad_shift => "a tissue's shift has to be a number within 1e100 of 0"
    }
  }
}

pub type Tissue {
  // The time constant with which z recovers.
  pub readonly t1: Duration,
  // The time constant with which x and y fade.
  pub readonly t2: Duration,
  // The signal's magnitude just after a perfect 90° pulse from rest.
  pub readonly density: F64,
  // The chemical shift: how much faster than the scanner's frequency its magnets turn.
  pub readonly shift_hz: F64,
}

pub fn Tissue.new(t1: Duration, t2: Duration, density: F64 = 1.0, shift_hz: F64 = 0.0) -> Tissue
    fails TissueError {
  if t1 <= 0s or t2 <= 0s { fail :relaxation_not_positive }
  if density < 0.0 or not is_in_range(density) { fail :bad_density }
  if not is_in_range(shift_hz) { fail :bad_shift }
  Tissue { t1, t2, density, shift_hz }
}

// Within `time` of rest, no pulses can make its magnets more than this many times as large.
//
// Only z's recovery adds to a magnet's square, and by at most 1 / (2·T1) a second. The fading of x
// and y outweighs that once the square is past both 1 and T2 / (2·T1). So a real tissue's never
// grow.
pub fn max_growth(tissue: Tissue, time: Duration) -> F64 {
  twice_t1 = 2.0 * tissue.t1.float_seconds()
  square = min(1.0 + time.float_seconds() / twice_t1, tissue.t2.float_seconds() / twice_t1)
  max(square, 1.0).sqrt()
}

expect max_growth(Tissue(1s, 80ms), 1h) == 1.0 and max_growth(Tissue(1s, 2s), 1h) == 1.0
expect max_growth(Tissue(1s, 200s), 1h) == 10.0 and max_growth(Tissue(1s, 200s), 6s) == 2.0

expect Tissue(t1: 1s, t2: 80ms).density == 1.0
expect Tissue(1s, 3s, density: 0.0) succeeds
expect Tissue(0s, 80ms) fails :relaxation_not_positive
expect Tissue(1s, 0s) fails :relaxation_not_positive
expect Tissue(1s, 80ms, density: -0.1) fails :bad_density
expect Tissue(1s, 80ms, density: F64.nan()) fails :bad_density
expect Tissue(1s, 80ms, shift_hz: F64.infinity()) fails :bad_shift
