// A scan may run its sequence several times, back to back, and average the runs.

import ./plain_search { worth }

pub type Averages = Int where 1 <= it <= 64

// What one run's contrast is worth, since noise falls as the square root of the number of runs.
pub inline fn averaged(contrast: F64, averages: Averages) -> F64 {
  claim identical(result, worth(contrast, averages))

  contrast * F64(averages).sqrt()
}
