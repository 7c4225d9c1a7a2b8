// The ranges of the numbers that callers give.

// Far beyond anything physical, but small enough that no product of the inputs overflows.
const largest = 1.0e100

// False for NaN and the infinities too.
pub fn is_in_range(x: F64) -> Bool { x.abs() <= largest }

// Each readout or repetition takes at least a microsecond, and a Duration has no more than this
// many of those.
pub const max_count = 1 << 60

pub type Count = Int where 0 <= it <= max_count
