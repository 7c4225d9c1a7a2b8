// The range of the floats that callers give.

// Far beyond anything physical, but small enough that no product of the inputs overflows.
const largest = 1.0e100

// False for NaN and the infinities too.
pub fn is_in_range(x: F64) -> Bool { x.abs() <= largest }
