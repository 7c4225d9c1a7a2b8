// The vector code works on rows, which hold one number for each of several magnets.

// A row is several vectors wide, so that the processor has other work while a step waits for the
// one before it.
pub const lanes = 32

pub type Lane = Int where 0 <= it < lanes

pub type Row = [F64; lanes]

pub const zeros: Row = [0.0; lanes]
pub const ones: Row = [1.0; lanes]

// Each lane's magnet, in units of its size at rest.
pub data State { x: Row = zeros, y: Row = zeros, z: Row = ones }

// What each lane gave at one readout.
pub data Sample { x: Row = zeros, y: Row = zeros }

// Rounds a number that has all but faded away to 0. Otherwise it would end up as a subnormal float
// and stay there, and those are many times slower to work with.
pub inline fn flush(value: F64) -> F64 { value + 1.0e-100 - 1.0e-100 }

// A fading magnet stops at about this size, well short of the slow subnormal floats. Adding it
// takes no time, unlike a `flush`, which rounds it away at the end.
pub const floor = 1.0e-130

expect flush(1.0e-120) == 0.0 and flush(-1.0e-80) == -1.0e-80
