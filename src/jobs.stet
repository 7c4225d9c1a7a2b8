// How finely work is divided for the cores.

// Enough to keep many cores busy. It's fixed, so that sums round alike on every machine.
pub const wanted_jobs = 32
