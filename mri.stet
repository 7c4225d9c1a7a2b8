// Simulates many tissues through an MRI pulse sequence, and finds the timings that best tell two of
// them apart.

pub module

import ./src/sequence as sequences

pub type Event = sequences.Event
pub type Action = sequences.Action
pub type Pulse = sequences.Pulse
pub type Repeat = sequences.Repeat
pub type Sequence = sequences.Sequence
pub type SequenceError = sequences.SequenceError
