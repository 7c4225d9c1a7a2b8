// Simulates many tissues through an MRI pulse sequence, and finds the timings that best tell two of
// them apart.

pub module

import ./src/field as fields
import ./src/scan
import ./src/sequence as sequences
import ./src/tissue

pub type Event = sequences.Event
pub type Action = sequences.Action
pub type Pulse = sequences.Pulse
pub type Repeat = sequences.Repeat
pub type Sequence = sequences.Sequence
pub type SequenceError = sequences.SequenceError

pub type Tissue = tissue.Tissue
pub type TissueError = tissue.TissueError

pub type Field = fields.Field
pub type Spot = fields.Spot
pub type FieldError = fields.FieldError

pub type Scan = scan.Scan
pub type Signal = scan.Signal
pub type Tolerance = scan.Tolerance

// Plays a sequence to each tissue, starting from rest. The result takes 16 bytes for each tissue at
// each readout.
pub fn simulate(
  sequence: Sequence,
  tissues: [Tissue],
  field: Field = Field.ideal(),
  steady_tolerance: Tolerance = 0.001,
) -> Scan {
  claim result.tissue_count == tissues.size
  claim every index in 0..tissues.size { result.curve(index).size == sequence.readout_count }

  scan.simulate(sequence, tissues, field, steady_tolerance)
}
