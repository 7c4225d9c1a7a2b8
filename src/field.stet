// The imperfections of a scanner's fields.

import ./numbers { is_in_range }

// One voxel of the sample, which is evenly filled with magnets of each tissue.
pub data Spot {
  // How much faster than the scanner's frequency magnets turn here (the B0 error).
  offset_hz: F64 = 0.0,
  // What each flip is multiplied by here (the B1 error).
  pulse_scale: F64 = 1.0,
  // This spot's share of the signal, relative to the others.
  weight: F64 = 1.0,
}

// The cases that hold a number give the spot's index.
pub type FieldError = no_spots | bad_offset(Size) | bad_pulse_scale(Size) | bad_weight(Size)

pub FieldError is Shown {
  fn text(self) -> Text {
    match self {
      :no_spots => "a field needs at least one spot"
      :bad_offset(index) => "spot {index}'s offset has to be a number within 1e100 of 0"
      :bad_pulse_scale(index) => "spot {index}'s pulse scale has to be a number within 1e100 of 0"
      :bad_weight(index) => "spot {index}'s weight has to be above 0 and at most 1e100"
    }
  }
}

// A tissue's signal is the weighted mean of its magnets, so the weights here are scaled to add up
// to 1.
pub type Field { pub readonly spots: List<Spot> } where spots.size > 0

pub fn Field.new(take spots: List<Spot>) -> Field fails FieldError {
  if spots.is_empty() { fail :no_spots }

  var total = 0.0
  for index, spot in spots {
    if not is_in_range(spot.offset_hz) { fail :bad_offset(index) }
    if not is_in_range(spot.pulse_scale) { fail :bad_pulse_scale(index) }
    if spot.weight <= 0.0 or not is_in_range(spot.weight) { fail :bad_weight(index) }
    total += spot.weight
  }

  for edit spot in spots { spot.weight /= total }
  Field { spots }
}

// One spot, with no imperfection.
pub fn Field.ideal() -> Field { Field { spots: [Spot {}] } }

// Offsets that evenly fill a band of `width_hz` around 0, with a spot at the middle of each of
// `count` equal parts. The magnets line up again after `count / width_hz` seconds, which a real
// sample's don't, so make that longer than the signal lasts.
pub fn Field.spread(width_hz: F64, count: Int, pulse_scale: F64 = 1.0) -> Field fails FieldError {
  if count <= 0 { fail :no_spots }
  Field(List.filled_by(count, index => {
    Spot { offset_hz: width_hz * ((F64(index) + 0.5) / F64(count) - 0.5), pulse_scale }
  }))
}
