// If every pulse is along the x axis, two magnets that turn equally fast in opposite directions are
// mirror images: they have the same y and z, and opposite x. So one lane can stand for both.
// That goes for whole voxels too, since a magnet's image is as far across from the other side.

import math { tau }
import ./field { Spot }
import ./plan { Plan }

// If a spot is paired, it has its image's weight as well as its own, and their x cancels out.
pub data Site { spot: Spot, is_paired: Bool = false }

// Offsets and weights that are meant to match often differ by rounding. Overlooking that in either
// may change a value by at most this share of its tissue's density.
const max_error = 1.0e-11

// Pairs up what spots it can. Their offsets have to include the tissues' shift, and the plan has to
// fold all of its phases. No magnet may get more than `growth` times as large as it is at rest.
pub fn pair_up(plan: Plan, length: Duration, growth: F64, take spots: List<Spot>) -> List<Site> {
  if not is_symmetric(plan) { return spots.map(spot => Site { spot }) }

  slack = max_error / growth
  slack_hz = slack / (tau * length.float_seconds())
  var sites = List<Site>()
  for spot in spots.sorted_by(spot => (spot.pulse_scale, spot.offset_hz.abs())) {
    if edit sites.last() is some(last)
        and not last.is_paired
        and are_images(last.spot, spot, slack, slack_hz) {
      last.spot.weight += spot.weight
      last.is_paired = true
    } else {
      sites.push(Site { spot })
    }
  }

  sites
}

// Whether the axes only ever move by half turns.
fn is_symmetric(plan: Plan) -> Bool {
  (plan.gaps + plan.delays).all(gap => gap.phase_shift == 0.0 or gap.phase_shift == 0.5)
}

fn are_images(a: Spot, b: Spot, slack: F64, slack_hz: F64) -> Bool {
  a.pulse_scale == b.pulse_scale
    and (a.offset_hz + b.offset_hz).abs() <= slack_hz
    and (a.weight - b.weight).abs() <= slack * a.weight
}
