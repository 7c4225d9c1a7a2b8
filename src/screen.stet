// Rules out the combinations that can't win a search, by estimates that are far quicker than
// playing them.

import math { tau }
import ./family { Family }
import ./goal { Goal }
import ./sequence { Sequence }

// A combination's number, and the most contrast that it might have.
data Contender { number: Int, ceiling: F64 }

pub type Screen {
  goal: read Goal,
  // No magnet turns faster.
  fastest_hz: F64,
  // Some combination is sure to have this much contrast.
  floor: F64 = 0.0,
  contenders: List<Contender> = [],
  // The latest combinations, which haven't been estimated yet.
  family: Family? = none,
}

pub fn Screen.new(goal: Goal) -> Screen {
  shift_hz = max(goal.first.shift_hz.abs(), goal.second.shift_hz.abs())
  spot = goal.field.spots.max_by(spot => spot.offset_hz.abs()) else panic("a field has spots")
  Screen { goal, fastest_hz: shift_hz + spot.offset_hz.abs() }
}

// The sequence has to have the goal's readout.
pub fn Screen.add(edit self, number: Int, take sequence: Sequence) {
  // With no repeat to skip over, an estimate would take as long as playing does.
  if @goal.readout.index_in(sequence) is some(readout) and sequence.has_repeat() {
    if edit @family is some(family) and family.try_add(number, sequence, readout) { return }
    @estimate_family()
    @family = Family(number, sequence, readout)
  } else {
    @contenders.push(Contender { number, ceiling: F64.infinity() })
  }
}

fn Screen.estimate_family(edit self) {
  family = @family.take() else return
  margin = @margin(family.length)
  for at, contrast in family.estimates(@goal) { @note(family.members[at].number, contrast, margin) }
}

fn Screen.note(edit self, number: Int, contrast: F64, margin: F64) {
  if contrast + margin < @floor { return }
  @contenders.push(Contender { number, ceiling: contrast + margin })
  if contrast - margin > @floor { @floor = contrast - margin }
}

// More than rounding can put between an estimate and the played contrast. It adds up with each
// spot, with each event, of which there's at most one in a microsecond, and with each radian that a
// magnet turns. Below the smallest normal float, it no longer shrinks with the densities.
pub fn Screen.margin(self, length: Duration) -> F64 {
  radians = tau * @fastest_hz * length.float_seconds()
  roundings = 1000.0 + F64(@goal.field.spots.size) + F64(length.micros()) + radians
  densities = max(@goal.first.density + @goal.second.density, F64.smallest_normal())
  densities * 16.0 * F64.epsilon() * roundings
}

// Returns the numbers of the combinations that might win, of those added since the last call.
pub fn Screen.take_finalists(edit self) -> List<Int> {
  // In a small search, each combination may have a screen to itself.
  if @contenders.is_empty() and @family is some(family) and family.members is [only] {
    number = only.number
    @family = none
    return [number]
  }

  @estimate_family()
  @contenders.take().filter(it => not (it.ceiling < @floor)).map(it => it.number)
}
