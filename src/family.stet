// Gathers the sequences that one sweep can estimate. Up to the goal's readout they're all the same,
// apart from the period of the repeat that it's in.

import ./averages { Averages }
import ./estimate { estimate }
import ./goal { Goal }
import ./numbers { Count }
import ./sequence { Sequence }
import ./sweep { estimate_with_pauses }
import ./winding { grid_up_to }

pub data Member { number: Int, period: Duration, averages: Averages }

pub type Family {
  pub readonly members: List<Member>,
  // The longest of their sequences' lengths.
  pub readonly length: Duration,
  // The sequence with the shortest period, and that period.
  sequence: Sequence,
  pub readonly period: Duration,
  readout: Count,
  // The index of the event that is the readout, or has it.
  event: Size,
} where event < sequence.events.size

pub fn Family.new(
  number: Int,
  take sequence: Sequence,
  readout: Count,
  averages: Averages = 1,
) -> Family {
  claim result.members.size == 1 and result.members[0].number == number
  claim result.members[0].averages == averages
  claim result.length == (old sequence).length

  (event, _) = sequence.find_readout(readout)
  period = if sequence.events[event].action is :repeat(repeat) { repeat.period } else { 0s }
  Family {
    members: [Member { number, period, averages }],
    length: sequence.length,
    sequence,
    period,
    readout,
    event,
  }
}

// Returns false if the sequence doesn't belong.
pub fn Family.try_add(
  edit self,
  number: Int,
  sequence: Sequence,
  readout: Count,
  averages: Averages = 1,
) -> Bool {
  claim if not result { identical(self, old self) }
  claim if result {
    @members.last() is some(last)
      and last.number == number
      and last.averages == averages
      and @members == old @members + [last]
  }

  claim if result { @length >= old @length and @length >= sequence.length }

  if readout != @readout { return false }

  period = @period_of(sequence) else return false
  @members.push(Member { number, period, averages })
  @length = max(@length, sequence.length)
  if period < @period { (@sequence, @period) = (sequence, period) }
  true
}

// A sequence's period, or none if it differs from the family in anything else that matters.
pub fn Family.period_of(self, sequence: Sequence) -> Duration? {
  (ours, theirs) = (@sequence.events[@event], try sequence.events.get(@event))
  :repeat(repeat) = ours.action else return none
  :repeat(other) = theirs.action else return none
  is_alike = ours.start == theirs.start
    and repeat.count == other.count
    and repeat.body.events == other.body.events
    and @sequence.events[..@event] == sequence.events[..@event]
  if is_alike { other.period } else { none }
}

// The most magnets that stand for a spot's voxel, when any member is estimated or played.
pub fn Family.magnets_per_spot(self, goal: Goal) -> Int {
  grid_up_to(@readout, @sequence, [goal.first, goal.second]).size
}

// An estimate of each member's contrast.
pub fn Family.estimates(self, goal: Goal) -> List<F64> {
  claim result.size == @members.size

  if @members.size == 1 { return [estimate(goal, @sequence, @readout)] }

  pauses = @members.map(member => (member.period - @period).float_seconds())
  estimate_with_pauses(goal, @sequence, @readout, pauses)
}
