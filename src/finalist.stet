// Plays one of a search's sequences to its two tissues.
//
// Timings that differ only after a readout have to tie exactly, so each value here depends only on
// the events before it, to the last bit. That also means that the later events needn't be played.

import ./field { Field }
import ./layout { Group }
import ./numbers { Count }
import ./plan { Plan }
import ./player
import ./sequence { Event, Sequence }
import ./signal { Signal }
import ./tissue { Tissue }
import ./winding { grid_up_to }

// A block's size sets the order in which spots are added up. If it came from the whole plan, later
// events would change how a value is rounded. This size is a compromise between short and long
// plans.
const rows_per_block = 4

// The two tissues' signals at the readouts from `first` until just before `end`, one tissue's after
// the other's.
pub fn signals(
  sequence: Sequence,
  tissues: [Tissue; 2],
  field: Field,
  first: Size,
  end: Size,
) -> List<Signal> {
  require first < end <= sequence.readout_count
  claim result.size == 2 * (end - first)

  var wanted = List.filled(2 * (end - first), Signal {}), done = first
  while done < end {
    grid = grid_up_to(done, sequence, tissues)
    stop = end.partition_point(at => at <= done or grid_up_to(at, sequence, tissues) == grid)
    (plan, group) = (Plan(cut_after(stop - 1, sequence)), Group(tissues, 2))
    var heard = List.filled(2 * plan.readouts, Signal {})
    for index in 0..grid.batch_count(field.spots) {
      player.play_for_search(
        plan,
        group,
        grid.batch(field.spots, index),
        rows_per_block,
        edit heard,
      )
    }

    for tissue in 0..2 {
      wanted.chunk(tissue, end - first)[done - first..stop - first]
        .copy_from(heard.chunk(tissue, plan.readouts)[done..stop])
    }

    done = stop
  }

  wanted
}

// Leaves out what comes after a readout, apart from the rest of a repetition that's like an earlier
// one.
// allow(deep-input): it goes only as deep as the sequence's repeats nest.
fn cut_after(readout: Count, sequence: Sequence) -> Sequence {
  var at = 0, ahead = readout
  while ahead >= sequence.events[at].readout_count() {
    ahead -= sequence.events[at].readout_count()
    at += 1
  }

  var events = copy sequence.events[..at + 1]
  if sequence.events[at].action is :repeat(repeat) {
    count = ahead / repeat.body.readout_count + 1
    body = if count == 1 { cut_after(ahead, repeat.body) } else { repeat.body }
    events[at] = Event.repeat(events[at].start, count, repeat.period, body.events) catch _ { never }
  }

  Sequence(events) catch _ { never }
}
