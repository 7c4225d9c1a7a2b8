// Plays one of a search's sequences to its two tissues.
//
// Timings that differ only after a readout have to tie exactly, so each value here depends only on
// the events before it, to the last bit. That also means that the later events needn't be played.

import parallel
import ./block { RowCount }
import ./field { Field, Spot }
import ./layout { Group }
import ./numbers { Count }
import ./plan { Plan }
import ./player
import ./rows { lanes }
import ./sequence { Event, Sequence }
import ./signal { Signal, add_signals }
import ./tissue { Tissue }
import ./voxel { Grid, Points }
import ./winding { grid_up_to }
import ./write_out { write_out }

// The two tissues' signals at the readouts from `first` until just before `end`, one tissue's after
// the other's.
pub fn signals(
  sequence: Sequence,
  tissues: [Tissue; 2],
  field: Field,
  first: Size,
  end: Size,
) -> List<Signal> {
  require first < end <= sequence.readout_count
  claim result.size == 2 * (end - first)

  finalist = Finalist { sequence, tissues, spots: field.spots }
  var wanted = List<Signal>(), done = first
  while done < end {
    method = finalist.method_for(done)
    stop = end_of_like(done, end, at => finalist.method_for(at) == method)
    wanted = side_by_side(wanted, finalist.play(method, done, stop))
    done = stop
  }

  wanted
}

// The first readout after `first` that isn't like it, given that none after that is.
fn end_of_like(first: Size, end: Size, is_like: fn(Size) -> Bool) -> Size {
  if first + 1 == end or is_like(end - 1) { return end }
  end.partition_point(at => at <= first or is_like(at))
}

// Joins each tissue's earlier signals to its later ones.
fn side_by_side(earlier: [Signal], take later: List<Signal>) -> List<Signal> {
  claim result.size == earlier.size + old later.size

  if earlier.is_empty() { return later }

  var joined = List<Signal>()
  joined.reserve_exact(earlier.size + later.size)
  for part in [
    earlier[..earlier.size / 2],
    later[..later.size / 2],
    earlier[earlier.size / 2..],
    later[later.size / 2..],
  ] {
    joined.extend(part)
  }

  joined
}

data Finalist { sequence: read Sequence, tissues: [Tissue; 2], spots: [Spot] }

// All that sets how a readout's value is rounded, apart from the events and the readout's grid.
// Once a later readout's method differs, no other goes back to it.
data Method {
  // The grid is reached by doubling this one, so that each magnet serves every later readout too.
  start: Grid,
  // Whether there's enough to play to repay more setting up.
  is_large: Bool = false,
  has_many_events: Bool = false,
}

// A small block is a compromise between short and long plans. A full one is quicker in a long scan,
// but only fits in the cache if the plan is short. Each row has its own factors (src/block.stet).
const small_rows = 4
const full_rows = 16
const many_written_events = 128

// A play is large if it has this many events or magnets.
const many_played_events = 512
const many_magnets = 8192

fn Method.row_count(self) -> RowCount {
  if @is_large and not @has_many_events { full_rows } else { small_rows }
}

fn Finalist.grid_for(self, readout: Count) -> Grid { grid_up_to(readout, @sequence, @tissues) }

fn Finalist.method_for(self, readout: Count) -> Method {
  start = @grid_for(readout).coarsened((full_rows * lanes).ceil_div(@spots.size))
  magnets = start.size * @spots.size
  if 2 * magnets <= small_rows * lanes { return Method { start } }

  (written, played) = count_events(cut_after(readout, @sequence))
  is_large = played >= many_played_events or magnets >= many_magnets
  Method { start, is_large, has_many_events: is_large and written >= many_written_events }
}

fn Finalist.plan_up_to(self, readout: Count, method: Method) -> Plan {
  // There's little to cut here, and a search may play a million of these.
  if not @sequence.has_repeat() and readout + 1 == @sequence.readout_count {
    return Plan(@sequence)
  }

  cut = cut_after(readout, @sequence)
  if method.is_large { Plan(write_out_later(cut)) } else { Plan(cut) }
}

// The readouts have to share this method.
fn Finalist.play(self, method: Method, first: Size, end: Size) -> List<Signal> {
  require first < end
  claim result.size == 2 * (end - first)

  plan = @plan_up_to(end - 1, method)
  var grid = method.start, means = @hear(plan, method.row_count(), grid, first, end), done = first
  while grid.size < @grid_for(end - 1).size {
    // The readouts before this have all the magnets that they need.
    done = end.partition_point(at => at < done or @grid_for(at).size <= grid.size)
    more = @hear(plan, method.row_count(), grid.between(), done, end)
    for tissue in 0..2 {
      others = more.chunk(tissue, end - done)
      for at, edit mean in means.chunk(tissue, end - first)[done - first..] {
        other = others[at]
        mean = Signal { x: (mean.x + other.x) / 2.0, y: (mean.y + other.y) / 2.0 }
      }
    }

    grid = grid.doubled()
  }

  means
}

// Each tissue's mean signals over one grid.
fn Finalist.hear(
  self,
  plan: Plan,
  row_count: RowCount,
  grid: Grid,
  first: Size,
  end: Size,
) -> List<Signal> {
  require first < end
  claim result.size == 2 * (end - first)

  var means = @hear_from(grid.batch(@spots, 0), plan, row_count, first, end)
  for index in 1..grid.batch_count(@spots) {
    add_signals(edit means, @hear_from(grid.batch(@spots, index), plan, row_count, first, end))
  }

  means
}

fn Finalist.hear_from(
  self,
  points: Points,
  plan: Plan,
  row_count: RowCount,
  first: Size,
  end: Size,
) -> List<Signal> {
  require first < end
  claim result.size == 2 * (end - first)

  // A few small blocks aren't worth sharing out.
  if row_count == small_rows and points.size <= 2 * full_rows * lanes {
    return play_share(points, plan, Group(@tissues, 2), row_count, first, end)
  }

  // Apart, each tissue can stop as soon as it has settled.
  var signals = List.filled(2 * (end - first), Signal {})
  shares = points.chunks(points.size.ceil_div(wanted_shares).round_up(full_rows * lanes))
  signals.parallel_chunks(end - first, (start, edit sums) => {
    group = Group([@tissues[start / sums.size]], 1)

    // They're added in order, so it doesn't matter how many are played at once.
    for some_shares in shares.chunks(max(max_signals_in_shares / sums.size, 2)) {
      heard = parallel.map(some_shares, it => play_share(it, plan, group, row_count, first, end))
      for more in heard { add_signals(edit sums, more) }
    }
  })

  signals
}

// For each tissue. It's fixed, so that sums round alike on every machine.
const wanted_shares = 16

// A tissue's shares keep up to 4 MB of signals between them.
const max_signals_in_shares = 1 << 18

fn play_share(
  points: Points,
  plan: Plan,
  group: Group,
  row_count: RowCount,
  first: Size,
  end: Size,
) -> List<Signal> {
  require first < end
  claim result.size == group.tissue_count * (end - first)

  var curves = List.filled(group.tissue_count * plan.readouts, Signal {})
  player.play_for_search(plan, group, points, row_count, edit curves)
  if end - first == plan.readouts { return curves }

  var wanted = List<Signal>()
  for tissue in 0..group.tissue_count {
    wanted.extend(curves.chunk(tissue, plan.readouts)[first..end])
  }

  wanted
}

// Leaves out what comes after a readout, apart from the rest of a repetition that's like an earlier
// one.
// allow(deep-input): it goes only as deep as the sequence's repeats nest.
fn cut_after(readout: Count, sequence: Sequence) -> Sequence {
  (at, ahead) = sequence.find_readout(readout)
  var events = copy sequence.events[..at + 1]
  if sequence.events[at].action is :repeat(repeat) {
    count = ahead / repeat.body.readout_count + 1
    body = if count == 1 { cut_after(ahead, repeat.body) } else { repeat.body }
    events[at] = repeat_of(body, events[at].start, count, repeat.period)
  }

  Sequence(events) catch _ { never }
}

// Whether a repeat is short depends on its count, which comes after the readouts in its first run.
// So this writes out only those in a repeat's second and later repetitions.
// allow(deep-input): it goes only as deep as the sequence's repeats nest.
fn write_out_later(sequence: Sequence) -> Sequence {
  var events = List<Event>()
  for event in sequence.events {
    if event.action is :repeat(repeat) and repeat.body.has_repeat() {
      opening = repeat_of(write_out_later(repeat.body), event.start, 1, repeat.period)
      events.push(opening)
      if repeat.count == 1 { continue }
      events.push(repeat_of(write_out(repeat.body), opening.end, repeat.count - 1, repeat.period))
    } else {
      events.push(event)
    }
  }

  Sequence(events) catch _ { never }
}

// The events that aren't repeats, as they're written and as they're played.
// allow(deep-input): it goes only as deep as the sequence's repeats nest.
fn count_events(sequence: Sequence) -> (Int, Int) {
  var written = 0, played = 0
  for event in sequence.events {
    if event.action is :repeat(repeat) {
      (written_once, played_once) = count_events(repeat.body)
      (written, played) = (written + written_once, played + repeat.count * played_once)
    } else {
      (written, played) = (written + 1, played + 1)
    }
  }

  (written, played)
}

// It has to be part of a repeat that was accepted.
fn repeat_of(body: Sequence, start: Duration, count: Int, period: Duration) -> Event {
  Event.repeat(start, count, period, body.events) catch _ { never }
}
