// Shares the tissues' magnets out among lanes and cores, and adds their samples up into curves.

import parallel
import ./field { Field }
import ./kernel { Magnets, Player, Watch, batch_size }
import ./plan { Plan }
import ./rows { Row, Sample, lanes, zeros }
import ./sequence { Sequence }
import ./signal { Signal }
import ./steady { steady_state }
import ./tissue { Tissue }

// The result of a simulation. Tissues are named by their indexes in the list that was simulated.
pub type Scan {
  pub readonly tissue_count: Size,
  pub readonly readout_count: Size,
  pub readonly repeat_count: Size,
  // The tissues' curves, one after another.
  signals: List<Signal>,
  // For each tissue in turn, what `steady_after` gives for each repeat.
  settling: List<Int?>,
}
  claim @signals.size == @tissue_count * @readout_count

// A tissue's signal at each readout, in time order.
pub fn Scan.curve(self, tissue: Int) -> [Signal] {
  require 0 <= tissue < @tissue_count
  claim result.size == @readout_count

  @signals.chunk(tissue, @readout_count)
}

// How far from its steady state a magnet may be and count as having reached it, as a share of its
// size at rest.
pub type Tolerance = F64 where it > 0.0

// The number of repetitions after which all of a tissue's magnets are within tolerance of the
// repeat's steady state. It's none if the repeat ends before they are.
//
// Repeats are numbered in the order they're written, with an outer one before those inside it. An
// inner one runs several times, and this is for its slowest run.
pub fn Scan.steady_after(self, tissue: Int, repeat: Int = 0) -> Int? {
  require 0 <= tissue < @tissue_count, 0 <= repeat < @repeat_count

  @settling.chunk(tissue, @repeat_count)[repeat]
}

// A job is whole tissues, so that no two cores add to one curve. With this many magnets or more, it
// leaves at most a fifth of its lanes empty.
const magnets_per_job = 4 * lanes

pub fn simulate(
  sequence: Sequence,
  tissues: [Tissue],
  field: Field,
  steady_tolerance: Tolerance,
) -> Scan {
  claim result.tissue_count == tissues.size and result.readout_count == sequence.readout_count

  plan = Plan(sequence)
  readout_count = Size(sequence.readout_count)
  per_job = magnets_per_job.ceil_div(field.spots.size)
  job_count = tissues.size.ceil_div(per_job)
  bounds = List.filled_by(job_count + 1, job => min(job * per_job, tissues.size) * readout_count)

  var signals = List.filled(tissues.size * readout_count, Signal {})
  needed = parallel
    .map_parts(edit signals, bounds, (job, edit curves) => {
      run_job(plan, tissues.chunk_up_to(job, per_job), field, steady_tolerance, edit curves)
    })
    .flatten()

  repeat_count = plan.loops.size
  settling = List.filled_by(needed.size, at => {
    if needed[at] <= plan.loops[at % repeat_count].count { some(needed[at]) } else { none }
  })

  Scan { tissue_count: tissues.size, readout_count, repeat_count, signals, settling }
}

// Returns the tissues' curves, one after another. It uses one core and skips the steady states, for
// a caller that runs many small simulations side by side.
pub fn signals_only(sequence: Sequence, tissues: [Tissue], field: Field) -> List<Signal> {
  require tissues.size > 0

  var signals = List.filled(tissues.size * sequence.readout_count, Signal {})
  _ = run_job(Plan(sequence), tissues, field, none, edit signals)
  signals
}

// The job's magnets are numbered tissue by tissue, and fill the lanes in that order. So a row may
// hold several tissues, and a tissue may take several rows.
//
// Returns the repetitions that each tissue needs to settle in each loop. With no tolerance, steady
// states aren't looked for, and the list is empty.
fn run_job(
  plan: Plan,
  tissues: [Tissue],
  field: Field,
  steady_tolerance: Tolerance?,
  edit curves: [Signal],
) -> List<Int> {
  readout_count = curves.size / tissues.size
  watched = if steady_tolerance is none { 0 } else { plan.loops.size }
  var needed = List.filled(tissues.size * watched, 0)
  var player = Player(plan), batch = List.filled(min(batch_size, readout_count), Sample {})
  for first in 0..tissues.size * field.spots.size by lanes {
    pack = Pack(tissues, field, first)
    player.load(plan, pack.magnets)
    if steady_tolerance is some(tolerance) {
      player.watches = plan.loops.map(repeat => {
        Watch { steady: steady_state(edit player, plan, repeat, edit batch), tolerance }
      })
    }

    var done = 0
    while not player.has_finished(plan) {
      taken = player.play(plan, plan.steps.size, edit batch)
      for span in pack.spans {
        edit curve = curves.chunk(span.tissue, readout_count)
        add_samples(batch[..taken], pack.weights, span, edit curve[done..done + taken])
      }

      done += taken
    }

    if done != readout_count { panic("the plan skipped some of the sequence's readouts") }
    for span in pack.spans {
      note_slowest(player.watches, span, edit needed.chunk(span.tissue, watched))
    }
  }

  needed
}

// A tissue needs as many repetitions as its slowest magnet.
fn note_slowest(watches: [Watch], span: Span, edit needed: [Int]) {
  for index, watch in watches {
    for k in span.start..span.end { needed[index] = max(needed[index], watch.needed[k]) }
  }
}

// The lanes `start..end` hold magnets of this tissue.
data Span { tissue: Size, start: Size, end: Size } where start < end <= lanes

// A row of magnets, with how much each adds to its tissue's signal.
type Pack { magnets: Magnets = Magnets {}, weights: Row = zeros, spans: List<Span> = [] }

// Fills the lanes with the magnets from number `first` on.
fn Pack.new(tissues: [Tissue], field: Field, first: Size) -> Pack {
  var pack = Pack {}, start: Size = 0
  var index = first / field.spots.size, first_spot = first % field.spots.size
  while start < lanes and index < tissues.size {
    tissue = tissues[index]
    spots = field.spots[first_spot..].first_items(lanes - start)
    for k, spot in spots {
      pack.magnets.rates.recovery[start + k] = 1.0 / tissue.t1.float_seconds()
      pack.magnets.rates.decay[start + k] = 1.0 / tissue.t2.float_seconds()
      pack.magnets.frequency_hz[start + k] = tissue.shift_hz + spot.offset_hz
      pack.magnets.pulse_scale[start + k] = spot.pulse_scale
      pack.weights[start + k] = tissue.density * spot.weight
    }

    pack.spans.push(Span { tissue: index, start, end: start + spots.size })
    start += spots.size
    index += 1
    first_spot = 0
  }

  pack
}

// Adding up a whole row takes about as long as adding this many lanes one at a time.
const narrow_span = 4

simd fn add_samples(samples: [Sample], weights: Row, span: Span, edit signals: [Signal]) {
  require signals.size == samples.size

  if span.end - span.start <= narrow_span {
    for k in span.start..span.end {
      for at, sample in samples {
        signals[at].x += sample.x[k] * weights[k]
        signals[at].y += sample.y[k] * weights[k]
      }
    }

    return
  }

  var masked = [0.0; lanes]
  for k in 0..lanes {
    masked[k] = if span.start <= k < span.end { weights[k] } else { 0.0 }
  }

  for at, sample in samples {
    signals[at].x += dot(sample.x, masked)
    signals[at].y += dot(sample.y, masked)
  }
}

// Folds the row in half again and again, which is an order that vectors can add in.
inline fn dot(a: Row, b: Row) -> F64 {
  var sixteen = [0.0; 16], eight = [0.0; 8], four = [0.0; 4], two = [0.0; 2]
  for k in 0..16 { sixteen[k] = a[k].mul_add(b[k], a[k + 16] * b[k + 16]) }
  for k in 0..8 { eight[k] = sixteen[k] + sixteen[k + 8] }
  for k in 0..4 { four[k] = eight[k] + eight[k + 4] }
  for k in 0..2 { two[k] = four[k] + four[k + 2] }
  two[0] + two[1]
}
