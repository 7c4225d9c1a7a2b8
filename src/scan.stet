// Shares a simulation's tissues and spots out among the cores.

import parallel
import ./dictionary { Script, Train }
import ./field { Field, Spot }
import ./layout { Group, best_width }
import ./lookahead { in_doubt }
import ./needed { note_for }
import ./numbers { Count }
import ./plan { Gap, Plan }
import ./player
import ./sequence { Sequence }
import ./signal { Signal, add_signals }
import ./steady { Tolerance, Watch }
import ./tissue { Tissue }
import ./voxel { Grid, Located }
import ./voxel_notes
import ./winding { grid_up_to }
import ./write_out { write_out }

// The result of a simulation. Tissues are named by their indexes in the list that was simulated.
pub type Scan {
  pub readonly tissue_count: Size,
  pub readonly readout_count: Int,
  pub readonly repeat_count: Size,
  // The tissues' curves, one after another.
  signals: List<Signal>,
  // For each tissue in turn, what `steady_after` gives for each repeat.
  settling: List<Int?>,
}
  where readout_count >= 0
    and signals.size == tissue_count * readout_count
    and settling.size == tissue_count * repeat_count

// A tissue's signal at each readout, in time order.
pub fn Scan.curve(self, tissue: Int) -> [Signal] {
  require 0 <= tissue < @tissue_count
  claim result.size == @readout_count

  @signals.chunk(tissue, @readout_count)
}

// The number of repetitions after which a tissue is within tolerance of the repeat's steady state
// at every spot. It's none if the repeat ends first. A spot's distance is the root mean square of
// its magnets' distances, across the voxel.
//
// Repeats are numbered in the order they're written, with an outer one before those inside it. An
// inner one runs several times, and this is for its slowest run.
pub fn Scan.steady_after(self, tissue: Int, repeat: Int = 0) -> Int? {
  require 0 <= tissue < @tissue_count, 0 <= repeat < @repeat_count

  @settling.chunk(tissue, @repeat_count)[repeat]
}

pub fn simulate(
  sequence: Sequence,
  tissues: [Tissue],
  field: Field,
  steady_tolerance: Tolerance,
) -> Scan {
  claim result.tissue_count == tissues.size and result.readout_count == sequence.readout_count
  claim never panics except [too_many_values, "deep recursion", Gap.then]
  claim terminates

  var signals = blank_curves(tissues.size, sequence.readout_count)
  var settling = List<Int?>(), repeat_count: Size = 0
  (spots, script) = (field.spots, dictionary.script_for(sequence, tissues))
  if not sequence.has_repeat() {
    play_curves(sequence, script, tissues, spots, edit signals)
  } else {
    plan = Plan(sequence)
    repeat_count = plan.loops.size
    is_noted = steady_tolerance.is_finite()
    if is_noted and script is not none and repeat_count == 1 and Train.of(sequence) is some(train) {
      play_curves(sequence, script, tissues, spots, edit signals)
      settling = find_train_notes(train, sequence, plan, tissues, spots, steady_tolerance)
    } else if is_noted and sequence.twist == 0 {
      // With one magnet at each spot, the player takes the notes as it goes.
      settling = play_groups(plan, tissues, spots, steady_tolerance, edit signals)
    } else {
      play_curves(sequence, script, tissues, spots, edit signals)
      settling = find_notes(sequence, plan, tissues, spots, steady_tolerance)
    }
  }

  readout_count = sequence.readout_count
  Scan { tissue_count: tissues.size, readout_count, repeat_count, signals, settling }
}

// Fills in the tissues' curves, and takes no notes.
fn play_curves(
  sequence: Sequence,
  script: Script?,
  tissues: [Tissue],
  spots: [Spot],
  edit signals: [Signal],
) {
  proved require signals.size == tissues.size * sequence.readout_count and spots.size > 0
  proved require if script is some(it) { it.suits(sequence, tissues) }
  claim never panics except ["deep recursion", Gap.then]

  grid = grid_for_curves(sequence, tissues)
  if script is some(it) {
    return dictionary.play(it, sequence.length, tissues, spots, grid, edit signals)
  }

  plan = plan_for_curves(sequence)
  if sequence.twist == 0 {
    _ = play_groups(plan, tissues, spots, none, edit signals)
    return
  }

  for index in 0..grid.batch_count(spots) {
    _ = play_groups(plan, tissues, grid.batch(spots, index), none, edit signals)
  }
}

fn plan_for_curves(sequence: Sequence) -> Plan {
  claim result.readouts == sequence.readout_count

  if sequence.has_repeat() { Plan(write_out(sequence)) } else { Plan(sequence) }
}

// Returns a Scan's `settling`, for curves that are played apart from it.
fn find_notes(
  sequence: Sequence,
  plan: Plan,
  tissues: [Tissue],
  spots: [Spot],
  tolerance: Tolerance,
) -> List<Int?> {
  proved require spots.size > 0
  claim result.size == tissues.size * plan.loops.size
  claim never panics except [too_many_values, "deep recursion"]

  if not tolerance.is_finite() { return notes_of_zero(tissues.size, plan.loops.size) }
  if sequence.twist > 0 {
    return voxel_notes.find(sequence, plan, tissues, spots, tolerance)
  }

  var unused = blank_curves(tissues.size, plan.readouts)
  play_groups(plan, tissues, spots, tolerance, edit unused)
}

fn notes_of_zero(tissue_count: Size, repeat_count: Size) -> List<Int?> {
  claim result.size == tissue_count * repeat_count

  var notes = List<Int?>()
  for done in 0..tissue_count {
    invariant notes.size == done * repeat_count

    notes.grow_by(repeat_count, some(0))
  }

  notes
}

// Their notes may take curves of their own.
const max_judged_tissues = 1024

// The same for a dictionary's train, where a look ahead leaves few of the tissues in doubt.
fn find_train_notes(
  train: Train,
  sequence: Sequence,
  plan: Plan,
  tissues: [Tissue],
  spots: [Spot],
  tolerance: Tolerance,
) -> List<Int?> {
  proved require spots.size > 0 and plan.loops.size == 1 and dictionary.share_a_shift(tissues)
  claim result.size == tissues.size
  claim never panics except [too_many_values, "deep recursion"]

  bounds = train.bounds(sequence, tissues, spots, tolerance)
  var notes: List<Int?> = bounds.map(it => note_for(it.low, plan.loops[0].count))
  for indexes in in_doubt(bounds).chunks(max_judged_tissues) {
    found = find_notes(sequence, plan, indexes.map(at => tissues[at]), spots, tolerance)
    for at, index in indexes { notes[index] = found[at] }
  }

  notes
}

fn grid_for_curves(sequence: Sequence, tissues: [Tissue]) -> Grid {
  if sequence.readout_count == 0 { return Grid(0.0) }
  grid_up_to(sequence.readout_count - 1, sequence, tissues)
}

fn blank_curves(tissue_count: Size, readout_count: Count) -> List<Signal> {
  claim result.size == tissue_count * readout_count
  claim never panics except [too_many_values]

  value_count = i128(tissue_count) * readout_count
  if value_count > Size.largest() { too_many_values(value_count) }
  List.filled(Size(value_count), Signal {})
}

fn too_many_values(count: i128) -> never {
  proved require count > 1 << 56

  panic("the curves would have {count} values, which no memory could hold")
}

// Adds to the tissues' curves. If it's given a tolerance, it returns a Scan's `settling`.
fn play_groups<Where: Located>(
  plan: Plan,
  tissues: [Tissue],
  spots: [Where],
  tolerance: Tolerance?,
  edit signals: [Signal],
) -> List<Int?> {
  spec noted = if tolerance is none { 0 } else { plan.loops.size }

  proved require signals.size == tissues.size * plan.readouts and spots.size > 0
  claim result.size == tissues.size * noted
  claim never panics except ["deep recursion"]

  if tissues.is_empty() { return [] }

  width = best_width(tissues.size, spots.size)
  group_count: Size = tissues.size.ceil_div(width)
  bounds = List.filled_by(group_count + 1, at => min(at * width, tissues.size) * plan.readouts)
  notes = parallel.map_parts(edit signals, bounds, (index, edit curves) => {
    group = Group(tissues.chunk_up_to(index, width), width)
    shares = share_out(spots, group, group_count, curves.size)
    watches = play_shares(plan, group, shares, tolerance, edit curves)
    List.filled_by(group.tissue_count * watches.size, at => {
      watches[at % watches.size].steady_after(at / watches.size)
    })
  })

  prove every index, more in notes {
    more.size == min(width, tissues.size - index * width) * noted
  }

  var settling = List<Int?>()
  for index, more in notes {
    invariant settling.size == min(index * width, tissues.size) * noted

    settling.extend(more)
  }

  settling
}

// Enough to keep many cores busy. It's fixed, so that sums round alike on every machine.
const wanted_jobs = 32

// Fewer aren't worth setting up a player for.
const min_rows_per_share = 16

// Each share after a group's first needs curves of its own. These take 16 MB between them.
const max_spare_signals = 1 << 20

// Divides a group's spots among several jobs, if there are too few groups to fill the cores.
fn share_out<Where: Located>(
  spots: [Where],
  group: Group,
  group_count: Size,
  signal_count: Size,
) -> List<[Where]> {
  require group_count > 0
  claim if spots.size > 0 { result.size > 0 }

  most = min(
    wanted_jobs.ceil_div(group_count),
    1 + max_spare_signals / group_count / max(signal_count, 1),
  )
  rows = spots.size.ceil_div(group.spots_per_row())
  spots.chunks(max(rows.ceil_div(most), min_rows_per_share) * group.spots_per_row()).list()
}

// Plays the two halves of the list side by side, and then adds the second's results to the first's.
fn play_shares<Where: Located>(
  plan: Plan,
  group: Group,
  shares: [[Where]],
  tolerance: Tolerance?,
  edit curves: [Signal],
) -> List<Watch> {
  require curves.size == group.tissue_count * plan.readouts, shares.size > 0
  claim result.size == if tolerance is none { 0 } else { plan.loops.size }
  claim never panics except ["deep recursion"]
  decreases shares.size

  if shares is [spots] {
    return player.play_for_simulation(plan, group, spots, tolerance, edit curves)
  }

  half = shares.size / 2
  var spare = List.filled(curves.size, Signal {})
  (first, second) = parallel.both_complete(
    () => play_shares(plan, group, shares[..half], tolerance, edit curves),
    () => play_shares(plan, group, shares[half..], tolerance, edit spare),
  )

  add_signals(edit curves, spare)
  List.filled_by(first.size, index => first[index].joined(second[index]))
}
