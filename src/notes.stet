// Chooses how a simulation finds its steady-state notes. In any list of notes, each tissue in turn
// has one for each repeat.

import ./curves { blank_curves, too_many_values }
import ./dictionary { Script, Train, share_a_shift }
import ./field { Spot }
import ./groups
import ./needed { in_doubt, note_for }
import ./plan { Gap, Plan }
import ./sequence { Sequence }
import ./signal { Signal }
import ./steady { Tolerance }
import ./tissue { Tissue }
import ./voxel { one_point_each }
import ./voxel_notes

pub type Way =
  // There's nothing to find, since there are no repeats or the tolerance is infinite. This holds
  // the number of repeats.
  | all_zero(Size)
  // The method finds every tissue's notes.
  | direct(Plan, NoteMethod)
  // A look ahead through a dictionary's train finds most of them, and the method finds the rest.
  | look_ahead(Plan, Train, NoteMethod)

pub type NoteMethod =
  // With no gradients, a spot is one magnet, which the player watches as it plays the curves.
  | watch
  // With gradients, each voxel is judged apart from the curves (src/voxel_notes.stet).
  | judge

pub fn way_for(sequence: Sequence, script: Script?, tolerance: Tolerance) -> Way {
  claim if result is :direct(plan, _) { plan.readouts == sequence.readout_count }
  claim if result is :look_ahead(plan, _, _) { plan.loops.size == 1 and script is not none }
  claim never panics except ["deep recursion", Gap.then]

  if not sequence.has_repeat() { return :all_zero(0) }

  plan = Plan(sequence)
  if not tolerance.is_finite() { return :all_zero(plan.loops.size) }

  method: NoteMethod = if sequence.twist == 0 { :watch } else { :judge }
  if script is not none and plan.loops.size == 1 and Train.of(sequence) is some(train) {
    return :look_ahead(plan, train, method)
  }

  :direct(plan, method)
}

pub fn Way.repeat_count(self) -> Size {
  match self {
    :all_zero(count) => count
    :direct(plan, _) | :look_ahead(plan, _, _) => plan.loops.size
  }
}

pub fn all_zero(tissue_count: Size, repeat_count: Size) -> List<Int?> {
  claim result.size == tissue_count * repeat_count

  var notes = List<Int?>()
  for done in 0..tissue_count {
    invariant notes.size == done * repeat_count

    notes.grow_by(repeat_count, some(0))
  }

  notes
}

// Adds to the curves of a plan with no gradients, and takes the notes as it goes.
internal fn watch(
  plan: Plan,
  tissues: [Tissue],
  spots: [Spot],
  tolerance: Tolerance,
  edit signals: [Signal],
) -> List<Int?> {
  proved require signals.size == tissues.size * plan.readouts and spots.size > 0
  claim result.size == tissues.size * plan.loops.size
  claim never panics except ["deep recursion"]

  groups.play(plan, tissues, one_point_each(spots), tolerance, edit signals)
}

// To watch the tissues that a look ahead leaves in doubt, the player has to play their curves
// again, which are then thrown away. Taking this many at a time limits the memory that those copies
// take.
const max_doubtful_at_once = 1024

// Each tissue's note on the plan's only loop, which is the train.
internal fn by_look_ahead(
  train: Train,
  method: NoteMethod,
  sequence: Sequence,
  plan: Plan,
  tissues: [Tissue],
  spots: [Spot],
  tolerance: Tolerance,
) -> List<Int?> {
  proved require spots.size > 0 and plan.loops.size == 1 and share_a_shift(tissues)
  claim result.size == tissues.size
  claim never panics except [too_many_values, "deep recursion"]

  bounds = train.bounds(sequence, tissues, spots, tolerance)
  var notes = bounds.map(it => note_for(it.low, plan.loops[0].count))
  for indexes in in_doubt(bounds).chunks(max_doubtful_at_once) {
    doubtful = indexes.map(at => tissues[at])
    found = match method {
      :watch => {
        var unused = blank_curves(doubtful.size, plan.readouts)
        watch(plan, doubtful, spots, tolerance, edit unused)
      }
      :judge => voxel_notes.find(sequence, plan, doubtful, spots, tolerance)
    }

    for at, index in indexes { notes[index] = found[at] }
  }

  notes
}
