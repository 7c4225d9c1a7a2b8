// Plays a plan to any number of tissues. It puts them in groups that fit a row (src/layout.stet),
// and shares the groups and their points out among the cores.

import parallel
import ./jobs { wanted_jobs }
import ./layout { Group, best_width }
import ./plan { Plan }
import ./player
import ./signal { Signal, add_signals }
import ./steady { Tolerance, Watch }
import ./tissue { Tissue }
import ./voxel { Points }

// Adds to the tissues' curves. If it's given a tolerance, it takes notes as it goes, and returns
// each tissue's note on each loop, one tissue after another.
internal fn play(
  plan: Plan,
  tissues: [Tissue],
  points: Points,
  tolerance: Tolerance?,
  edit signals: [Signal],
) -> List<Int?> {
  spec noted = if tolerance is none { 0 } else { plan.loops.size }

  proved require signals.size == tissues.size * plan.readouts and points.size > 0
  claim result.size == tissues.size * noted
  claim never panics except ["deep recursion"]

  if tissues.is_empty() { return [] }

  width = best_width(tissues.size, points.size)
  group_count: Size = tissues.size.ceil_div(width)
  bounds = List.filled_by(group_count + 1, at => min(at * width, tissues.size) * plan.readouts)
  notes = parallel.map_parts(edit signals, bounds, (index, edit curves) => {
    group = Group(tissues.chunk_up_to(index, width), width)
    shares = share_out(points, group, group_count, curves.size)
    watches = play_shares(plan, group, shares, tolerance, edit curves)
    List.filled_by(group.tissue_count * watches.size, at => {
      watches[at % watches.size].steady_after(at / watches.size)
    })
  })

  prove every index, more in notes {
    more.size == min(width, tissues.size - index * width) * noted
  }

  var all = List<Int?>()
  for index, more in notes {
    invariant all.size == min(index * width, tissues.size) * noted

    all.extend(more)
  }

  all
}

// Fewer aren't worth setting up a player for.
const min_rows_per_share = 16

// Each share after a group's first needs curves of its own. These take 16 MB between them.
const max_spare_signals = 1 << 20

// Divides a group's points among several jobs, if there are too few groups to fill the cores.
fn share_out(points: Points, group: Group, group_count: Size, signal_count: Size) -> List<Points> {
  require group_count > 0
  claim if points.size > 0 { result.size > 0 }

  most = min(
    wanted_jobs.ceil_div(group_count),
    1 + max_spare_signals / group_count / max(signal_count, 1),
  )
  rows = points.chunk_count(group.points_per_row())
  points.chunks(max(rows.ceil_div(most), min_rows_per_share) * group.points_per_row())
}

// Plays the two halves of the list side by side, and then adds the second's results to the first's.
fn play_shares(
  plan: Plan,
  group: Group,
  shares: [Points],
  tolerance: Tolerance?,
  edit curves: [Signal],
) -> List<Watch> {
  require curves.size == group.tissue_count * plan.readouts, shares.size > 0
  claim result.size == if tolerance is none { 0 } else { plan.loops.size }
  claim never panics except ["deep recursion"]
  decreases shares.size

  if shares is [points] {
    return player.play_for_simulation(plan, group, points, tolerance, edit curves)
  }

  half = shares.size / 2
  var spare = List.filled(curves.size, Signal {})
  (first, second) = parallel.both_complete(
    () => play_shares(plan, group, shares[..half], tolerance, edit curves),
    () => play_shares(plan, group, shares[half..], tolerance, edit spare),
  )

  add_signals(edit curves, spare)
  List.filled_by(first.size, index => first[index].joined(second[index]))
}
