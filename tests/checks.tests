// Calls of the package, and checks of their answers, that several files of tests use.

import mri { Field, Goal, Limits, SearchError, Sequence, Spot, Suggestion, Tissue }
import /src/goal { measure }
import ./plain
import ./samples { generous }

pub fn expect_plain_curves(sequence: Sequence, tissues: [Tissue], spots: [Spot]) {
  scan = mri.simulate(sequence, tissues, Field(spots))
  expect scan.tissue_count == tissues.size
  for index, tissue in tissues {
    plain.expect_match(scan.curve(index), plain.curve(sequence, tissue, spots), tissue.density)
  }
}

// The contrast that a search finds at one readout of one sequence.
pub fn contrast_at(readout: Size, goal: Goal, sequence: Sequence) -> F64 {
  mri.search(_ => sequence, [], Goal { ..goal, readout: :index(readout) }, generous).contrast
}

// Checks that a search of these sequences picks what playing each of them would. It's padded with
// this many empty ones, since the larger a search is, the more of the others share a screen.
pub fn expect_plain_winner(sequences: [Sequence], padding: Int, goal: Goal, limits: Limits) {
  scans = plain_scans(sequences, goal, limits)
  winner = plain_winner(scans, goal) else {
    expect search_among(sequences, padding, goal, limits) fails SearchError.nothing_fits(_)
    return
  }

  best = search_among(sequences, padding, goal, limits)
  expect best.timings == [winner.index * 1us] and best.sequence == sequences[winner.index]
  expect best.averages == winner.runs and best.averaged_contrast() == winner.worth
  expect (best.readout, best.contrast) == measure(goal, best.sequence)
  expect best.tally.compared == scans.size
}

// The one timing is a sequence's index, in microseconds.
fn search_among(sequences: [Sequence], padding: Int, goal: Goal, limits: Limits) -> Suggestion {
  mri.search(
    timings => sequences.get(timings[0].micros()) else Sequence([]),
    [List.filled_by(sequences.size + padding, at => at * 1us)],
    goal,
    limits,
  )
}

data PlainScan { index: Int, runs: Int, length: Duration, energy: F64, worth: F64 }

// Plays each sequence that has the goal's readout, and adds one run after another for as long as
// they fit.
fn plain_scans(sequences: [Sequence], goal: Goal, limits: Limits) -> List<PlainScan> {
  earlier_readouts = if goal.readout is :index(index) { index } else { 0 }
  var scans = List<PlainScan>()
  for index, sequence in sequences {
    var runs = 0
    while runs < limits.averages
        and (runs + 1) * sequence.length <= limits.length
        and F64(runs + 1) * sequence.energy <= limits.energy {
      runs += 1
    }

    if runs == 0 or sequence.readout_count <= earlier_readouts { continue }
    (length, energy) = (runs * sequence.length, F64(runs) * sequence.energy)
    worth = measure(goal, sequence).1 * F64(runs).sqrt()
    scans.push(PlainScan { index, runs, length, energy, worth })
  }

  scans
}

fn plain_winner(scans: [PlainScan], goal: Goal) -> PlainScan? {
  most = try scans.map(scan => scan.worth).max()
  tie = 1.0e-9 * max(goal.first.density, goal.second.density)
  tied = scans.filter(scan => most - scan.worth <= tie)
  tied.min_by(scan => (scan.length, scan.energy, scan.index))
}
