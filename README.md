# mri

An MRI scanner tips tiny magnets in tissue with radio pulses, and listens as they turn and relax. This Stet package is for people who design those pulse sequences. It does two jobs:

- `mri.simulate` plays a sequence to many tissues. It gives each tissue's signal at every readout, and a *note* of how many repetitions it takes to reach a steady state.
- `mri.search` tries the timings that you allow, and suggests those that best tell two tissues apart within your limits on scan length and pulse energy.

It doesn't model shaped or selective pulses, gradients along more than one axis, images, diffusion or noise.

## A first program

Make a project, and add the package to it:

```sh
stet new . tool empty
stet add PATH/TO/THIS/FOLDER lab/mri
```

Put this in src/main.stet, and run it with `stet run src/main.stet`. It simulates a spin echo, and then searches for its best echo time and period. For large jobs, use `stet build`, which optimizes.

```stet
import lab/mri { Event, Field, Goal, Limits, Sequence, Tissue }

fn spin_echo(timings: [Duration]) -> Sequence {
  (echo, period) = (timings[0], timings[1])
  events = [
    Event.pulse(at: 0s, duration: 2ms, flip_degrees: 90.0),
    Event.pulse(at: echo / 2, duration: 2ms, flip_degrees: 180.0, phase_degrees: 90.0),
    Event.readout(at: echo, duration: 2ms),
    Event.spoiler(at: echo + 2ms, duration: 2ms),
  ]
  Sequence([Event.repeat(at: 0s, count: 64, period: period, events: events)])
}

fn main() {
  white = Tissue(t1: 600ms, t2: 80ms, density: 0.7)
  gray = Tissue(t1: 950ms, t2: 100ms, density: 0.8)
  field = Field.spread(width_hz: 40.0, count: 16, pulse_scale: 0.95)

  scan = mri.simulate(spin_echo([20ms, 500ms]), [white, gray], field)
  Console.print("white ends at {scan.curve(0)[63].magnitude().to_fixed(3)}")
  if scan.steady_after(0) is some(count) { Console.print("steady after {count} repetitions") }

  allowed = [mri.steps(2ms, 150ms, 2ms), mri.steps(100ms, 6s, 50ms)]
  goal = Goal { first: white, second: gray, field }
  best = mri.search(spin_echo, allowed, goal, Limits { length: 4m, energy: 6000.0 })
  Console.print("best timings {best.timings}, contrast {best.contrast.to_fixed(3)}")
}
```

It prints:

```text
white ends at 0.289
steady after 3 repetitions
best timings [44ms, 3.75s], contrast 0.100
```

For a longer demo, run `stet build demo/main.stet -o tmp/demo && tmp/demo` in this folder.

## What's proved, and what's only tested

In short, it's proved that each tissue gets one value for each readout, that overlapping events are rejected, and that a suggestion is within your limits. The signals and the notes are only tested, against a plain simulation that plays one magnet at a time and shares no arithmetic with the package.

### Sequences

These are proved:
- Each event has the times, the action and any turns that you gave it. Making an event or a sequence never panics.
- A list of events is accepted exactly when each is over before the next starts, and their twist is at most 1,000,000. In an accepted sequence, with all its repeats written out, no two events ever play at once, and none plays past its `length`.
- A sequence's `twist` is the exact total of its turns, counting every repetition. A readout with an odd number of turns is rejected.
- A sequence's `energy` is the floating-point total of its pulses', counting every repetition. It's never NaN, and never less than any one of its events' or repetitions'.

It's only tested that the formula for one pulse's energy agrees with physics, and which error a rejected event or sequence gets.

### Simulations

These are proved:
- Each tissue's curve has exactly as many values as the sequence has readouts, counting every repetition.
- Each set of magnets that's played together adds exactly one sample for each readout to its tissues' curves, in order.
- The faster method for 128 or more tissues is only used if they all have the same chemical shift, which it relies on.
- `simulate` always ends. It can only panic if you pass a `steady_tolerance` that isn't above 0, if it needs more memory than there is, if the curves would have over 2^56 values in all, or if repeats nest too deeply for the stack. One sum of two lengths of time is left out of that proof, and is checked at run time.

Nothing is proved about the values themselves. These are only tested:
- Values are within 1e-9 of the plain simulation's, as a share of the tissue's density. That includes each spot being played once, and each sample being taken at the right time and reaching the right tissue's curve. It's tried on random nested sequences, on many tissues at once, and on a million repetitions at 10 kHz off resonance. Rounding can add up to more in runs far beyond that. Values also match textbook formulas.
- With gradients, a value is the mean over the whole voxel. That's tried against a plain simulation with more magnets than turns, and on cases with up to the most twist.
- When the package writes out a short repeat to play it faster, that leaves the same events at the same times.
- Notes agree with Ernst's formula and with the plain simulation, with gradients too. A repeat that no pulse reaches has a note of 0.

### Searches

You give a search a *builder*, which is a function that makes a sequence from some timings. These are proved for any builder, including yours, unless the search panics or never ends:
- A suggestion's timings are among those allowed, and its sequence is the one that they build. That sequence's `length` and `energy`, times its averages, are within the limits. Its contrast comes from playing that sequence, and not from an estimate.
- It has no more averages than you accept, and no larger number that you accept would fit. Its averaged contrast is its contrast times their square root.
- Contrast is measured at the goal's readout. With `:strongest`, no other readout of that sequence has more, by however little, and no earlier one has as much.
- The tally counts every combination exactly once, under the first of these that applies to one run: `invalid`, `too_long`, `too_much_energy`, `no_readout` and `compared`.
- Apart from `nothing_fits`, a search fails only if its limits or choices are bad, or its builder makes a bad angle. Bad limits, such as averages outside 1 to 64, are always refused.

A search rules timings out by estimating their contrast, with a margin for rounding. So these are proved only on two conditions, which are that no estimate is off by more than that margin, and that no contrast is NaN:
- No allowed timings within the limits give more averaged contrast when played, by over 1e-9 of the larger density.
- Of the timings that come that close to the best, none makes a shorter scan than the suggestion, or one as short with less energy, or is listed before it with the same length and energy. Those count every run.
- A search never fails with `nothing_fits` if some allowed timings are within the limits and have the goal's readout.

These are only tested:
- Those two conditions hold, with gradients and without.
- The signals that a contrast comes from are right. The proofs take them as the search plays them.
- A readout has the same contrast, to the last bit, whatever follows it and however the goal names it.
- `best.readout` is the number of the readout that was measured.
- A search fails whenever its builder makes a bad angle.

A search isn't proved to end or never to panic, and nothing is proved about how long a search or a simulation takes.

`stet add` reports 141 guards, 5 calls of `panic` and 3 loops that may not end, since it doesn't use the proofs. They rule out those that a simulation reaches, with the exceptions given above. The rest are in the search, and are checked at run time.

## What you describe

A sequence is a list of events. A field is a list of spots, and each spot is a small volume of the sample, called a voxel, that's evenly filled with magnets of each tissue.

| Name | What it means |
|-|-|
| `Event.pulse` | It tips every magnet at its middle. At phase 0, 90° takes z to y. |
| `Event.readout` | It takes one value from each tissue at its middle. It may have an even number of `turns`, half before that and half after. |
| `Event.wait` | It reserves time. Magnets relax and turn through every event and every gap. |
| `Event.gradient` | It turns the magnet that's a fraction u of the way across a voxel by u × `turns` circles about z. That's a whole number, of either sign. |
| `Event.spoiler` | It wipes out x and y, and leaves each magnet's z. |
| `Event.repeat` | It plays its events once in each period, timed from that period's start. Repeats can nest. |
| `Sequence(events)` | Its events are in time order, and may touch but not overlap. It has a `length`, a `readout_count`, an `energy` and a `twist`. |
| `Tissue(t1, t2, density, shift_hz)` | These are its two relaxation times, its signal strength and its chemical shift. |
| `Field(spots)` | Each `Spot` has a frequency offset, a pulse scale and a weight. `Field.ideal()` and `Field.spread` make common fields. |

Times are whole microseconds. Energy is in µT²·ms, as for rectangular pulses on protons: 90° in 1 ms takes 34.5. Twist is the total of the gradients' and readouts' turns, without their signs, counting every repetition. Bad input fails with a `SequenceError`, `TissueError`, `FieldError` or `SearchError`.

## What you get

- **`scan.curve(tissue)`** has a `Signal` for each readout, with `x`, `y`, `magnitude()` and `phase_degrees()`. Tissues are numbered from 0, as you listed them.
- **`scan.steady_after(tissue, repeat)`** is the note. It's the number of repetitions after which the tissue is within `steady_tolerance` (0.001 by default) of where endless repetition would leave it, at every spot. A spot's distance is the root mean square of its magnets' distances, across the voxel. The note is none if the repeat ends first, and always 0 with an infinite tolerance. Repeats are numbered from 0 in the order they start, outer before inner, and asking for one that's not below `scan.repeat_count` panics.
- **`mri.search`** tries every combination of the allowed timings. It passes over those that make no valid sequence or break a limit, counts them in `best.tally`, and fails with `nothing_fits` if that leaves none. Contrast is the difference between the two magnitudes at the goal's `readout`, which is `:last` by default, or `:strongest` or `:index(n)`.
- **Nearly equal contrasts tie.** Timings are tied if they're short of the best averaged contrast within your limits by at most 1e-9 times the larger of the two densities. Of those, the search suggests the shortest scan, then the one with less energy, and then the first listed. A scan is one run, unless you accept averages.

## Averages

A sequence that's shorter than your slot can be run several times, and the runs averaged. Set `averages` in your `Limits` to the most that you'll accept, from 1 to 64. It's 1 unless you give it, and any other number fails with `bad_limits`.

```stet
import lab/mri { Event, Goal, Limits, Sequence, Tissue }

fn spin_echo(timings: [Duration]) -> Sequence {
  (half, period) = (timings[0], timings[1])
  events = [
    Event.pulse(at: 0s, duration: 2ms, flip_degrees: 90.0),
    Event.pulse(at: half, duration: 2ms, flip_degrees: 180.0, phase_degrees: 90.0),
    Event.readout(at: 2 * half, duration: 2ms),
    Event.spoiler(at: 2 * half + 2ms, duration: 2ms),
  ]
  Sequence([Event.repeat(at: 0s, count: 64, period: period, events: events)])
}

fn main() {
  white = Tissue(t1: 600ms, t2: 80ms, density: 0.7)
  gray = Tissue(t1: 950ms, t2: 100ms, density: 0.8)
  allowed = [mri.steps(5ms, 75ms, 1ms), mri.steps(100ms, 6s, 50ms)]
  for averages in [1, 64] {
    limits = Limits { length: 4m, energy: 100_000.0, averages }
    best = mri.search(spin_echo, allowed, Goal { first: white, second: gray }, limits)
    Console.print(
      "{best.averages} x {best.sequence.length} at {best.timings}: "
        + "contrast {best.contrast.to_fixed(3)}, averaged {best.averaged_contrast().to_fixed(3)}"
    )
  }
}
```

It prints:

```text
1 x 240s at [21ms, 3.75s]: contrast 0.102, averaged 0.102
15 x 16s at [5ms, 250ms]: contrast 0.042, averaged 0.163
```

- Each combination gets as many whole runs as fit your limits, and its scan is all of them, back to back. **The energy limit covers the whole scan too,** so it can leave a combination fewer runs than your slot has room for.
- The search ranks by averaged contrast, which is one run's contrast times the square root of the number of runs. `best.averages` and `best.averaged_contrast()` give those. Its `sequence`, `contrast` and `readout` are one run's, and the tally judges each combination by one run.
- Each run is taken to start from rest and give the same values, so put any recovery time in the sequence.

**If the recovery time is one of your timings, a search with averages will cut it, and promise more than a scanner gives.** Nothing warns you. With a repeat of 1 in place of 64, the search above suggests 18 ms and 100 ms, for an averaged contrast of 0.894. Played back to back, those 64 runs are worth 0.057. To check a suggestion, simulate its runs as one repeat, and average each tissue's signals at the goal's readout:

```stet
import lab/mri { Event, Goal, Limits, Sequence, Signal, Suggestion, Tissue }

fn back_to_back(best: Suggestion, goal: Goal) -> F64 {
  run = best.sequence
  runs = Sequence([Event.repeat(at: 0s, count: best.averages, period: run.length, events: run.events)])
  scan = mri.simulate(runs, [goal.first, goal.second], goal.field)
  var sums = [Signal {}; 2]
  for tissue, edit sum in sums {
    for done in 0..best.averages {
      signal = scan.curve(tissue)[done * run.readout_count + best.readout]
      sum = Signal { x: sum.x + signal.x, y: sum.y + signal.y }
    }
  }

  (sums[0].magnitude() - sums[1].magnitude()).abs() / F64(best.averages).sqrt()
}

fn spin_echo(timings: [Duration]) -> Sequence {
  (half, period) = (timings[0], timings[1])
  events = [
    Event.pulse(at: 0s, duration: 2ms, flip_degrees: 90.0),
    Event.pulse(at: half, duration: 2ms, flip_degrees: 180.0, phase_degrees: 90.0),
    Event.readout(at: 2 * half, duration: 2ms),
    Event.spoiler(at: 2 * half + 2ms, duration: 2ms),
  ]
  Sequence([Event.repeat(at: 0s, count: 1, period: period, events: events)])
}

fn main() {
  goal = Goal { first: Tissue(600ms, 80ms, 0.7), second: Tissue(950ms, 100ms, 0.8) }
  allowed = [mri.steps(5ms, 75ms, 1ms), mri.steps(100ms, 6s, 50ms)]
  best = mri.search(spin_echo, allowed, goal, Limits { length: 4m, energy: 100_000.0, averages: 64 })
  Console.print("{best.averages} runs at {best.timings} promise {best.averaged_contrast().to_fixed(3)}")
  Console.print("back to back, they're worth {back_to_back(best, goal).to_fixed(3)}")
}
```

It prints:

```text
64 runs at [18ms, 100ms] promise 0.894
back to back, they're worth 0.057
```

If the two are far apart, allow only longer recovery times, or put more repetitions in a run.

## Gradients

Here's a spin echo with a crusher on each side of its refocusing pulse. The echo only forms if they match.

```stet
import lab/mri { Event, Sequence, Tissue }

fn main() {
  white = Tissue(t1: 600ms, t2: 80ms, density: 0.7)
  for second in [4, 3] {
    crushed = Sequence([
      Event.pulse(at: 0s, duration: 2ms, flip_degrees: 90.0),
      Event.gradient(at: 8ms, duration: 2ms, turns: 4),
      Event.pulse(at: 10ms, duration: 2ms, flip_degrees: 180.0, phase_degrees: 90.0),
      Event.gradient(at: 12ms, duration: 2ms, turns: second),
      Event.readout(at: 20ms, duration: 2ms),
    ])

    echo = mri.simulate(crushed, [white]).curve(0)[0]
    Console.print("twist {crushed.twist}, echo {echo.magnitude().to_fixed(3)}")
  }
}
```

It prints:

```text
twist 8, echo 0.545
twist 7, echo 0.000
```

A value is the mean over the whole voxel. The package plays enough evenly spaced magnets that every dephased signal cancels, so you don't have to choose a number.

## Limits

- **Twist can be at most 1,000,000.** More fails with `too_much_twist`. A readout with an odd number of turns fails with `odd_readout`.
- **Keep `steady_tolerance` well above rounding,** which blurs a steady state by up to about 1e-14 for each period in the longer of T1 and T2.
- **A note is only sure if each repeat that has a pulse would play at most 170,000 turns in the longer of T1 and T2.** For fluid with a T1 of 4 s, that's 425 turns every 10 ms. Values have no such limit.
- **Past either of those last two limits, a note may be early, late or none, with no warning.** Neither applies if no pulse plays before or during any of a repeat's runs, since its note is then always 0.
- **A tissue's T2 may be more than twice its T1,** though no real tissue's is. Its magnets can then grow to √(T2 / (2·T1)) times their size at rest, so its signal can exceed its density. The rounding in its values and its steady state grows by as much.

## What a job costs

The package uses all of your cores. These times are from bench/jobs.stet, on four shared cores with AVX-512. With only AVX2, allow up to twice as long. A *dictionary* is a simulation of many tissues through a sequence whose pulses mostly differ, as in MR fingerprinting.

| Job | Time | Memory |
|-|-:|-:|
| A dictionary of 20,000 tissues at 200 spots, through 1,000 different pulses | 330 ms | 317 MiB |
| 2 tissues at 500,000 spots, through 128 trains of 32 echoes | 55 ms | 16 MiB |
| A search of a million timings of such trains, in an ideal field | 32 ms | 3 MiB |
| The same search at 45 spots | 51 ms | 3 MiB |
| A search of a million periods that all tie | 1.1 s | 4 MiB |
| A dictionary of 5,000 tissues, through 1,000 different pulses with a gradient after each | 700 ms | 107 MiB |
| 2 tissues through a million repetitions with a gradient in each | 200 ms | 33 MiB |
| A crushed spin echo with a twist of a million, at 16 spots | 80 ms | 2 MiB |

**A simulation** takes from 0.2 to 1.2 ns for each magnet at each pulse and readout. With no gradients, there's one magnet for each tissue at each spot. Repetitions that come after the magnets have settled take almost no time. A dictionary is faster if it has 128 or more tissues, all with the same shift. It's faster again if every pulse is at phase 0 or 180 and the spots come in pairs with opposite offsets, as those of `Field.spread` do.

**Gradients** multiply that time by the number of magnets in a voxel, which is at most the next power of two above the twist. It's fewer if turns cancel with no pulse or readout between them, or share a factor. Only the turns within 36 times the longer of T1 and T2 count, and the slowest tissue sets the number for all. With one turn every 10 ms, white matter takes 512 magnets and fluid 16,384, however long the scan is.

**Notes** add little time if there are no gradients, and none with an infinite tolerance. With gradients, a long scan's notes usually take less time than its curves. A dictionary whose train of 1,000 pulses is a repeat of 2 takes about twice as long as it does with its events listed. If the train is a repeat of 1, or is shorter than its tissues' T1, that can rise to about 8 times.

**A search** estimates each contrast, and plays only the timings that might win, as far as the goal's readout. It's quickest if one timing sets only the period of the outermost repeat around that readout. It plays every timing if the search is small, the goal is `:strongest`, or the sequence has no repeats. A search of a long scan then takes at most about 1.6 times as long as simulating every choice, and far less if the readout is early. For example, 21 periods of a 32,768-line gradient echo, with fluid at 16 spots, take about 20 s.

**Memory** is mostly the result, which takes 16 bytes for each tissue at each readout. It doesn't grow with the number of magnets in a voxel, or with the number of ties in a search. Each core also needs about 1.3 KB for each distinct gap between events, 0.5 KB for each distinct flip and 4 KB for each repeat. In a search, each core needs four times as much for gaps and flips, or 16 times if there are under 128 events. It also needs up to 32 bytes for each readout as far as the goal's. With `:strongest`, that's about 64 bytes for every readout, and up to 8 MB more.

### Shapes that are slow

These three are slow because of their notes. If you don't need the notes, pass `steady_tolerance: F64.infinity()`.
- If a dictionary has gradients, and its long trains are in several repeats or have repeats inside them, its notes take about 40 times as long as its curves.
- An inner repeat that does settle can be slow if there are gradients, and a loose tolerance or tiny flips. With a tolerance of 0.9, 300 lines of three echoes take 25 times as long on fluid as they do written out.
- With no gradients at all, a few echoes take two or three times as long in an inner repeat as written out.

These are slow whatever the tolerance:
- The worst case for gradients packs many turns and events into the time that a tissue remembers. On fluid, 500,000 readouts 200 µs apart, with a turn between each, take 80 s.
- A search takes up to a third longer if it plays every timing of a repeat that's too short to settle.
- A search can take twice as long if many finely spaced timings lie on both sides of the edge of a tie.

## A map of the source

mri.stet is all that a caller sees, and proved.stet states what the claims mean for a caller. NOTES.md has the rules that a change has to keep. Each module in src/ begins by saying what it's for.

| To change | Start with | Then see |
|-|-|-|
| What a caller describes, and gets | src/sequence.stet | tissue, field, signal and numbers |
| How a simulation goes | src/scan.stet | curves, notes, groups and jobs |
| How a sequence is played | src/player.stet | write_out, plan, block, skipping and pen |
| The vector arithmetic | src/kernel.stet | rows, layout, factors, effect, response, turns and decay |
| How a dictionary is played | src/dictionary.stet | shears, mirror and dictionary_notes |
| Which magnets stand for a voxel | src/voxel.stet | winding |
| Notes with no gradients | src/steady.stet | needed |
| Notes with gradients | src/voxel_notes.stet | judge, lookahead, survey, visits and trial |
| How a search chooses | src/search.stet | goal, timings, averages and finalist |
| How a search estimates | src/screen.stet | family, estimate and sweep |

src/proofs/ has the lemmas, and proofs/ has the proofs that the prover saved. The search's claims compare it with src/plain_search.stet, and the tests compare the package with the models in tests/plain.tests and tests/checks.tests. Keep those apart from the code that they check, however alike they look.

Tests of the whole package are in tests/, and those of one module are beside it. The scripts in test/ run this page's examples and the jobs in bench/. Before you commit, run `stet prove --thorough` and `stet test --thorough --scripts`. After a change that could affect speed, run slow/pairs.sh too.
