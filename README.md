# mri

A Stet package that simulates many tissues through an MRI pulse sequence. It returns their signal curves, notes when repetitions reach a steady state, and searches the timings that you allow for the strongest contrast between two tissues.

Add it to a program with `stet add PATH/TO/THIS/FOLDER lab/mri`.

```stet
import lab/mri { Event, Field, Goal, Limits, Sequence, Tissue }

fn spin_echo(timings: [Duration]) -> Sequence {
  (echo, period) = (timings[0], timings[1])
  events = [
    Event.pulse(at: 0s, duration: 2ms, flip_degrees: 90.0),
    Event.pulse(at: echo / 2, duration: 2ms, flip_degrees: 180.0, phase_degrees: 90.0),
    Event.readout(at: echo, duration: 2ms),
    Event.spoiler(at: echo + 2ms, duration: 2ms),
  ]
  Sequence([Event.repeat(at: 0s, count: 64, period: period, events: events)])
}

fn main() {
  white = Tissue(t1: 600ms, t2: 80ms, density: 0.7)
  gray = Tissue(t1: 950ms, t2: 100ms, density: 0.8)
  field = Field.spread(width_hz: 40.0, count: 16, pulse_scale: 0.95)

  scan = mri.simulate(spin_echo([20ms, 500ms]), [white, gray], field)
  Console.print("white ends at {scan.curve(0)[63].magnitude().to_fixed(3)}")
  if scan.steady_after(0) is some(count) { Console.print("steady after {count} repetitions") }

  allowed = [mri.steps(2ms, 150ms, 2ms), mri.steps(100ms, 6s, 50ms)]
  goal = Goal { first: white, second: gray, field }
  best = mri.search(spin_echo, allowed, goal, Limits { length: 4m, energy: 6000.0 })
  Console.print("best timings {best.timings}, contrast {best.contrast.to_fixed(3)}")
}
```

It prints:

```text
white ends at 0.289
steady after 3 repetitions
best timings [44ms, 3.75s], contrast 0.100
```

For a longer demo, run `stet build demo/main.stet -o tmp/demo && tmp/demo`.

## What you describe

| | |
|-|-|
| `Event.pulse` | Tips every magnet at its middle. At phase 0, 90° takes z to y. |
| `Event.readout` | Takes one value from each tissue at its middle. It may have an even number of `turns`, half before that and half after. |
| `Event.wait` | Reserves time. Magnets relax and turn through every event and every gap. |
| `Event.gradient` | Turns the magnet that's a fraction u of the way across a voxel by u × `turns` circles about z. That's a whole number, of either sign. |
| `Event.spoiler` | Wipes out x and y, and leaves each magnet's z. |
| `Event.repeat` | Plays its events once in each period, timed from that period's start. Repeats can nest. |
| `Sequence(events)` | Events in time order, which may touch but not overlap. It has a `length`, a `readout_count`, an `energy` and a `twist`. |
| `Tissue(t1, t2, density, shift_hz)` | Relaxation times, signal strength and chemical shift. |
| `Field(spots)` | Each `Spot` has a frequency offset, a pulse scale and a weight, and is a voxel that's evenly filled with magnets of each tissue. `Field.ideal()` and `Field.spread` make common ones. |

Times are whole microseconds. Energy is in µT²·ms, as for rectangular pulses on protons: 90° in 1 ms takes 34.5. Twist is the total of the gradients' and readouts' turns, without their signs, counting every repetition. Over 1,000,000 fails with `too_much_twist`, and an odd readout with `odd_readout`. Bad input fails with a `SequenceError`, `TissueError`, `FieldError` or `SearchError`.

## What you get

- **`scan.curve(tissue)`** has a `Signal` for each readout, with `x`, `y`, `magnitude()` and `phase_degrees()`. Tissues are numbered as you listed them.
- **`scan.steady_after(tissue, repeat)`** is the number of repetitions after which the tissue is within `steady_tolerance` (0.001 by default) of where endless repetition would leave it, at every spot. A spot's distance is the root mean square of its magnets' distances, across the voxel. It's none if the repeat ends first, and always 0 with an infinite tolerance. Repeats are numbered from 0 in the order they start, outer before inner, and asking for one that's not below `scan.repeat_count` panics. Rounding blurs the steady state by up to about 1e-14 for each period in the longer of T1 and T2, so keep the tolerance well above that. Gradients add one more limit, which is given below. Neither applies if no pulse plays before or during any of a repeat's runs, since its note is then always 0.
- **`mri.search`** tries every combination of the allowed timings. It passes over those that make no valid sequence or break a limit, counts them in `best.tally`, and fails with `nothing_fits` if that leaves none. Contrast is the difference between the two magnitudes at the goal's `readout`, which is `:last` by default, or `:strongest` or `:index(n)`.
- **Nearly equal contrasts tie.** Timings are tied if they're short of the best averaged contrast within your limits by at most 1e-9 times the larger of the two densities. Of those, the search suggests the shortest scan, then the one with less energy, and then the first listed. A scan is one run, unless you accept averages (below).

It doesn't model shaped or selective pulses, gradients along more than one axis, images, diffusion or noise.

## Averages

A sequence that's shorter than your slot can be run several times, and the runs averaged. Set `averages` in your `Limits` to the most that you'll accept, from 1 to 64. It's 1 unless you give it, and any other number fails with `bad_limits`.

```stet
import lab/mri { Event, Goal, Limits, Sequence, Tissue }

fn spin_echo(timings: [Duration]) -> Sequence {
  (half, period) = (timings[0], timings[1])
  events = [
    Event.pulse(at: 0s, duration: 2ms, flip_degrees: 90.0),
    Event.pulse(at: half, duration: 2ms, flip_degrees: 180.0, phase_degrees: 90.0),
    Event.readout(at: 2 * half, duration: 2ms),
    Event.spoiler(at: 2 * half + 2ms, duration: 2ms),
  ]
  Sequence([Event.repeat(at: 0s, count: 64, period: period, events: events)])
}

fn main() {
  white = Tissue(t1: 600ms, t2: 80ms, density: 0.7)
  gray = Tissue(t1: 950ms, t2: 100ms, density: 0.8)
  allowed = [mri.steps(5ms, 75ms, 1ms), mri.steps(100ms, 6s, 50ms)]
  for averages in [1, 64] {
    limits = Limits { length: 4m, energy: 100_000.0, averages }
    best = mri.search(spin_echo, allowed, Goal { first: white, second: gray }, limits)
    Console.print(
      "{best.averages} x {best.sequence.length} at {best.timings}: "
        + "contrast {best.contrast.to_fixed(3)}, averaged {best.averaged_contrast().to_fixed(3)}"
    )
  }
}
```

It prints:

```text
1 x 240s at [21ms, 3.75s]: contrast 0.102, averaged 0.102
15 x 16s at [5ms, 250ms]: contrast 0.042, averaged 0.163
```

- Each combination gets as many whole runs as fit your limits, and its scan is all of them, back to back. **The energy limit covers the whole scan too,** so it can leave a combination fewer runs than your slot has room for.
- The search ranks by averaged contrast, which is one run's contrast times the square root of the number of runs. `best.averages` and `best.averaged_contrast()` give those. Its `sequence`, `contrast` and `readout` are one run's, and the tally judges each combination by one run.
- Each run is taken to start from rest and give the same values, so put any recovery time in the sequence.

**If the recovery time is one of your timings, a search with averages will cut it, and promise more than a scanner gives.** Nothing warns you. With a repeat of 1 in place of 64, the search above suggests 18 ms and 100 ms, for an averaged contrast of 0.894. Played back to back, those 64 runs are worth 0.057. To check a suggestion, simulate its runs as one repeat, and average each tissue's signals at the goal's readout:

```stet
import lab/mri { Event, Goal, Limits, Sequence, Signal, Suggestion, Tissue }

fn back_to_back(best: Suggestion, goal: Goal) -> F64 {
  run = best.sequence
  runs = Sequence([Event.repeat(at: 0s, count: best.averages, period: run.length, events: run.events)])
  scan = mri.simulate(runs, [goal.first, goal.second], goal.field)
  var sums = [Signal {}; 2]
  for tissue, edit sum in sums {
    for done in 0..best.averages {
      signal = scan.curve(tissue)[done * run.readout_count + best.readout]
      sum = Signal { x: sum.x + signal.x, y: sum.y + signal.y }
    }
  }

  (sums[0].magnitude() - sums[1].magnitude()).abs() / F64(best.averages).sqrt()
}

fn spin_echo(timings: [Duration]) -> Sequence {
  (half, period) = (timings[0], timings[1])
  events = [
    Event.pulse(at: 0s, duration: 2ms, flip_degrees: 90.0),
    Event.pulse(at: half, duration: 2ms, flip_degrees: 180.0, phase_degrees: 90.0),
    Event.readout(at: 2 * half, duration: 2ms),
    Event.spoiler(at: 2 * half + 2ms, duration: 2ms),
  ]
  Sequence([Event.repeat(at: 0s, count: 1, period: period, events: events)])
}

fn main() {
  goal = Goal { first: Tissue(600ms, 80ms, 0.7), second: Tissue(950ms, 100ms, 0.8) }
  allowed = [mri.steps(5ms, 75ms, 1ms), mri.steps(100ms, 6s, 50ms)]
  best = mri.search(spin_echo, allowed, goal, Limits { length: 4m, energy: 100_000.0, averages: 64 })
  Console.print("{best.averages} runs at {best.timings} promise {best.averaged_contrast().to_fixed(3)}")
  Console.print("back to back, they're worth {back_to_back(best, goal).to_fixed(3)}")
}
```

It prints:

```text
64 runs at [18ms, 100ms] promise 0.894
back to back, they're worth 0.057
```

If the two are far apart, allow only longer recovery times, or put more repetitions in a run.

## Gradients

Here's a spin echo with a crusher on each side of its refocusing pulse. The echo only forms if they match.

```stet
import lab/mri { Event, Sequence, Tissue }

fn main() {
  white = Tissue(t1: 600ms, t2: 80ms, density: 0.7)
  for second in [4, 3] {
    crushed = Sequence([
      Event.pulse(at: 0s, duration: 2ms, flip_degrees: 90.0),
      Event.gradient(at: 8ms, duration: 2ms, turns: 4),
      Event.pulse(at: 10ms, duration: 2ms, flip_degrees: 180.0, phase_degrees: 90.0),
      Event.gradient(at: 12ms, duration: 2ms, turns: second),
      Event.readout(at: 20ms, duration: 2ms),
    ])

    echo = mri.simulate(crushed, [white]).curve(0)[0]
    Console.print("twist {crushed.twist}, echo {echo.magnitude().to_fixed(3)}")
  }
}
```

It prints:

```text
twist 8, echo 0.545
twist 7, echo 0.000
```

A value is the mean over the whole voxel. The package plays enough evenly spaced magnets that every dephased signal cancels (src/voxel.stet).

**Time** is that of a field with as many spots as there are magnets. A voxel takes at most the next power of two above the twist, so at worst the time grows as the twist times the number of events. It takes fewer if turns cancel with no pulse or readout between them, or share a factor, or have relaxed away: only those within 36 times the longer of T1 and T2 count. So once a scan is that long, more twist adds no magnets. The slowest tissue sets the number for all. With one turn every 10 ms, white matter takes 512 and fluid 16,384. The worst shape packs many turns and events into a tissue's memory: 500,000 readouts 200 µs apart, with a turn between each, take 80 s on fluid.

Turns cancel across the ends of repetitions too, so a repeat takes no more magnets than its listed events would. Notes take a finer grid of their own (see Speed).

**Memory** doesn't grow with twist, since magnets are played in batches. A batch takes 2 MiB, or 32 bytes for each spot if that's more. The notes take up to 16 bytes for each run of an inner repeat that they look at, in up to 32 copies.

**How finely a steady state is judged.** Endless repetition winds the magnets further than your sequence does, and a voxel's distance is judged on up to 2^24 of them. That's exact, apart from the rounding above, if each repeat that has a pulse would play at most 170,000 turns in the longer of T1 and T2. For fluid, that's 425 turns every 10 ms. Beyond it, magnets that fill less than about 1e-7 of the voxel may be missed or given too much weight, and evenly spaced ones may share the same angle in gradients with very many turns. The note may then be early, late or none, with no warning. Values have no such limit.

## Speed

Each vector lane carries one magnet's x, y and z through the events in order, 32 magnets at a time, in 64-bit floats. A simulation shares its tissues and spots among the cores, and a search its timings. These times are from bench/jobs.stet, on four shared cores, and include reading the results.

| Job | AVX-512 | AVX2 | Memory |
|-|-:|-:|-:|
| A dictionary of 20,000 tissues at 200 spots, through 1,000 different pulses | 330 ms | 480 ms | 317 MiB |
| 2 tissues at 500,000 spots, through 128 trains of 32 echoes | 55 ms | 90 ms | 16 MiB |
| A search of a million timings of such trains, in an ideal field | 32 ms | 37 ms | 3 MiB |
| The same search at 45 spots | 51 ms | 80 ms | 3 MiB |
| A dictionary of 5,000 tissues, through 1,000 different pulses with a gradient after each | 700 ms | 1.3 s | 107 MiB |
| 2 tissues through a million repetitions with a gradient in each | 280 ms | 330 ms | 33 MiB |
| A crushed spin echo with a twist of a million, at 16 spots | 150 ms | 170 ms | 4 MiB |

Work that would only repeat itself is done once:
- When a repeat's magnets have reached their steady state, one more repetition is played and stands for the rest.
- If a sequence's steps mostly differ, once any short repeats are written out, 128 or more tissues with the same shift share each spot's sines. If every pulse is also at phase 0 or 180, one lane stands for two spots with opposite offsets, which are mirror images.
- A search estimates each contrast from the effect of a single repetition, and plays only the timings that might win. In a small search, that's all of them. It's quickest if one timing sets only the period of the outermost repeat around the readout. With `:strongest`, or with no repeats, it plays every timing.

**What a search costs.** It plays a timing from the start up to the goal's readout, on all of the cores if there are many magnets. It skips settled repetitions as a simulation does, but waits until they're a thousand times nearer, which takes about a third longer. So a search of a long scan takes at most about 1.6 times as long as simulating every choice, and far less if the readout is early. If it plays every timing of a repeat that's too short to settle, finding that out adds up to a third.

**What notes cost.** Without gradients, they're mostly taken as the curves are played, for little more. With an infinite tolerance they take no work. Otherwise each tissue's voxel at each spot takes several more passes over the written events, on a grid that's at least twice as fine. For a long scan, that's usually less than its curves take. There are two shortcuts:
- If a sequence has just one repeat, its first 2, 4 and then 8 repetitions are played, until they tell (src/lookahead.stet). A train of 1,000 pulses that's repeated twice then takes about twice as long as its listed events. A train that's played once, or is shorter than its tissues' T1, takes up to about 8 times as long.
- An inner repeat's first and last runs are looked at first, and the others only while its note is in doubt.

bench/pairs.stet times these side by side:

| Job | Time | Against |
|-|-:|-|
| A search of 21 periods of a 32,768-line gradient echo, with fluid, at 16 spots | 22 s | 17 s to simulate each |
| One such period, at its first readout | under 1 ms | 1.8 s to simulate it |
| 101 periods of a spoiled 65,536-line scan, at 10,000 spots | 0.5 s | 0.9 s to simulate each |
| 5,000 tissues, through a repeat of 2 of 1,000 pulses and gradients | 8 s | 3.7 s with its events listed |
| The same with an infinite tolerance | 3.6 s | 3.5 s |
| A 32,768-line scan with an inner repeat of 3 echoes, with fluid, at 45 spots | 4.4 s | 4.4 s with the echoes written out |
| A balanced one of 16,384 lines, at 16 spots | 4 ms | 4 ms |

**Shapes that are still slow.** An infinite tolerance avoids all three, at the price of the notes.
- A dictionary with gradients whose long trains are in several repeats, or have repeats inside them, gets no look ahead. Its notes take about 40 times as long as its curves.
- An inner repeat that does settle may need every run that the tissue remembers looked at. That happens with gradients and a loose tolerance or tiny flips. With a tolerance of 0.9, 300 lines of three echoes take 25 times as long on fluid as they do written out.
- With no gradients at all, a few echoes take two or three times as long in an inner repeat as written out.

A search's memory doesn't grow with the number of ties. A million periods that all tie take about 1.1 s and 4 MiB, since each is played. A search is divided into 128 parts, and one whose choice falls out of the tie, once the best contrast is known, is tried again. That's seldom more than one part, and none if all the timings tie. If every part has finely spaced timings on both sides of the tie's edge, as in the job `search_rise`, the search takes about twice as long.

bench/main.stet times other shapes. With no shortcut, a magnet takes from 0.2 to 1.2 ns for each pulse and readout. A result takes 16 bytes for each tissue at each readout, and each core needs about 1.3 KB for each distinct gap between events, 0.5 KB for each distinct flip and 4 KB for each repeat. Writing out short repeats takes about 130 bytes for each event that it lists, and a dictionary's look ahead up to 2 KB for each tissue. In a search, each core needs four times as much for gaps and flips, or 16 times for under 128 events. It also needs up to 32 bytes for each readout as far as the goal's, or with `:strongest`, about 64 for every readout and up to 8 MB more.

## What's proved, and what's tested

**Sequences.** Proved:
- Each event has the times, the action and any turns that you gave it. Making an event or a sequence never panics.
- A list of events is accepted exactly when each is over before the next starts, and their twist is at most 1,000,000. In an accepted sequence, with all its repeats written out, no two events ever play at once, and none plays past its `length` (proved.stet).
- A sequence's `twist` is the exact total, counting every repetition. A readout with an odd number of turns is rejected.
- A sequence's `energy` is the floating-point total of its pulses', counting every repetition. It's never NaN, and never less than any one of its events' or repetitions'.

Only tested: that the formula for one pulse's energy, and its constant, agree with physics, and which error a rejected event or sequence gets.

**Simulations.** Proved:
- Each tissue's curve has exactly as many values as the sequence has readouts, counting every repetition.
- Magnets are played in blocks. Each block adds exactly one sample for each readout to its tissues' curves, in order (src/pen.stet).
- The shortcut for 128 or more tissues (see Speed) is only taken if they all have the same shift.
- `simulate` always ends. It can only panic if you pass a `steady_tolerance` that isn't above 0, if it needs more memory than there is, if the curves would have over 2^56 values in all, or if repeats nest too deeply for the stack. One sum of two gaps' lengths is left out of that proof, and is checked at run time.

Nothing is proved about the values themselves. These are only tested:
- Values are within 1e-9 of a plain simulation's, as a share of the tissue's density. That includes each spot being played once, each block's samples reaching the right tissue's curve in the result, and each sample being taken at the right time. It's tried on random nested sequences and dictionaries, at the edges of each shortcut, and on a million repetitions at 10 kHz off resonance. Rounding can add up to more in runs far beyond that. They also match textbook formulas.
- With gradients, they're the whole voxel's mean. Why a grid is fine enough is argued in src/winding.stet, and tried against a plain simulation with more magnets than turns, and on cases with up to the most twist.
- Writing out a short repeat leaves the same events at the same times.
- Steady states agree with Ernst's formula and with the plain simulation, with gradients too. The bounds that let a note be found early are argued in src/lookahead.stet and src/voxel_notes.stet.
- A repeat that no pulse reaches has a note of 0.

If T2 is more than twice T1, which no real tissue's is, a magnet can grow to √(T2 / (2·T1)) times its size at rest. The rounding in its values and its steady state grows by as much.

**Searches.** Proved for any builder, including yours (proved.stet), for calls that return:
- A suggestion's timings are among those allowed, its sequence is the one that they build, and that sequence's `length` and `energy`, times its averages, are within the limits. Its contrast comes from playing that sequence, and not from an estimate.
- It has no more averages than you accept, and no larger number that you accept would fit. Its averaged contrast is its contrast times their square root.
- Contrast is measured at the goal's readout. With `:strongest`, no other readout of that sequence has more, by however little, and no earlier one has as much (src/goal.stet).
- The tally counts every combination exactly once, under the first of these that applies to one run: `invalid`, `too_long`, `too_much_energy`, `no_readout` and `compared`.
- Apart from `nothing_fits`, a search fails only if its limits or choices are bad, or its builder makes a bad angle. Bad limits, such as averages outside 1 to 64, are always refused.

A search rules timings out by estimating their contrast, with a margin for rounding (src/screen.stet). So these are proved only on two conditions: that no estimate is off by more than that margin, and that no contrast is NaN.
- No allowed timings within the limits give more averaged contrast when played, by over 1e-9 of the larger density.
- Of the timings that come that close to the best, none makes a shorter scan than the suggestion, or one as short with less energy, or is listed before it with the same length and energy. Those count every run.
- A search never fails with `nothing_fits` if some allowed timings are within the limits and have the goal's readout.

Only tested:
- Those two conditions, with gradients and without.
- That a contrast's signals are right. The proofs take them as the search plays them, with settled repetitions skipped. It's also only tested that a readout has the same contrast, to the last bit, whatever follows it and however the goal names it.
- That `best.readout` is the number of the readout that was measured.
- That a search fails whenever its builder makes a bad angle.

A search isn't proved to end or never to panic, and nothing is proved about how long a search or a simulation takes. test/pairs.sh and slow/pairs.sh time them.

`stet add` reports 127 guards, 5 calls of `panic` and 3 loops that may not end, since it doesn't use the claims. The proofs above rule out those that a simulation reaches, with the exceptions given. The rest are in the search, and are checked at run time.
