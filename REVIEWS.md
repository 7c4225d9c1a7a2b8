# Reviews

## 2027-01-08, at f27d5ad
I found one bug, a slow search, and no wrong answer within the limits that README.md gives.

### Bug: a small search of a long scan with gradients takes minutes
**Input.** It's a 3D gradient-echo scan of 256 × 128 lines, with 21 periods to choose from.

```stet
fn echo(timings: [Duration]) -> Sequence {
  events = [Event.pulse(0s, 1ms, 30.0), Event.readout(2ms, 1ms), Event.gradient(3500us, 500us, 1)]
  Sequence([Event.repeat(0s, 32_768, timings[0], events)])
}

fn main() {
  (white, fluid) = (Tissue(600ms, 80ms, 0.7), Tissue(4s, 2s))
  goal = Goal { first: white, second: fluid, field: Field.spread(40.0, 16) }
  limits = Limits { length: 20m, energy: F64.infinity() }
  best = mri.search(echo, [mri.steps(5ms, 15ms, 500us)], goal, limits)
  Console.print("{best.timings} {best.contrast}")
}
```

**Right answer.** 5 ms, with contrast 0.0915960040, in seconds. Calling `mri.simulate` on each of the 21 periods in turn gives that in 18 s, with every curve and steady-state note too. A search shouldn't take many times as long as trying everything by hand.

**What it did.** It gave that answer after 219 s, in a `stet build` on four cores. With the same scan and field:

| Change | `mri.search` | `mri.simulate` on each period |
|-|-:|-:|
| Only the period of 5 ms | 69 s | 2.3 s |
| The same, with the goal at the very first readout, `:index(0)` | 70 s | 2.3 s |
| White against gray, over 101 periods from 5 to 15 ms | 69 s | 3.3 s |

README.md says that a search plays a finalist on one core and doesn't skip settled repetitions. But it also says that a search "plays in full only the timings that might win", and in the input above the runner-up is 0.00056 behind, far outside a tie.

### For the owner to decide
- **Averages can promise far more than a scanner would give.** As the ticket asks, each run is taken to start from rest. If the recovery time is one of the timings, the search then cuts it to the least allowed, with no warning. Take the ticket's case 2 with a repeat of 1 in place of 64. It suggests H = 18 ms and P = 100 ms, with 64 averages and averaged contrast 0.894. Simulating those 64 runs back to back and averaging them gives 0.057.
- **The energy limit cuts the averages,** which is the open question in NOTES.md. Case 2 with a limit of 30,000 µT²·ms gives 5 runs at P = 500 ms, worth 0.119. The ticket's wording gives 15 runs worth 0.163, but those would take about 83,000, which SPEC.md rules out.
- **A tolerance that's too fine gives a wrong note with no warning.** You've settled this before. With 100,000 spoiled 30° pulses 10 ms apart, white and fluid settle after 230 and 252 at a tolerance of 1e-16, but get none and 100,000 at 1e-17.

### What I tried
I used a caller outside the project, and a separate model that follows dephasing by extended phase graphs and uses no grid of magnets.
- 530 random nested sequences, for values and steady-state notes, and 1,771 random dictionaries. They had touching and 1 µs events, gradients that cancel or share a factor, T1 and T2 down to 1 µs, and densities from 1e-200 to 1e50. All agreed.
- 583 random searches against playing every combination, with each kind of goal, averages, both limits, invalid timings and all timings tied. The timings, averages, contrasts and tallies all agreed. In all, 83 more random cases were too large for my model, and weren't compared.
- The ticket's cases 1 to 3, bad averages, a limit of 2^60 µs, densities of 0, no events, no tissues, a twist at and over the most, repeats nested 200 deep, and tissues that never relax.
- Notes on fluid past the limit of 170,000 turns, with and without a gradient that can't affect them. I saw none change.
- The times of turbo spin echo, RF-spoiled and inversion-prepared gradient-echo scans. The slowest took 47 s. An empty repeat of 2^59 periods after a pulse on fluid hadn't ended after 40 s, but no real scan is like that.

## 2027-01-08, a second look, at 412e3c5
I found two more bugs, and no wrong answer. In both, `simulate` takes minutes on a sequence with gradients and a repeat, and seconds if that repeat is written out. README.md says only that "steady-state notes take a few more passes". Times are from a `stet build` on four cores.

### Bug: playing a fingerprint twice with a repeat makes its dictionary 45 times as slow
**Input.** It's a dictionary of 5,000 tissues through 1,000 different pulses with a gradient after each, like the one in README.md's table. The train is played twice.

```stet
fn main() {
  var events: List<Event> = [Event.pulse(0s, 2ms, 180.0)], now = 20ms
  for n in 0..1000 {
    events.push(Event.pulse(now, 1ms, 35.0 + 30.0 * (F64(n) / 40.0).sin()))
    events += [Event.readout(now + 2ms, 1ms), Event.gradient(now + 4ms, 2ms, 1)]
    now += 10ms + (n * 37 % 4001) * 1us
  }

  tissues = List.filled_by(5000, n => {
    Tissue(300ms + 3s * (n / 100) / 49, 20ms + 300ms * (n % 100) / 99)
  })

  scan = mri.simulate(Sequence([Event.repeat(0s, 2, 15s, events)]), tissues)
  Console.print("{scan.curve(4999)[1999].magnitude().to_fixed(10)}")
}
```

**Right answer.** 0.1051850907, in seconds. With the events listed twice in place of the repeat, it takes 3 s. The repeat only adds a note for each tissue, which is 0, 1, 2 or none.

**What it did.** It gave that value after 136 s. A caller who doesn't want the notes can't get out of it: with a `steady_tolerance` of infinity, where every note has to be 0, it took 108 s. With 1,000 such tissues, a repeat of 1 took 20 s, against 0.2 s for the same events on their own.

### Bug: a multi-echo scan takes minutes if its echoes are an inner repeat
**Input.** It's a 3D gradient-echo scan of 256 × 128 lines, with three echoes in each, for white matter and fluid at 45 spots.

```stet
fn main() {
  line = [
    Event.pulse(0s, 1ms, 5.0),
    Event.gradient(1ms, 500us, -1),
    Event.repeat(2ms, 3, 2ms, [Event.readout(0s, 1ms, 2), Event.gradient(1ms, 500us, -2)]),
    Event.gradient(8ms, 1ms, 2),
  ]
  tissues = [Tissue(600ms, 80ms, 0.7), Tissue(4s, 2s)]
  sequence = Sequence([Event.repeat(0s, 32_768, 10ms, line)])
  scan = mri.simulate(sequence, tissues, Field.spread(40.0, 45))
  Console.print("{scan.curve(1)[98_303].magnitude().to_fixed(10)}")
}
```

**Right answer.** 0.0386853836, with the lines steady after 215 and 1,368, in seconds. With the three echoes written out, it gives all of that in 3.4 s.

**What it did.** It gave the same after 133 s, and none for both notes on the inner repeat. At 16 spots it took 61 s, against 1.2 s. A balanced scan, with 16,384 lines and a last gradient of 1, took 57 s at 16 spots, against 3 ms.

### More on the slow search above
It doesn't need gradients. Take 65,536 lines with an ideal spoiler in place of the gradient, white against gray, 101 periods from 5 to 15 ms, and 10,000 spots (200 offsets across 100 Hz, by 50 pulse scales from 0.8 to 1.2). The search took 24 s, and `simulate` on every period took 0.9 s. README.md mentions that cost only under Gradients.

### What I tried
I used a caller outside the project, and went for sizes and shapes that the first review doesn't list.
- 266 random searches of up to 779,000 combinations, against calling `simulate` on each. Up to four timings set counts, turns, pulse lengths, delays and inner or outer periods, in any order, and some were negative. Timings, averages, contrasts, readouts and tallies all agreed. In 71 of them, nothing fit. Six more weren't compared, since simulating every combination took over 100 s.
- 321 random large simulations, against a separate model that plays one magnet at a time. They had up to 70,001 spots, 40,000 different events, 100,000 repetitions or 4,100 tissues, with mirrored fields and without. The worst error was 5e-11 of the density. Two more hadn't ended after 100 s, but no real job is like them: each had a repeat of 2 with turns, over 65,000 spots, a T1 of minutes and a tolerance of 1.
- The times of echo-planar, RF-spoiled and heavily crushed turbo spin echo scans with repeats, and of 5,000 tissues through 1,000 equal pulses with gradients. None took 2 s.
- The demo, and every job in bench/jobs.stet. Those jobs print the same on one core as on four, in about the times that README.md gives.
