# Reviews

## 2027-01-08, at f27d5ad
I found one bug, a slow search, and no wrong answer within the limits that README.md gives.

### Bug: a small search of a long scan with gradients takes minutes
**Input.** It's a 3D gradient-echo scan of 256 × 128 lines, with 21 periods to choose from.

```stet
fn echo(timings: [Duration]) -> Sequence {
  events = [Event.pulse(0s, 1ms, 30.0), Event.readout(2ms, 1ms), Event.gradient(3500us, 500us, 1)]
  Sequence([Event.repeat(0s, 32_768, timings[0], events)])
}

fn main() {
  (white, fluid) = (Tissue(600ms, 80ms, 0.7), Tissue(4s, 2s))
  goal = Goal { first: white, second: fluid, field: Field.spread(40.0, 16) }
  limits = Limits { length: 20m, energy: F64.infinity() }
  best = mri.search(echo, [mri.steps(5ms, 15ms, 500us)], goal, limits)
  Console.print("{best.timings} {best.contrast}")
}
```

**Right answer.** 5 ms, with contrast 0.0915960040, in seconds. Calling `mri.simulate` on each of the 21 periods in turn gives that in 18 s, with every curve and steady-state note too. A search shouldn't take many times as long as trying everything by hand.

**What it did.** It gave that answer after 219 s, in a `stet build` on four cores. With the same scan and field:

| Change | `mri.search` | `mri.simulate` on each period |
|-|-:|-:|
| Only the period of 5 ms | 69 s | 2.3 s |
| The same, with the goal at the very first readout, `:index(0)` | 70 s | 2.3 s |
| White against gray, over 101 periods from 5 to 15 ms | 69 s | 3.3 s |

README.md says that a search plays a finalist on one core and doesn't skip settled repetitions. But it also says that a search "plays in full only the timings that might win", and in the input above the runner-up is 0.00056 behind, far outside a tie.

### For the owner to decide
- **Averages can promise far more than a scanner would give.** As the ticket asks, each run is taken to start from rest. If the recovery time is one of the timings, the search then cuts it to the least allowed, with no warning. Take the ticket's case 2 with a repeat of 1 in place of 64. It suggests H = 18 ms and P = 100 ms, with 64 averages and averaged contrast 0.894. Simulating those 64 runs back to back and averaging them gives 0.057.
- **The energy limit cuts the averages,** which is the open question in NOTES.md. Case 2 with a limit of 30,000 µT²·ms gives 5 runs at P = 500 ms, worth 0.119. The ticket's wording gives 15 runs worth 0.163, but those would take about 83,000, which SPEC.md rules out.
- **A tolerance that's too fine gives a wrong note with no warning.** You've settled this before. With 100,000 spoiled 30° pulses 10 ms apart, white and fluid settle after 230 and 252 at a tolerance of 1e-16, but get none and 100,000 at 1e-17.

### What I tried
I used a caller outside the project, and a separate model that follows dephasing by extended phase graphs and uses no grid of magnets.
- 530 random nested sequences, for values and steady-state notes, and 1,771 random dictionaries. They had touching and 1 µs events, gradients that cancel or share a factor, T1 and T2 down to 1 µs, and densities from 1e-200 to 1e50. All agreed.
- 583 random searches against playing every combination, with each kind of goal, averages, both limits, invalid timings and all timings tied. The timings, averages, contrasts and tallies all agreed. In all, 83 more random cases were too large for my model, and weren't compared.
- The ticket's cases 1 to 3, bad averages, a limit of 2^60 µs, densities of 0, no events, no tissues, a twist at and over the most, repeats nested 200 deep, and tissues that never relax.
- Notes on fluid past the limit of 170,000 turns, with and without a gradient that can't affect them. I saw none change.
- The times of turbo spin echo, RF-spoiled and inversion-prepared gradient-echo scans. The slowest took 47 s. An empty repeat of 2^59 periods after a pulse on fluid hadn't ended after 40 s, but no real scan is like that.
