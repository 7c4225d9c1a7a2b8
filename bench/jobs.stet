// Times some jobs that an imaging engineer might run, from describing the input to reading the
// answer. The arguments are a job's name and, if it's to be repeated, the number of rounds.

import mri { Event, Field, Goal, Limits, Scan, Sequence, Spot, Suggestion, Tissue }

const white_matter = Tissue(t1: 600ms, t2: 80ms, density: 0.7)
const gray_matter = Tissue(t1: 950ms, t2: 100ms, density: 0.8)

// Offsets across 100 Hz, by pulse scales from 0.8 to 1.2.
fn grid(offsets: Size, scales: Size) -> Field {
  Field(List.filled_by(offsets * scales, index => {
    offset_hz = 100.0 * ((F64(index / scales) + 0.5) / F64(offsets) - 0.5)
    Spot { offset_hz, pulse_scale: 0.8 + 0.4 * F64(index % scales) / F64(scales - 1) }
  }))
}

fn mean_magnitude(scan: Scan) -> Text {
  var total = 0.0
  for tissue in 0..scan.tissue_count {
    for signal in scan.curve(tissue) { total += signal.magnitude() }
  }

  (total / F64(scan.tissue_count * scan.readout_count)).to_fixed(11)
}

fn fingerprint() -> Sequence {
  var events: List<Event> = [Event.pulse(0s, 2ms, 180.0)], now = 20ms
  for index in 0..1000 {
    flip = 35.0 + 30.0 * (F64(index) / 40.0).sin()
    period = 10ms + (index * 37 % 4001) * 1us
    events.push(Event.pulse(now, 1ms, flip, 180.0 * F64(index % 2)))
    events.push(Event.readout(now + period / 2, 1ms))
    now += period
  }

  Sequence(events)
}

fn dictionary() -> Text {
  tissues = List.filled_by(20_000, index => {
    Tissue(300ms + 3s * (index / 100) / 199, 20ms + 300ms * (index % 100) / 99)
  })

  "mean signal {mean_magnitude(mri.simulate(fingerprint(), tissues, grid(40, 5)))}"
}

// The timings are the inversion time, the echo spacing and the repetition time.
fn fast_spin_echo(timings: [Duration], repetitions: Int, echoes: Int) -> Sequence {
  (inversion, spacing, period) = (timings[0], timings[1], timings[2])
  train = inversion + spacing / 2
  Sequence([
    Event.repeat(0s, repetitions, period, [
      Event.pulse(0s, 2ms, 180.0),
      Event.spoiler(2ms, 2ms),
      Event.pulse(inversion, 2ms, 90.0),
      Event.repeat(train, echoes, spacing, [
        Event.pulse(0s, 2ms, 160.0, 90.0),
        Event.readout(spacing / 2, 2ms),
      ]),
      Event.spoiler(train + echoes * spacing, 2ms),
    ]),
  ])
}

fn echoes() -> Text {
  sequence = fast_spin_echo([400ms, 10ms, 3s], 128, 32)
  scan = mri.simulate(sequence, [white_matter, gray_matter], grid(2000, 250))
  notes = List.filled_by(4, at => scan.steady_after(at / 2, at % 2).map(n => "{n}") else "never")
  "mean signal {mean_magnitude(scan)}, steady after {notes.join(" ")}"
}

fn best_fast_spin_echo(field: Field, limits: Limits) -> Suggestion {
  allowed = [mri.steps(20ms, 3s, 20ms), mri.steps(6ms, 25ms, 500us), mri.steps(1s, 10s, 50ms)]
  goal = Goal { first: white_matter, second: gray_matter, field, readout: :index(15 * 16 + 7) }
  mri.search(timings => fast_spin_echo(timings, 16, 16), allowed, goal, limits)
}

fn search(field: Field) -> Text {
  best = best_fast_spin_echo(field, Limits { length: 150s, energy: 20_000.0 })
  "{best.timings} give {best.contrast.to_fixed(10)}, {best.tally}"
}

// The slot has room for 7 to 75 runs, and there's energy for 12.
fn search_averages() -> Text {
  best = best_fast_spin_echo(Field.ideal(), Limits { length: 20m, energy: 190_000.0, averages: 64 })
  "{best.averages} runs of {best.timings} give {best.averaged_contrast().to_fixed(10)}"
}

// Wipes out the magnetization, and reads out what has come back by `delay`.
fn recovery(delay: Duration) -> List<Event> {
  [
    Event.pulse(0s, 2ms, 90.0),
    Event.spoiler(2ms, 2ms),
    Event.pulse(delay, 2ms, 90.0),
    Event.readout(delay + 2ms, 2ms),
    Event.spoiler(delay + 4ms, 2ms),
  ]
}

const roomy = Limits { length: 1h, energy: 20_000.0 }

// The period can't affect contrast, so all of these timings tie. The longest is listed first.
fn search_ties() -> Text {
  best = mri.search(
    timings => Sequence([Event.repeat(0s, 64, timings[0] + timings[1], recovery(170ms))]),
    [mri.steps(600ms, 1599ms, 1ms).reversed(), mri.steps(0s, 999us, 1us).reversed()],
    Goal { first: white_matter, second: gray_matter },
    roomy,
  )
  "{best.timings} give {best.contrast.to_fixed(10)}, of {best.tally.compared}"
}

// The contrast creeps up with the delay, and ties with the best from 20.722 s on. The first timing
// does nothing, so every part of the search crosses that edge, and has to be tried again.
fn search_rise() -> Text {
  best = mri.search(
    timings => Sequence(recovery(timings[1])),
    [mri.steps(1ms, 128ms, 1ms), mri.steps(15s, 30s, 2ms)],
    Goal { first: Tissue(1s, 1s), second: Tissue(1s, 1s, density: 0.0) },
    roomy,
  )
  "{best.timings} give {best.contrast.to_fixed(10)}, of {best.tally.compared}"
}

const fluid = Tissue(t1: 4s, t2: 2s)

fn last_values(scan: Scan, tissues: [Int]) -> Text {
  tissues.map(at => scan.curve(at)[scan.readout_count - 1].magnitude().to_fixed(10)).join(" ")
}

// A gradient follows each of 1,000 rising flips. Three of the tissues are played alone too.
fn gradient_dictionary() -> Text {
  var events = List<Event>()
  for n in 0..1000 {
    events += spoiled_by_gradient(n * 10ms, 10.0 + F64(n) / 20.0)
  }

  sequence = Sequence(events)
  var tissues = List.filled_by(5000, index => {
    Tissue(300ms + 3s * (index / 100) / 49, 20ms + 300ms * (index % 100) / 99)
  })

  (tissues[0], tissues[2500], tissues[4999]) = (white_matter, gray_matter, fluid)
  named = [0, 2500, 4999]
  alone = named.map(at => last_values(mri.simulate(sequence, [tissues[at]]), [0])).join(" ")
  "{last_values(mri.simulate(sequence, tissues), named)}, and alone {alone}"
}

// It has the most twist that a sequence may.
fn gradient_scan() -> Text {
  sequence = Sequence([Event.repeat(0s, 1_000_000, 10ms, spoiled_by_gradient(0s, 30.0))])
  scan = mri.simulate(sequence, [white_matter, fluid])
  notes = List.filled_by(2, at => scan.steady_after(at).map(n => "{n}") else "never")
  "{last_values(scan, [0, 1])}, steady after {notes.join(" ")}"
}

// Its crushers have no common factor, so each voxel takes a million magnets.
fn crushed_echo() -> Text {
  sequence = Sequence([
    Event.pulse(0s, 2ms, 90.0),
    Event.gradient(8ms, 2ms, 500_000),
    Event.pulse(10ms, 2ms, 120.0, 90.0),
    Event.gradient(12ms, 2ms, 499_999),
    Event.gradient(14ms, 2ms, 1),
    Event.readout(20ms, 2ms),
  ])

  last_values(mri.simulate(sequence, [white_matter], Field.spread(40.0, 16)), [0])
}

fn spoiled_by_gradient(at: Duration, flip: F64) -> List<Event> {
  [Event.pulse(at, 2ms, flip), Event.readout(at + 2ms, 2ms), Event.gradient(at + 4ms, 2ms, 1)]
}

type Job =
  | dictionary
  | echoes
  | gradient_dictionary
  | gradient_scan
  | crushed_echo
  | search_ideal
  | search_spots
  | search_averages
  | search_ties
  | search_rise

fn Job.run(self) -> Text {
  match self {
    :dictionary => dictionary()
    :echoes => echoes()
    :gradient_dictionary => gradient_dictionary()
    :gradient_scan => gradient_scan()
    :crushed_echo => crushed_echo()
    :search_ideal => search(Field.ideal())
    :search_spots => search(grid(15, 3))
    :search_averages => search_averages()
    :search_ties => search_ties()
    :search_rise => search_rise()
  }
}

fn main() -> u8 {
  args = Env.args()
  job = Job.from_name(args.first() else "") else {
    Log.line("name one of {Job.all}")
    return 2
  }

  rounds = args.get(1)?.to_int() else 1
  start = Clock.monotonic()
  var answer = ""
  for _ in 0..rounds { answer = job.run() }
  Console.print(answer)
  Log.line("{job}: {(Clock.monotonic() - start) / rounds} a round")
  0
}
