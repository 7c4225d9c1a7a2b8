// Times a job side by side with another way to get its answer, and fails if it takes longer than
// NOTES.md allows, or the answers differ. The arguments are a job's name and, for one that's
// drawn at random, how many to draw.

import mri { Event, Field, Goal, Limits, Readout, Scan, Sequence, Spot, Tissue }
import random { Rng }

const white = Tissue(600ms, 80ms, 0.7)
const gray = Tissue(950ms, 100ms, 0.8)
const fluid = Tissue(4s, 2s)

data TooSlow { name: Text }
data Disagree { name: Text }

// A busy machine can spoil a round, but not all of these.
const rounds = 4

// Shorter times are mostly noise.
const instant = 30ms

// Returns both answers, once `ours` has taken at most `times` as long as `theirs`, or `least`.
fn race<A, B, E>(
  name: Str,
  times: Int,
  least: Duration,
  ours: fn() -> A fails E,
  theirs: fn() -> B fails E,
) -> (A, B) {
  for _ in 0..rounds {
    start = Clock.monotonic()
    their_answer = theirs()
    middle = Clock.monotonic()
    our_answer = ours()
    (our_time, their_time) = (Clock.monotonic() - middle, middle - start)
    Log.line("{name}: {our_time.ms()} ms against {their_time.ms()} ms")

    allowed = max(times * their_time, least)
    if our_time <= allowed { return (our_answer, their_answer) }
    if our_time > 10 * allowed { break }
  }

  fail TooSlow { name }
}

fn have_same_curves(a: Scan, b: Scan) -> Bool {
  for tissue in 0..a.tissue_count {
    for at, ours in a.curve(tissue) {
      theirs = b.curve(tissue)[at]
      if not ((ours.x - theirs.x).hypot(ours.y - theirs.y) <= 1.0e-9) { return false }
    }
  }

  true
}

fn summary(scan: Scan, tissue: Int) -> Text {
  last = scan.curve(tissue)[scan.readout_count - 1].magnitude().to_fixed(10)
  notes = List.filled_by(scan.repeat_count, at => {
    scan.steady_after(tissue, at).map(count => "{count}") else "none"
  })

  "{last} after {notes.join(" ")}"
}

// A multi-echo gradient echo. It's balanced if its `spoiling` is 0.
data Echoes {
  lines: Int,
  spoiling: Int,
  field: Field,
  echoes: Int = 3,
  flip: F64 = 5.0,
  tissues: List<Tissue> = [white, fluid],
  tolerance: F64 = 0.001,
}

fn Echoes.simulate(self, is_written_out: Bool) -> Scan {
  var line: List<Event> = [Event.pulse(0s, 1ms, @flip), Event.gradient(1ms, 500us, -1)]
  if is_written_out {
    for n in 1..=@echoes { line += echo(n * 2ms) }
  } else {
    line.push(Event.repeat(2ms, @echoes, 2ms, echo(0s)))
  }

  end = (1 + @echoes) * 2ms
  line.push(Event.gradient(end, 1ms, 1 + @spoiling))
  mri.simulate(Sequence([Event.repeat(0s, @lines, end + 2ms, line)]), @tissues, @field, @tolerance)
}

fn echo(at: Duration) -> List<Event> {
  [Event.readout(at, 1ms, 2), Event.gradient(at + 1ms, 500us, -2)]
}

// Against the same scan with its echoes written out.
fn Echoes.race(self, name: Str) -> Text {
  (ours, theirs) = race(name, 2, 1s, () => @simulate(false), () => @simulate(true))
  for tissue in 0..@tissues.size {
    if ours.steady_after(tissue) != theirs.steady_after(tissue) { fail Disagree { name } }
  }

  if not have_same_curves(ours, theirs) { fail Disagree { name } }
  "{summary(ours, 0)}, {summary(ours, @tissues.size - 1)}"
}

// An inversion and then `steps` different pulses, which are played `count` times.
data Fingerprint {
  tissues: List<Tissue>,
  tolerance: F64,
  steps: Int = 1000,
  count: Int = 2,
  period: Duration = 15s,
  turns: Int = 1,
  field: Field = Field.ideal(),
}

fn Fingerprint.train(self, start: Duration) -> List<Event> {
  var events: List<Event> = [Event.pulse(start, 2ms, 180.0)], now = start + 20ms
  for n in 0..@steps {
    events.push(Event.pulse(now, 1ms, 35.0 + 30.0 * (F64(n) / 40.0).sin()))
    events += [Event.readout(now + 2ms, 1ms), Event.gradient(now + 4ms, 2ms, @turns)]
    now += 10ms + (n * 37 % 4001) * 1us
  }

  events
}

fn Fingerprint.simulate(self, is_listed: Bool) -> Scan {
  var events = List<Event>()
  if is_listed {
    for done in 0..@count { events += @train(done * @period) }
  } else {
    events.push(Event.repeat(0s, @count, @period, @train(0s)))
  }

  mri.simulate(Sequence(events), @tissues, @field, @tolerance)
}

// Against the same events in a list.
fn Fingerprint.race(self, name: Str) -> Text {
  times = if @tolerance.is_finite() { 10 } else { 2 }
  (ours, theirs) = race(name, times, instant, () => @simulate(false), () => @simulate(true))
  if not have_same_curves(ours, theirs) { fail Disagree { name } }

  notes = List.filled_by(@tissues.size, tissue => ours.steady_after(tissue))
  counts = List.filled_by(@count + 1, count => notes.count(note => note == count))
  "{summary(ours, 0)}, {summary(ours, @tissues.size - 1)}, in all {counts}"
}

// Has 100 values of T2 for each T1.
fn dictionary(t1_count: Int, longest_t2: Duration = 320ms) -> List<Tissue> {
  List.filled_by(100 * t1_count, k => {
    Tissue(
      300ms + 3s * (k / 100) / max(t1_count - 1, 1),
      20ms + (longest_t2 - 20ms) * (k % 100) / 99,
    )
  })
}

type Spoiling = gradient | spoiler | balanced

// A search for the period of a gradient echo.
data Periods {
  goal: Goal,
  periods: List<Duration>,
  lines: Int = 32_768,
  spoiling: Spoiling = :gradient,
  echoes: Int = 1,
}

fn Periods.build(self, period: Duration) -> Sequence {
  listen = if @echoes == 1 {
    Event.readout(2ms, 1ms)
  } else {
    Event.repeat(1ms, @echoes, 400us, [Event.readout(0s, 400us)])
  }

  ending = match @spoiling {
    :gradient => Event.gradient(3500us, 500us, 1)
    :spoiler => Event.spoiler(3500us, 500us)
    :balanced => Event.wait(3500us, 500us)
  }

  Sequence([Event.repeat(0s, @lines, period, [Event.pulse(0s, 1ms, 30.0), listen, ending])])
}

fn Periods.simulated_contrast(self, period: Duration) -> F64 {
  scan = mri.simulate(@build(period), [@goal.first, @goal.second], @goal.field)
  (first, end) = match @goal.readout {
    :last => (scan.readout_count - 1, scan.readout_count)
    :index(index) => (index, index + 1)
    :strongest => (0, scan.readout_count)
  }

  var most = 0.0
  for at in first..end {
    most = max(most, (scan.curve(0)[at].magnitude() - scan.curve(1)[at].magnitude()).abs())
  }

  most
}

fn Periods.simulate_each(self) -> F64 {
  var most = 0.0
  for period in @periods { most = max(most, @simulated_contrast(period)) }
  most
}

// Against simulating each choice.
fn Periods.race(self, name: Str) -> Text {
  limits = Limits { length: 20m, energy: F64.infinity() }
  (best, most) = race(
    name,
    2,
    instant,
    () => mri.search(timings => @build(timings[0]), [@periods], @goal, limits),
    () => @simulate_each(),
  )

  // That's a tie's width, and what a simulation may reuse.
  if not best.contrast.is_near(most, 1.2e-9) { fail Disagree { name } }
  "{best.timings} give {best.contrast.to_fixed(10)}, of {best.tally.compared}"
}

const against_fluid = Goal { first: white, second: fluid, field: Field.spread(40.0, 16) }

fn against_gray_at_many_spots() -> Goal {
  field = Field(List.filled_by(10_000, at => {
    Spot { offset_hz: 0.5 * F64(at / 50) - 49.75, pulse_scale: 0.804 + 0.008 * F64(at % 50) }
  }))

  Goal { first: white, second: gray, field }
}

fn pick<T: Copy>(edit rng: Rng, choices: [T]) -> T { choices[rng.below(choices.size)] }

fn any_tissue(edit rng: Rng) -> Tissue {
  t1 = pick(edit rng, [250ms, 600ms, 1s, 4s])
  Tissue(t1, t1 / pick(edit rng, [2, 8, 50]), shift_hz: pick(edit rng, [0.0, 0.0, -440.0]))
}

// Its first spot may be one that pulses barely reach.
fn any_field(edit rng: Rng, count: Int) -> Field {
  var spots = copy Field.spread(pick(edit rng, [40.0, 100.0]), count).spots
  if count > 1 and rng.below(3) == 0 {
    spots[0] = Spot { ..spots[0], pulse_scale: pick(edit rng, [0.0, 0.001]) }
  }

  Field(spots)
}

fn Echoes.any(edit rng: Rng) -> Echoes {
  spoiling = rng.below(3)
  Echoes {
    lines: 1 << (8 + rng.below(6)),
    spoiling,
    field: any_field(
      edit rng,
      pick(edit rng, if spoiling > 0 { [1, 16, 45] } else { [16, 2000, 9000] }),
    ),
    echoes: pick(edit rng, [1, 2, 3, 6, 12, 28]),
    flip: pick(edit rng, [0.05, 1.0, 5.0, 30.0]),
    tissues: List.filled_by(2 + rng.below(3), _ => any_tissue(edit rng)),
    tolerance: pick(edit rng, [1.0e-6, 0.001, 0.001, 0.05, 0.9]),
  }
}

fn Fingerprint.any(edit rng: Rng) -> Fingerprint {
  (steps, turns) = (pick(edit rng, [120, 250, 500]), pick(edit rng, [0, 1, 1, 3]))
  var tissues = dictionary(pick(edit rng, [1, 5, 5]), pick(edit rng, [320ms, 2s]))
  if rng.below(4) == 0 { tissues[0] = Tissue(250ms, 60ms, shift_hz: -440.0) }
  Fingerprint {
    tissues,
    tolerance: pick(edit rng, [1.0e-6, 0.001, 0.001, 0.05, F64.infinity()]),
    steps,
    count: pick(edit rng, [1, 2, 2, 3, 5, 14]),
    period: steps * 13ms + pick(edit rng, [100ms, 3s]),
    turns,
    field: any_field(edit rng, pick(edit rng, if turns > 0 { [1, 1, 4] } else { [1, 40, 600] })),
  }
}

fn Periods.any(edit rng: Rng) -> Periods {
  (lines, spoiling) = (1 << (9 + rng.below(9)), pick(edit rng, Spoiling.all))
  (choices, echoes) = (pick(edit rng, [1, 1, 3, 20, 200]), pick(edit rng, [1, 1, 3]))
  spots = pick(edit rng, if spoiling is :gradient { [1, 3, 16] } else { [1, 200, 4000, 20_000] })
  readouts: [Readout] = [:last, :last, :strongest, :index(rng.below(lines * echoes))]
  goal = Goal {
    first: any_tissue(edit rng),
    second: any_tissue(edit rng),
    field: any_field(edit rng, if choices > 3 { spots.ceil_div(16) } else { spots }),
    readout: pick(edit rng, readouts),
  }

  periods = List.filled_by(choices, at => 5ms + at * 4ms / choices)
  Periods { goal, periods, lines, spoiling, echoes }
}

type Job =
  | spoiled_echoes
  | balanced_echoes
  | any_echoes
  | fingerprint
  | fingerprint_unnoted
  | any_fingerprint
  | periods
  | first_readout
  | spoiled_periods
  | any_periods

fn Job.run(self, seed: u64) -> Text {
  var rng = random.new(seed)
  match self {
    :spoiled_echoes => {
      Echoes { lines: 32_768, spoiling: 1, field: Field.spread(40.0, 45) }.race(@name)
    }
    :balanced_echoes => {
      Echoes { lines: 16_384, spoiling: 0, field: Field.spread(40.0, 16) }.race(@name)
    }
    :any_echoes => Echoes.any(edit rng).race("{@name} {seed}")
    :fingerprint => Fingerprint { tissues: dictionary(50), tolerance: 0.001 }.race(@name)
    :fingerprint_unnoted =>
      Fingerprint { tissues: dictionary(50), tolerance: F64.infinity() }.race(@name)
    :any_fingerprint => Fingerprint.any(edit rng).race("{@name} {seed}")
    :periods => Periods { goal: against_fluid, periods: mri.steps(5ms, 15ms, 500us) }.race(@name)
    :first_readout =>
      Periods { goal: Goal { ..against_fluid, readout: :index(0) }, periods: [5ms] }.race(@name)
    :any_periods => Periods.any(edit rng).race("{@name} {seed}")
    :spoiled_periods => {
      periods = mri.steps(5ms, 15ms, 100us)
      Periods {
        goal: against_gray_at_many_spots(),
        periods,
        lines: 65_536,
        spoiling: :spoiler,
      }.race(@name)
    }
  }
}

fn main() -> u8 {
  job = Job.from_name(Env.args().first() else "") else {
    Log.line("name one of {Job.all}")
    return 2
  }

  for seed in 0..(Env.args().get(1)?.to_int() else 1) { Console.print(job.run(u64(seed))) }
  0
}
