// Times a job side by side with another way to get its answer, and fails if it takes longer than
// README.md allows, or the answers differ. The argument is a job's name.

import mri { Event, Field, Scan, Sequence, Tissue }

const white = Tissue(600ms, 80ms, 0.7)
const fluid = Tissue(4s, 2s)

data TooSlow { name: Text }
data Disagree { name: Text }

// A busy machine can spoil a round, but not all of these.
const rounds = 4

// Returns both answers, once `ours` has taken at most `times` as long as `theirs`, or `least`.
fn race<A, B, E>(
  name: Str,
  times: Int,
  least: Duration,
  ours: fn() -> A fails E,
  theirs: fn() -> B fails E,
) -> (A, B) {
  for _ in 0..rounds {
    start = Clock.monotonic()
    their_answer = theirs()
    middle = Clock.monotonic()
    our_answer = ours()
    (our_time, their_time) = (Clock.monotonic() - middle, middle - start)
    Log.line("{name}: {our_time.ms()} ms against {their_time.ms()} ms")

    allowed = max(times * their_time, least)
    if our_time <= allowed { return (our_answer, their_answer) }
    if our_time > 10 * allowed { break }
  }

  fail TooSlow { name }
}

fn have_same_curves(a: Scan, b: Scan) -> Bool {
  for tissue in 0..a.tissue_count {
    for at, ours in a.curve(tissue) {
      theirs = b.curve(tissue)[at]
      if not ((ours.x - theirs.x).hypot(ours.y - theirs.y) <= 1.0e-9) { return false }
    }
  }

  true
}

fn summary(scan: Scan, tissue: Int) -> Text {
  last = scan.curve(tissue)[scan.readout_count - 1].magnitude().to_fixed(10)
  notes = List.filled_by(scan.repeat_count, at => {
    scan.steady_after(tissue, at).map(count => "{count}") else "none"
  })

  "{last} after {notes.join(" ")}"
}

// A multi-echo gradient echo. It's balanced if its `spoiling` is 0.
data Echoes {
  lines: Int,
  spoiling: Int,
  field: Field,
  echoes: Int = 3,
  flip: F64 = 5.0,
  tissues: List<Tissue> = [white, fluid],
  tolerance: F64 = 0.001,
}

fn Echoes.simulate(self, is_written_out: Bool) -> Scan {
  var line: List<Event> = [Event.pulse(0s, 1ms, @flip), Event.gradient(1ms, 500us, -1)]
  if is_written_out {
    for n in 1..=@echoes { line += echo(n * 2ms) }
  } else {
    line.push(Event.repeat(2ms, @echoes, 2ms, echo(0s)))
  }

  end = (1 + @echoes) * 2ms
  line.push(Event.gradient(end, 1ms, 1 + @spoiling))
  mri.simulate(Sequence([Event.repeat(0s, @lines, end + 2ms, line)]), @tissues, @field, @tolerance)
}

fn echo(at: Duration) -> List<Event> {
  [Event.readout(at, 1ms, 2), Event.gradient(at + 1ms, 500us, -2)]
}

// Against the same scan with its echoes written out.
fn Echoes.race(self, name: Str) -> Text {
  (ours, theirs) = race(name, 2, 1s, () => @simulate(false), () => @simulate(true))
  for tissue in 0..@tissues.size {
    if ours.steady_after(tissue) != theirs.steady_after(tissue) { fail Disagree { name } }
  }

  if not have_same_curves(ours, theirs) { fail Disagree { name } }
  "{summary(ours, 0)}, {summary(ours, @tissues.size - 1)}"
}

type Job = spoiled_echoes | balanced_echoes

fn Job.run(self) -> Text {
  match self {
    :spoiled_echoes => {
      Echoes { lines: 32_768, spoiling: 1, field: Field.spread(40.0, 45) }.race(@name)
    }
    :balanced_echoes => {
      Echoes { lines: 16_384, spoiling: 0, field: Field.spread(40.0, 16) }.race(@name)
    }
  }
}

fn main() -> u8 {
  job = Job.from_name(Env.args().first() else "") else {
    Log.line("name one of {Job.all}")
    return 2
  }

  Console.print(job.run())
  0
}
