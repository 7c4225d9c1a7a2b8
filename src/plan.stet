// Turns a sequence into steps for the kernel. Repeats stay as loops, and equal gaps and flips share
// an index, so that a magnet's exponentials and sines are worked out once for each.
//
// Every pulse is played about the x axis, which takes half the arithmetic. To make that right, the
// gap before a pulse also turns the axes to the pulse's phase. They're turned back for each
// readout, and at the start and end of each repetition.

import ./sequence { Pulse, Repeat, Sequence }
import ./turns { sin_cos }

// Events act at their middles, so times are counted in ticks of half a microsecond.
const ticks_per_second = 2.0e6

fn ticks(time: Duration) -> Int { 2 * time.micros() }

// A time with no pulse in it. The axes move on by `turns`, and a spoiler may play.
pub data Gap { ticks: Int = 0, turns: F64 = 0.0, is_spoiled: Bool = false }

pub fn Gap.seconds(self) -> F64 { F64(@ticks) / ticks_per_second }

fn Gap.then(self, next: Gap) -> Gap {
  Gap {
    ticks: @ticks + next.ticks,
    turns: @turns + next.turns,
    is_spoiled: @is_spoiled or next.is_spoiled,
  }
}

// A gap, then perhaps a pulse, and then perhaps a readout. A readout looks ahead through its delay
// without moving the magnets, so the next step's gap starts at this step's pulse.
//
// The numbers are indexes into a Plan's `gaps`, `flips` and `delays`.
pub data Step { gap: Size, flip: Size? = none, delay: Size? = none, phase: Phase? = none }

// A phase that isn't folded into the gaps. The kernel turns the axes to it and back for the one
// pulse.
pub data Phase { sin: F64, cos: F64 }

// Which phases are folded into the gaps. Each new one adds a gap and a delay, so if every pulse has
// its own, as in RF spoiling, a row's factors soon outgrow the cache.
pub type Folding = quarter_turns | all

// A run's samples fit in the fastest cache.
pub const max_run_readouts = 32

// Steps that the kernel plays in one go.
pub data Run { steps: List<Step> = [], readouts: Size = 0 }

// The steps up to and including the one that takes this readout.
pub fn Run.steps_up_to(self, readout: Int) -> [Step] {
  var taken = 0
  for at, step in @steps {
    if step.delay is not none { taken += 1 }
    if taken > readout { return @steps[..at + 1] }
  }

  panic("the run has the readout")
}

// A loop is named by its index in the Plan's `loops`.
pub type Part = run(Run) | repeat(Size)

pub data Loop {
  count: Int,
  // How many times the loops around this one start it.
  starts: Int,
  body: List<Part> = [],
  // In one repetition.
  readouts: Int,
  unrolled: Unrolled? = none,
}

// `count` repetitions of a short body, with the gaps between them joined. Any number of them can be
// played from the start, and then `ending` takes the magnets to the end of the period.
pub data Unrolled { count: Int, steps: List<Step>, ending: Step } where count > 0

pub data Plan {
  parts: List<Part>,
  gaps: List<Gap>,
  delays: List<Gap>,
  // In whole turns.
  flips: List<F64>,
  // One for each repeat, with an outer one before those inside it.
  loops: List<Loop>,
}

pub fn Plan.new(sequence: Sequence, folding: Folding = :quarter_turns) -> Plan {
  var planner = Planner { folding }
  body = planner.lay_out(sequence, starts: 1)
  Plan {
    parts: body.into_parts(),
    gaps: planner.gaps.items,
    delays: planner.delays.items,
    flips: planner.flips,
    loops: planner.loops,
  }
}

pub fn Plan.readouts_in(self, part: Part) -> Int {
  match part {
    :run(run) => run.readouts
    :repeat(index) => @loops[index].count * @loops[index].readouts
  }
}

type GapTable { items: List<Gap> = [], indexes: Map<(Int, u64, Bool), Size> = Map() }

fn GapTable.index_of(edit self, gap: Gap) -> Size {
  // A spoiler leaves nothing to turn.
  turns = if gap.is_spoiled { 0.0 } else { gap.turns - gap.turns.floor() }
  index = @indexes.get_or_insert((gap.ticks, turns.bits(), gap.is_spoiled), @items.size)
  if index == @items.size { @items.push(Gap { ..gap, turns }) }
  index
}

// The parts of a sequence or of one repetition, as far as they've been planned.
type Body {
  parts: List<Part> = [],
  run: Run = Run {},
  // Where the last step left the magnets and the axes, in ticks and in whole turns.
  now: Int = 0,
  phase: F64 = 0.0,
  // Whether a spoiler has played since then.
  is_spoiled: Bool = false,
}

fn Body.gap_to(self, time: Int, phase: F64) -> Gap {
  Gap { ticks: time - @now, turns: phase - @phase, is_spoiled: @is_spoiled }
}

fn Body.step_to(edit self, edit gaps: GapTable, time: Int, phase: F64 = 0.0, flip: Size? = none) {
  @run.steps.push(Step { gap: gaps.index_of(@gap_to(time, phase)), flip })
  (@now, @phase, @is_spoiled) = (time, phase, false)
}

fn Body.end_run(edit self) {
  if not @run.steps.is_empty() { @parts.push(:run(replace(edit @run, Run {}))) }
}

fn Body.into_parts(take self) -> List<Part> {
  @end_run()
  take @parts
}

type Planner {
  folding: Folding,
  gaps: GapTable = GapTable {},
  delays: GapTable = GapTable {},
  flips: List<F64> = [],
  flip_indexes: Map<u64, Size> = Map(),
  loops: List<Loop> = [],
}

// `starts` is the number of times that these events are played.
fn Planner.lay_out(edit self, sequence: Sequence, starts: Int) -> Body {
  var body = Body {}
  for event in sequence.events {
    middle = (ticks(event.start) + ticks(event.end)) / 2
    match event.action {
      :pulse(pulse) => @add_pulse(edit body, middle, pulse)
      :readout => @add_readout(edit body, middle)
      :spoiler => body.is_spoiled = true
      :wait => {}
      :repeat(repeat) => {
        if body.now < ticks(event.start) { body.step_to(edit @gaps, ticks(event.start)) }
        body.end_run()
        body.parts.push(:repeat(@add_loop(repeat, starts)))
        body.now = ticks(event.end)
      }
    }
  }

  body
}

fn Planner.add_pulse(edit self, edit body: Body, time: Int, pulse: Pulse) {
  flip = @flip_indexes.get_or_insert(pulse.flip_degrees.bits(), @flips.size)
  if flip == @flips.size { @flips.push(pulse.flip_degrees / 360.0) }

  turns = pulse.phase_degrees.floor_mod(360.0) / 360.0
  if @folding is :all or (4.0 * turns).floor() == 4.0 * turns {
    body.step_to(edit @gaps, time, turns, flip)
  } else {
    body.step_to(edit @gaps, time, 0.0, flip)
    (sin, cos) = sin_cos(turns)
    body.run.steps[body.run.steps.size - 1].phase = Phase { sin, cos }
  }
}

fn Planner.add_readout(edit self, edit body: Body, time: Int) {
  has_room = body.run.steps.last() is some(step) and step.delay is none
  if not has_room { body.step_to(edit @gaps, time) }

  body.run.steps[body.run.steps.size - 1].delay = @delays.index_of(body.gap_to(time, 0.0))
  body.run.readouts += 1
  if body.run.readouts == max_run_readouts { body.end_run() }
}

// Returns the loop's index.
fn Planner.add_loop(edit self, repeat: Repeat, starts: Int) -> Size {
  index = @loops.size
  @loops.push(Loop { count: repeat.count, starts, readouts: repeat.body.readout_count })

  var body = @lay_out(repeat.body, starts * repeat.count)
  if body.now < ticks(repeat.period) { body.step_to(edit @gaps, ticks(repeat.period)) }
  if body.parts.is_empty() { @loops[index].unrolled = @unroll(body.run, repeat.count) }
  @loops[index].body = body.into_parts()
  index
}

// The run's last step is only a gap, up to the end of the period. Where another repetition follows,
// that joins the first step's gap.
fn Planner.unroll(edit self, once: Run, total: Int) -> Unrolled? {
  last = once.steps.size - 1
  count = min(max_run_readouts / max(last, 1), total)
  if last == 0 or count < 2 { return none }

  (ending, opening) = (@gaps.items[once.steps[last].gap], @gaps.items[once.steps[0].gap])
  joined = @gaps.index_of(ending.then(opening))

  var steps = once.steps[..last].repeat(count)
  for repetition in 1..count { steps[repetition * last].gap = joined }
  Unrolled { count, steps, ending: once.steps[last] }
}
