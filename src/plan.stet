// Turns a sequence into steps for the kernel. Repeats stay as loops, and equal gaps and flips share
// an index, so that a magnet's exponentials and sines are worked out once for each.
//
// Every pulse is played about the x axis, which takes half the arithmetic. To make that right, the
// gap before a pulse also turns the axes to the pulse's phase. They're turned back for each
// readout, and at the start and end of each repetition.

part proofs/plan

import ./numbers { Count, max_count }
import ./sequence { Pulse, Repeat, Sequence, readouts_in }
import ./turns { sin_cos }

// Events act at their middles, so times are counted in ticks of half a microsecond.
const ticks_per_second = 2.0e6

type Time = Int where -(1 << 61) <= it <= 1 << 61

fn ticks(time: Duration) -> Time { 2 * time.micros() }

// A time with no pulse in it. The axes move on by `phase_shift` circles, and a spoiler may play.
// `turns` is the sum of its gradients' and readouts' turns, which is a whole number.
pub data Gap { ticks: Int = 0, phase_shift: F64 = 0.0, turns: F64 = 0.0, is_spoiled: Bool = false }

pub fn Gap.seconds(self) -> F64 { F64(@ticks) / ticks_per_second }

fn Gap.then(self, next: Gap) -> Gap {
  Gap {
    ticks: @ticks + next.ticks,
    phase_shift: @phase_shift + next.phase_shift,
    turns: @turns + next.turns,
    is_spoiled: @is_spoiled or next.is_spoiled,
  }
}

// A gap, then perhaps a pulse, and then perhaps a readout. A readout looks ahead through its delay
// without moving the magnets, so the next step's gap starts at this step's pulse.
//
// The numbers are indexes into a Plan's `gaps`, `flips` and `delays`.
pub data Step { gap: Size, flip: Size? = none, delay: Size? = none, phase: Phase? = none }

// The sizes of a plan's `gaps`, `delays` and `flips`, or of any tables that are made from them.
pub data Shape { gaps: Size, delays: Size, flips: Size }

pub fn Shape.has(self, step: Step) -> Bool {
  step.gap < @gaps and (step.flip else -1) < @flips and (step.delay else -1) < @delays
}

pub fn Shape.has_all(self, steps: [Step]) -> Bool { steps.all(step => @has(step)) }

// A phase that isn't folded into the gaps. The kernel turns the axes to it and back for the one
// pulse.
pub data Phase { sin: F64, cos: F64 }

// Which phases are folded into the gaps. Each new one adds a gap and a delay, so if every pulse has
// its own, as in RF spoiling, a row's factors soon outgrow the cache.
pub type Folding = quarter_turns | all

// A run's samples fit in the fastest cache.
pub const max_run_readouts = 32

pub spec fn samples_in(steps: [Step]) -> Int { steps.count(step => step.delay is not none) }

// Steps that the kernel plays in one go.
pub type Run { pub readonly steps: List<Step> = [], pub readonly readouts: Size = 0 }
  claim @readouts == samples_in(@steps)

// The steps up to and including the one that takes this readout, and that one's delay.
pub inline fn Run.steps_up_to(self, readout: Int) -> ([Step], Size) {
  var taken = 0
  for at, step in @steps {
    delay = step.delay else continue
    if taken == readout { return (@steps[..at + 1], delay) }
    taken += 1
  }

  panic("the run has the readout")
}

// A loop is named by its index in the Plan's `loops`.
pub type Part = run(Run) | repeat(Size)

pub data Loop {
  count: Count,
  period: Duration,
  // How many times the loops around this one start it.
  starts: Int,
  has_pulse: Bool,
  body: List<Part> = [],
  // In one repetition.
  readouts: Count,
  unrolled: Unrolled? = none,
}

// The number of repetitions that are played in one go.
pub fn Loop.stride(self) -> Size { @unrolled?.count else 1 }

// `count` repetitions of a short body, of `size` steps, with the gaps between them joined. Any
// number of them can be played from the start, and then `ending` takes the magnets to the end of
// the period.
pub data Unrolled { count: Size, size: Size, steps: List<Step>, ending: Step }
  where 0 < count <= max_run_readouts
    and steps.size == count * size
    and steps.size <= max_run_readouts

// Whether each repetition takes this many samples, and the ending none.
pub spec fn Unrolled.takes(self, readouts: Int) -> Bool {
  @ending.delay is none and every done in 0..=@count {
    done * @size <= @steps.size and samples_in(@steps[..done * @size]) == done * readouts
  }
}

// The samples that these parts take, counting every repetition.
pub spec fn samples_of(parts: [Part], loops: [Loop]) -> Int {
  parts.sum(part => part.samples(loops))
}

pub spec fn Part.samples(self, loops: [Loop]) -> Int {
  match self {
    :run(run) => run.readouts
    :repeat(index) => if loops.get(index) is some(it) { it.count * it.readouts } else { 0 }
  }
}

// Whether these parts have no loop before the one with this index.
pub spec fn start_from(parts: [Part], first: Int) -> Bool {
  every part in parts {
    if part is :repeat(index) { index >= first }
  }
}

// Whether a repetition takes the loop's number of readouts, whichever way it's played.
pub spec fn Loop.adds_up(self, loops: [Loop]) -> Bool {
  @count > 0
    and samples_of(@body, loops) == @readouts
    and if @unrolled is some(it) { it.takes(@readouts) }
}

pub fn Part.fits(self, shape: Shape, loop_count: Size) -> Bool {
  match self {
    :run(run) => shape.has_all(run.steps) and run.readouts <= max_run_readouts
    :repeat(index) => index < loop_count
  }
}

pub fn Loop.fits(self, shape: Shape, loop_count: Size) -> Bool {
  @body.all(part => part.fits(shape, loop_count))
    and if @unrolled is some(it) { shape.has_all(it.steps) and shape.has(it.ending) } else { true }
}

// Every index in a plan is in range. That's checked once, as it's made, and not at each step.
pub type Plan {
  pub readonly parts: List<Part>,
  pub readonly gaps: List<Gap>,
  pub readonly delays: List<Gap>,
  // In circles.
  pub readonly flips: List<F64>,
  // One for each repeat, with an outer one before those inside it.
  pub readonly loops: List<Loop>,
  pub readonly readouts: Count,
  pub readonly shape: Shape,
}
  where shape == Shape { gaps: gaps.size, delays: delays.size, flips: flips.size }
    and parts.all(part => part.fits(shape, loops.size))
    and loops.all(it => it.fits(shape, loops.size))
  claim samples_of(@parts, @loops) == @readouts
  claim every index, it in @loops { it.adds_up(@loops) and start_from(it.body, index + 1) }

pub fn Plan.new(sequence: Sequence, folding: Folding = :quarter_turns) -> Plan {
  claim result.readouts == sequence.readout_count
  claim never panics except ["deep recursion", Gap.then]

  var planner = Planner { folding }
  body = planner.lay_out(sequence, starts: 1)
  shape = planner.shape()

  // allow(slow-guard): one pass over the steps here saves a test of each in the kernel.
  Plan {
    parts: body.into_parts(),
    gaps: planner.gaps.items,
    delays: planner.delays.items,
    flips: planner.flips,
    loops: planner.loops,
    readouts: sequence.readout_count,
    shape,
  }
}

pub fn Plan.readouts_in(self, part: Part) -> Int {
  require part.fits(@shape, @loops.size)

  match part {
    :run(run) => run.readouts
    :repeat(index) => @loops[index].count * @loops[index].readouts
  }
}

type GapTable { items: List<Gap> = [], indexes: Map<(Int, u64, u64, Bool), Size> = Map() }
  claim every _, index in @indexes { index < @items.size }

fn GapTable.index_of(edit self, gap: Gap) -> Size {
  claim result < @items.size and @items.size >= old @items.size

  // A spoiler leaves nothing to turn.
  phase_shift = if gap.is_spoiled { 0.0 } else { gap.phase_shift - gap.phase_shift.floor() }
  key = (gap.ticks, phase_shift.bits(), gap.turns.bits(), gap.is_spoiled)
  index = @indexes.get_or_insert(key, @items.size)
  if index == @items.size { @items.push(Gap { ..gap, phase_shift }) }
  index
}

// The parts of a sequence or of one repetition, as far as they've been planned.
type Body {
  parts: List<Part> = [],
  run: Run = Run {},
  // Where the last step left the magnets and the axes, in ticks and in circles.
  now: Time = 0,
  phase: F64 = 0.0,
  // The gradients' turns since then, and whether a spoiler has played.
  turns: F64 = 0.0,
  is_spoiled: Bool = false,
}

fn Body.gap_to(self, time: Time, phase: F64) -> Gap {
  Gap { ticks: time - @now, phase_shift: phase - @phase, turns: @turns, is_spoiled: @is_spoiled }
}

fn Body.step_to(edit self, edit gaps: GapTable, time: Time, phase: F64 = 0.0, flip: Size? = none) {
  claim identical(@parts, old @parts) and @run.readouts == old @run.readouts and @now == time
  claim gaps.items.size >= old gaps.items.size
  claim @run.steps.last() is some(step)
    and identical(@run.steps, old @run.steps + [step])
    and step.gap < gaps.items.size
    and step.flip == flip
    and step.delay is none

  @run.steps.push(Step { gap: gaps.index_of(@gap_to(time, phase)), flip })
  (@now, @phase, @turns, @is_spoiled) = (time, phase, 0.0, false)
}

fn Body.end_run(edit self) {
  claim identical(@parts, (old self).all_parts())
  claim @has_more(old self, 0) and @now == old @now and @run.steps.is_empty()

  if not @run.steps.is_empty() { @parts.push(:run(replace(edit @run, Run {}))) }
}

fn Body.into_parts(take self) -> List<Part> {
  claim identical(result, (old self).all_parts())
  claim Body { parts: result }.has_more(old self, 0)

  @end_run()
  take @parts
}

type Planner {
  folding: Folding,
  gaps: GapTable = GapTable {},
  delays: GapTable = GapTable {},
  flips: List<F64> = [],
  flip_indexes: Map<u64, Size> = Map(),
  loops: List<Loop> = [],
}
  claim every _, index in @flip_indexes { index < @flips.size }

fn Planner.shape(self) -> Shape {
  Shape { gaps: @gaps.items.size, delays: @delays.items.size, flips: @flips.size }
}

// `starts` is the number of times that these events are played.
fn Planner.lay_out(edit self, sequence: Sequence, starts: Int) -> Body {
  proved require 0 < starts and starts * sequence.length.micros() <= max_count
  claim @has_grown(old self) and result.fits(self)
  claim extends(@loops, old @loops) and start_from(result.parts, old @loops.size)
  claim result.takes(sequence.readout_count, @loops)
  claim if result.parts.is_empty() { result.now < max(2 * sequence.length.micros(), 1) }
  claim never panics except ["deep recursion", Gap.then]

  var body = Body {}
  for at, event in sequence.events {
    invariant extends(@loops, old @loops) and @has_grown(old self) and body.fits(self)
    invariant start_from(body.parts, old @loops.size)
    invariant body.takes(sequence.events[..at].sum(event => readouts_in(event)), @loops)
    invariant if body.parts.is_empty() { body.now < max(2 * sequence.length.micros(), 1) }

    middle = (ticks(event.start) + ticks(event.end)) / 2
    match event.action {
      :pulse(pulse) => @add_pulse(edit body, middle, pulse)
      :readout => {
        body.turns += F64(event.turns / 2)
        @add_readout(edit body, middle)
        body.turns += F64(event.turns / 2)
      }
      :gradient => body.turns += F64(event.turns)
      :spoiler => body.is_spoiled = true
      :wait => {}
      :repeat(repeat) => {
        if body.now < ticks(event.start) { body.step_to(edit @gaps, ticks(event.start)) }
        body.end_run()
        spec before = @loops
        index = @add_loop(repeat, starts)
        proof samples_stay(body.parts, before, @loops)
        body.parts.push(:repeat(index))
        body.now = ticks(event.end)
      }
    }
  }

  body
}

fn Planner.add_pulse(edit self, edit body: Body, time: Time, pulse: Pulse) {
  proved require body.fits(self)
  claim @has_grown(old self) and body.fits(self)
  claim identical(@loops, old @loops) and body.has_more(old body, 0) and body.now == time

  flip = @flip_indexes.get_or_insert(pulse.flip_degrees.bits(), @flips.size)
  if flip == @flips.size { @flips.push(pulse.flip_degrees / 360.0) }

  phase = pulse.phase_degrees.floor_mod(360.0) / 360.0
  if @folding is :all or (4.0 * phase).floor() == 4.0 * phase {
    body.step_to(edit @gaps, time, phase, flip)
  } else {
    body.step_to(edit @gaps, time, 0.0, flip)
    (sin, cos) = sin_cos(phase)
    body.run.steps[body.run.steps.size - 1].phase = Phase { sin, cos }
  }
}

fn Planner.add_readout(edit self, edit body: Body, time: Time) {
  proved require body.fits(self)
  claim @has_grown(old self) and body.fits(self)
  claim identical(@loops, old @loops) and body.has_more(old body, 1)
  claim body.now == time or body.now == old body.now

  has_room = body.run.steps.last() is some(step) and step.delay is none
  if not has_room { body.step_to(edit @gaps, time) }

  body.run.steps[body.run.steps.size - 1].delay = @delays.index_of(body.gap_to(time, 0.0))
  body.run.readouts += 1
  if body.run.readouts == max_run_readouts { body.end_run() }
}

// Returns the loop's index.
fn Planner.add_loop(edit self, repeat: Repeat, starts: Int) -> Size {
  proved require 0 < starts and starts * repeat.count * repeat.period.micros() <= max_count
  proved require repeat.count > 0 and 0s < repeat.period and repeat.body.length <= repeat.period
  claim @has_grown(old self)
  claim extends(@loops, old @loops) and old @loops.size == result < @loops.size
  claim @loops[result].count == repeat.count
    and @loops[result].readouts == repeat.body.readout_count
  claim never panics except ["deep recursion", Gap.then]

  index = @loops.size
  @loops.push(Loop {
    count: repeat.count,
    period: repeat.period,
    starts,
    has_pulse: repeat.body.has_pulse(),
    readouts: repeat.body.readout_count,
  })

  var body = @lay_out(repeat.body, starts * repeat.count)
  if body.now < ticks(repeat.period) { body.step_to(edit @gaps, ticks(repeat.period)) }
  unrolled = if body.parts.is_empty() { @unroll(body.run, repeat.count) } else { none }
  spec before = @loops
  (@loops[index].body, @loops[index].unrolled) = (body.into_parts(), unrolled)
  proof samples_stay(@loops[index].body, before, @loops)
  index
}

// The run's last step is only a gap, up to the end of the period. Where another repetition follows,
// that joins the first step's gap.
fn Planner.unroll(edit self, once: Run, total: Int) -> Unrolled? {
  proved require @shape().has_all(once.steps)
  proved require once.steps.last() is some(step) and step.delay is none
  claim @has_grown(old self)
  claim if result is some(it) { @shape().has_all(it.steps) and @shape().has(it.ending) }
  claim identical(@loops, old @loops) and if result is some(it) { it.takes(once.readouts) }

  last = once.steps.size - 1
  count = min(max_run_readouts / max(last, 1), total)
  if last <= 0 or count < 2 { return none }

  (ending, opening) = (@gaps.items[once.steps[last].gap], @gaps.items[once.steps[0].gap])
  joined = @gaps.index_of(ending.then(opening))

  var steps = List<Step>()
  steps.reserve_exact(count * last)
  for repetition in 0..count {
    invariant steps.size == repetition * last and @shape().has_all(steps)

    spec earlier = steps
    steps.push(Step {
      ..once.steps[0],
      gap: if repetition == 0 { once.steps[0].gap } else { joined },
    })

    steps.extend(once.steps[1..last])
    prove samples_in(steps) == samples_in(earlier) + once.readouts
  }

  Unrolled { count, size: last, steps, ending: once.steps[last] }
}
