// Makes calls in any order, at several periods and in both directions, and checks the commands.
import random
import supervisor { Controller, Gains, Handover, Limits, Sample, Settings, Supervisor }
import ./helpers { control }

table Pace | period: Duration | seconds: F64 {
  fast     | 250us            | 0.00025
  usual    | 1s               | 1.0
  slow     | 2500ms           | 2.5
}

table Process | direction: F64 {
  heater      | 1.0
  cooler      | -1.0
}

// Neither limit is zero, and outputs reach a little past both.
const limits = Limits { low: -4.0, high: 12.0 }
type Output = Int where -6 <= it <= 14
type Reading = Int where -6 <= it <= 6
type Position = Int where -1 <= it <= 3

data Setup { pace: Pace, process: Process, first_output: Output }

type Step =
  | control(Reading, Reading)  // A whole period, which applies the command that it asked for.
  | command(Reading, Reading)
  | observe(Output, Reading)
  | reset(Position)
  | rule_out(Position)
  | broken_reading

fn Setup.gains_of(self, controller: Controller) -> Gains {
  (proportional, integral) = match controller {
    :candidate(index) => [(0.5, 0.1), (0.0, 0.3), (2.0, 0.4)][index]
    :fallback => (0.25, 0.2)
  }

  Gains { proportional: @process.direction * proportional, integral: @process.direction * integral }
}

fn Setup.new_bank(self) -> Supervisor {
  period = @pace.period
  settings = Settings {
    period,
    output_limits: limits,
    averaging_time: period * 4,
    memory: period * 6,
    tolerance: 2.0,
    minimum_stay: period * 3,
    score_limit: 1.0,
  }

  candidates = List.filled_by(3, index => @gains_of(:candidate(index)))
  start = Sample { applied: F64(@first_output), measurement: 0.0 }
  Supervisor(candidates, @gains_of(:fallback), settings, start)
}

// A textbook PI controller, with anti-windup by back-calculation. It's told of each handover. For
// what's left of the error that it inherited, its gain blends from the old one to its own.
data Textbook {
  gains: Gains,
  seconds: F64,
  integral_term: F64,
  old_error: F64 = 0.0,
  old_gain: F64 = 0.0,
  inherited: F64? = none,
  error: F64? = none,
}

// The part of x that's between zero and the bound.
fn part_within(x: F64, bound: F64) -> F64 { x.clamp(min(0.0, bound), max(0.0, bound)) }

fn Textbook.wanted(self, error: F64) -> F64 {
  old_part = part_within(error, @old_error)
  proportional_term = @old_gain * old_part + @gains.proportional * (error - old_part)
  proportional_term + @integral_term + @gains.integral * @seconds * error
}

fn Textbook.output(self, error: F64) -> F64 {
  (@inherited else @wanted(error)).clamp(limits.low, limits.high)
}

fn Textbook.command(edit self, error: F64) -> F64 {
  @error = error
  @output(error)
}

fn Textbook.integrate(edit self, applied: F64, error: F64) {
  step = @gains.integral * @seconds
  @integral_term += step * (error + (applied - @wanted(error)) / (@gains.proportional + step))

  // What the gain gives up, the integral term takes on, for the old error that's still there.
  blended = (@old_gain - @gains.proportional) * step / (@gains.proportional + step)
  @old_gain -= blended
  @integral_term += blended * part_within(error, @old_error)
}

fn Textbook.explain(edit self, output: F64, error: F64) {
  @old_error = error
  @old_gain = if error == 0.0 { 0.0 } else { output / error }
}

fn Textbook.observe(edit self, reported: F64, new_gains: Gains?) {
  applied = reported.clamp(limits.low, limits.high)
  if @error is some(error) {
    if @inherited is none and new_gains is none {
      @integrate(applied, error)
    } else {
      kick = part_within(applied - @integral_term, @output(error) - @integral_term)
      @integral_term = applied - kick
      @explain(kick, if @inherited is none { error } else { @old_error })
      if new_gains is none { @explain(@old_gain * part_within(error, @old_error), error) }
    }
  } else {
    @integral_term = applied
    @explain(0.0, 0.0)
  }

  @inherited = if @error is none or new_gains is not none { applied } else { none }
  @gains = new_gains else @gains
  @error = none
}

// A supervisor and a textbook controller that are given the same calls.
data Comparison {
  setup: Setup,
  bank: Supervisor,
  textbook: Textbook,
  standby: Textbook,  // What the textbook would be if the latest sample had caused a handover.
  newcomer: Gains? = none,  // Whoever has taken over since the latest command or sample.
  commands: List<F64> = [],
  leaders: List<Controller> = [],
}

fn Comparison.command(edit self, target: F64, measurement: F64) -> F64 {
  if @newcomer.take() is some(gains) { @textbook = Textbook { ..@standby, gains } }
  output = @bank.command(target, measurement)
  expect (output - @textbook.command(target - measurement)).abs() < 1e-9
  @commands.push(output)
  output
}

fn Comparison.observe(edit self, applied: F64, measurement: F64) {
  handover = @bank.observe(Sample { applied, measurement })
  @note(handover)
  @standby = @textbook
  @standby.observe(applied, @textbook.gains)
  @textbook.observe(applied, @newcomer.take())
  expect @bank.gains() == @textbook.gains
}

fn Comparison.note(edit self, handover: Handover?) {
  leader = handover?.to else return
  @leaders.push(leader)
  @newcomer = @setup.gains_of(leader)
}

// A cooler's readings are mirrored, so the same steps ask the same of both processes.
fn run(setup: Setup, steps: [Step]) -> Comparison {
  textbook = Textbook {
    gains: setup.gains_of(:candidate(0)),
    seconds: setup.pace.seconds,
    integral_term: F64(setup.first_output).clamp(limits.low, limits.high),
  }

  sign = setup.process.direction
  standby = Textbook { ..textbook, inherited: textbook.integral_term }
  var comparison = Comparison { setup, bank: setup.new_bank(), textbook, standby }
  for step in steps {
    match step {
      :control(target, reading) => {
        applied = comparison.command(sign * F64(target), sign * F64(reading))
        comparison.observe(applied, sign * F64(reading))
      }
      :command(target, reading) => _ = comparison.command(sign * F64(target), sign * F64(reading))
      :observe(applied, reading) => comparison.observe(F64(applied), sign * F64(reading))
      :reset(index) => comparison.bank.reset(index) catch _ { expect index < 0 or index > 2 }
      :rule_out(index) if 0 <= index <= 2 => {
        handover = comparison.bank.rule_out(index)
        comparison.note(handover)
      }
      :rule_out(index) => { expect comparison.bank.rule_out(index) fails }
      :broken_reading => {
        expect comparison.bank.command(0.0, F64.nan()) fails :not_finite
        expect comparison.bank.observe(Sample { applied: 0.0, measurement: 1e200 }) fails :too_large
        comparison.textbook.error = none  // A refused sample cancels any command.
      }
    }
  }

  comparison
}

test "commands match a textbook controller's, for calls in any order" (
  setup: Setup,
  steps: List<Step>,
) {
  // The last periods bring out any harm that the steps left behind.
  _ = run(setup, steps + List.filled(3, Step.control(1, 0)))
}

// Generated lists are short, and seldom get to the fallback and back.
test "they match over a long run, in which every controller takes over many times" {
  var rng = random.new(1), steps = List<Step>()
  for _ in 0..5000 {
    reading = rng.below(13) - 6
    steps.push(match rng.below(8) {
      0 => Step.reset(rng.below(3))
      1 => :observe(rng.below(21) - 6, reading)
      2 => :command(0, reading)
      else => :control(rng.below(13) - 6, reading)
    })
  }

  comparison =
    run(Setup { pace: each(Pace.all), process: each(Process.all), first_output: 3 }, steps)
  for controller in [Controller.fallback, :candidate(0), :candidate(1), :candidate(2)] {
    expect comparison.leaders.count(leader => leader == controller) >= 3
  }
}

test "they match when candidates are often ruled out by hand, at any point in a period" {
  var rng = random.new(1), steps = List<Step>()
  for _ in 0..5000 {
    reading = rng.below(3) - 1
    steps.push(match rng.below(10) {
      0 => Step.rule_out(rng.below(3))
      1..=3 => :reset(rng.below(3))
      4 => :observe(rng.below(21) - 6, reading)
      5 | 6 => :command(0, reading)
      else => :control(rng.below(13) - 6, reading)
    })
  }

  comparison =
    run(Setup { pace: each(Pace.all), process: each(Process.all), first_output: 3 }, steps)
  expect comparison.leaders.size >= 100 and comparison.leaders.has(:fallback)
}

test "a cooler is scored and driven exactly as its mirror image is" (
  setup: Setup,
  steps: List<Step>,
) {
  heater = run(Setup { ..setup, process: :heater }, steps)
  cooler = run(Setup { ..setup, process: :cooler }, steps)
  expect cooler.commands == heater.commands and cooler.leaders == heater.leaders
  expect cooler.bank.scores() == heater.bank.scores()
  expect cooler.bank.fallback_score() == heater.bank.fallback_score()
}

test "after any fault, a steady error takes the output off a limit within a sample" (
  setup: Setup,
  steps: List<Step>,
  faults: List<i32>,
) {
  var bank = run(setup, steps).bank
  for fault in faults { _ = control(edit bank, 0.0, F64(fault)) }

  // The first command may be a repeat, and a handover would start the count again.
  (limit, reading) = each((limits.high, 1.0), (limits.low, -1.0))
  measurement = setup.process.direction * reading
  for _ in 0..2 { _ = control(edit bank, 0.0, measurement) }
  if bank.stay() >= setup.pace.period * 2 { expect bank.command(0.0, measurement) != limit }
}
