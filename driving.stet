// Runs the controller that's in charge, and starts it from the output that it inherits.
import ./limits { Limits }
import ./pi { Gains, Pi }

// A driver that has just taken over repeats the last applied output for one sample, and carries on
// from there. It inherits the integral term too, and a carryover makes up the difference.
pub type Driver {
  pub readonly controller: Pi,
  pub readonly carryover: Carryover = Carryover {},
  // Whether commands repeat the last applied output.
  pub readonly is_repeating: Bool = false,
  // The latest command since the last sample, whichever controller gave it.
  pub readonly pending: Command? = none,
  // What a controller would inherit if it took over before the next sample.
  pub readonly last_applied: ExplainedOutput,
}

pub data Command {
  error: F64,                    // The error that it answered.
  asked: ExplainedOutput,        // A repeat is explained by the error behind what it repeats.
  is_interrupted: Bool = false,  // Whether its controller has lost control. It may yet be applied.
}

// An output, with the integral term that's in it and the error that explains the rest.
pub data ExplainedOutput { output: F64, integral_term: F64, error: F64 }

fn ExplainedOutput.at_rest(output: F64) -> ExplainedOutput {
  ExplainedOutput { output, integral_term: output, error: 0.0 }
}

// The error only explains as much as was commanded. Any more was the caller's own choice.
fn ExplainedOutput.applied_as(self, applied: F64) -> ExplainedOutput {
  // The sum below would turn an integral term of -0.0 into 0.0, and `observe` claims that a command
  // that's applied as given leaves that term the same, bit for bit.
  if applied == @output { return ExplainedOutput { ..self, output: applied } }

  integral_term = median(@integral_term, applied, @integral_term + (applied - @output))
  ExplainedOutput { ..self, output: applied, integral_term }
}

// The part of the output that the error explains.
fn ExplainedOutput.carryover(self) -> Carryover {
  Carryover { output: @output - @integral_term, error: @error }
}

// Output that's only there because of an error from the time of a takeover, and that comes and goes
// with that error. In the integral term, it would let a wild reading outlast itself by minutes.
pub data Carryover { output: F64 = 0.0, error: F64 = 0.0 }

// What it adds to a command for this error.
pub fn Carryover.at(self, error: F64) -> F64 {
  left = median(0.0, error, @error)
  if left == 0.0 { return 0.0 }
  if left == @error { return @output }
  @output * (left / @error)
}

fn Carryover.fade(edit self, share: F64) {
  @output *= share

  // Rounding would keep a subnormal number from ever reaching zero, and arithmetic on one is slow.
  if @output.abs() < F64.smallest_normal() { @output = 0.0 }
}

// Begins as if the controller had been holding the process on target with this output.
pub fn Driver.at_rest(gains: Gains, period: Duration, applied: F64) -> Driver {
  Driver { controller: Pi(gains, period, applied), last_applied: ExplainedOutput.at_rest(applied) }
}

// Returns the output to apply, or none if the error is so large that it would overflow.
pub fn Driver.command(edit self, error: F64, limits: Limits) -> F64? {
  wanted = @controller.output(error) + @carryover.at(error)
  if not wanted.is_finite() { return none }
  output = limits.nearest(if @is_repeating { @last_applied.output } else { wanted })
  asked = ExplainedOutput {
    output,
    integral_term: @controller.integral_term,
    error: if @is_repeating { @carryover.error } else { error },
  }

  @pending = Command { error, asked }
  output
}

// Goes on as if no controller had given a command since the last sample.
pub fn Driver.cancel_commands(edit self) { @pending = none }

// Ends a period at whose sample control stays where it is.
pub fn Driver.follow(edit self, applied: F64) {
  command = @own_command()
  @end_period(applied)
  match command {
    // The output was set by hand or by the previous controller, so this one has to take over.
    none => @begin_repeat()
    some(repeat) if @is_repeating => @end_repeat(repeat.error)
    some(_) => @integrate(applied)
  }
}

// Ends a period at whose sample another controller takes over.
pub fn Driver.hand_over(edit self, gains: Gains, period: Duration, applied: F64) {
  @end_period(applied)
  @hand_over_now(gains, period)
}

// Has another controller take over from the latest sample, without waiting for the next.
pub fn Driver.hand_over_now(edit self, gains: Gains, period: Duration) {
  if edit @pending is some(command) { command.is_interrupted = true }
  @controller = Pi(gains, period, @last_applied.integral_term)
  @begin_repeat()
}

// The pending command, if the controller that's now in charge gave it.
pub fn Driver.own_command(self) -> Command? {
  command = try @pending
  if command.is_interrupted { none } else { command }
}

fn Driver.end_period(edit self, applied: F64) {
  @last_applied = match @pending {
    some(command) => command.asked.applied_as(applied)
    none => ExplainedOutput.at_rest(applied)
  }

  @pending = none
}

fn Driver.begin_repeat(edit self) {
  @controller.restart(@last_applied.integral_term)
  @carryover = @last_applied.carryover()
  @is_repeating = true
}

// From here the controller's own proportional term explains some of the output, and the carryover
// only has to make up the rest.
fn Driver.end_repeat(edit self, error: F64) {
  @controller.restart(@last_applied.integral_term)
  output = @last_applied.carryover().at(error) - @controller.proportional_term(error)
  @carryover = Carryover { output, error }
  @is_repeating = false
}

fn Driver.integrate(edit self, applied: F64) {
  _ = @controller.follow(applied)

  // With a steady error, following moved a share of the carryover into the integral term. It fades
  // by that share whatever the error, since a smaller one may only be a bad reading.
  @carryover.fade(@controller.proportional_share())
}

fn median(a: F64, b: F64, c: F64) -> F64 { max(min(a, b), min(max(a, b), c)) }

pub spec fn Driver.without_commands(self) -> Driver { Driver { ..self, pending: none } }

// How a command for this error would explain its output.
pub spec fn Driver.explain(self, output: F64, error: F64) -> ExplainedOutput {
  ExplainedOutput {
    output,
    integral_term: @controller.integral_term,
    error: if @is_repeating { @carryover.error } else { error },
  }
}
