// Runs the controller that's in charge, and starts it from the output that it inherits.
import ./limits { Limits }
import ./pi { Gains, Pi }

// A driver that has just taken over repeats the last applied output for one sample, and carries on
// from there. It inherits the integral term too, and a carryover makes up the difference.
pub type Driver {
  pub readonly controller: Pi,
  pub readonly carryover: Carryover = Carryover {},
  pub readonly held_output: F64? = none,
  // This controller's latest command, if it has given one since the last sample.
  pub readonly commanded: Command? = none,
  // The same for a controller that has lost control since that sample. It may yet be applied.
  pub readonly interrupted: ExplainedOutput? = none,
  // What a controller would inherit if it took over before the next sample.
  pub readonly last_applied: ExplainedOutput,
}

pub data Command { error: F64, output: F64 }

// An output, with the integral term that's in it and the error that explains the rest.
pub data ExplainedOutput { output: F64, integral_term: F64, error: F64 }

fn ExplainedOutput.at_rest(output: F64) -> ExplainedOutput {
  ExplainedOutput { output, integral_term: output, error: 0.0 }
}

// The error only explains as much as was commanded. Any more was the caller's own choice.
fn ExplainedOutput.applied_as(self, applied: F64) -> ExplainedOutput {
  if applied == @output { return ExplainedOutput { ..self, output: applied } }
  integral_term = median(@integral_term, applied, @integral_term + (applied - @output))
  ExplainedOutput { ..self, output: applied, integral_term }
}

// Output that's only there because of an error from the time of a takeover, and that comes and goes
// with that error. In the integral term, it would let a wild reading outlast itself by minutes.
pub data Carryover { output: F64 = 0.0, error: F64 = 0.0 }

// What it adds to a command for this error.
pub fn Carryover.at(self, error: F64) -> F64 {
  left = median(0.0, error, @error)
  if left == 0.0 { return 0.0 }
  if left == @error { return @output }
  @output * (left / @error)
}

fn Carryover.fade(edit self, share: F64) {
  @output *= share

  // Rounding would keep a subnormal number from ever reaching zero, and arithmetic on one is slow.
  if @output.abs() < F64.smallest_normal() { @output = 0.0 }
}

// Begins as if the controller had been holding the process on target with this output.
pub fn Driver.at_rest(gains: Gains, period: Duration, applied: F64) -> Driver {
  Driver { controller: Pi(gains, period, applied), last_applied: ExplainedOutput.at_rest(applied) }
}

// Returns the output to apply, or none if the error is so large that it would overflow.
pub fn Driver.command(edit self, error: F64, limits: Limits) -> F64? {
  wanted = @controller.output(error) + @carryover.at(error)
  if not wanted.is_finite() { return none }
  output = limits.nearest(@held_output else wanted)
  @commanded = Command { error, output }
  output
}

// Ends a sample. If no command was asked for, someone else chose the output, so the next command
// has to take over from them.
pub fn Driver.follow(edit self, applied: F64) {
  commanded = @commanded
  @end_period(applied)
  command = commanded else return @hold()
  if @held_output is none {
    _ = @controller.follow(applied)

    // With a steady error, following moved a share of the carryover into the integral term. It
    // fades by that share whatever the error, since a smaller one may only be a bad reading.
    @carryover.fade(@controller.proportional_share())
  } else {
    @hold()

    // The controller's own proportional term now explains some of what's left.
    output = @carryover.at(command.error) - @controller.proportional_term(command.error)
    @carryover = Carryover { output, error: command.error }
  }

  @held_output = none
}

// Ends a sample at which another controller takes over.
pub fn Driver.hand_over(edit self, gains: Gains, period: Duration, applied: F64) {
  @end_period(applied)
  @hand_over_now(gains, period)
}

// Has another controller take over from the latest sample, without waiting for the next.
pub fn Driver.hand_over_now(edit self, gains: Gains, period: Duration) {
  @interrupted = @last_asked()
  @commanded = none
  @hold()
  @controller = Pi(gains, period, @controller.integral_term)
}

// The latest command since the last sample, whichever controller gave it. A repeat is put down to
// the error behind the output that it repeats.
pub fn Driver.last_asked(self) -> ExplainedOutput? {
  command = @commanded else return @interrupted
  error = if @held_output is none { command.error } else { @carryover.error }
  ExplainedOutput { output: command.output, integral_term: @controller.integral_term, error }
}

fn Driver.end_period(edit self, applied: F64) {
  @last_applied = if @last_asked() is some(asked) {
    asked.applied_as(applied)
  } else {
    ExplainedOutput.at_rest(applied)
  }

  @cancel_commands()
}

// Goes on as if no controller had given a command since the last sample.
pub fn Driver.cancel_commands(edit self) {
  @commanded = none
  @interrupted = none
}

pub spec fn Driver.without_commands(self) -> Driver {
  Driver { ..self, commanded: none, interrupted: none }
}

// Splits the last applied output into an integral term and a carryover, and has commands repeat it.
fn Driver.hold(edit self) {
  ExplainedOutput { output, integral_term, error } = @last_applied
  @controller.restart(integral_term)
  @carryover = Carryover { output: output - integral_term, error }
  @held_output = output
}

fn median(a: F64, b: F64, c: F64) -> F64 { max(min(a, b), min(max(a, b), c)) }
