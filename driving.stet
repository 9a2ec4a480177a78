// Runs the controller that's in charge, and starts it from the output that it inherits.
import ./pi { Gains, Pi }
import ./scoring { Limits }

// A driver that has just taken over repeats the last applied output for one sample, and carries on
// from there. It inherits the integral term too, and a carryover makes up the difference.
pub type Driver {
  pub readonly controller: Pi,
  pub readonly carryover: Carryover = Carryover {},
  pub readonly held_output: F64? = none,
  // The latest command, if there has been one since the last sample.
  pub readonly commanded: Command? = none,
}

pub data Command { error: F64, output: F64 }

// Output that's only there because of an error from the time of a takeover, and that goes as that
// error does. If it went into the integral term, a wild reading would outlast itself by minutes.
pub data Carryover { output: F64 = 0.0, error: F64 = 0.0 }

// What's left of it once the error is this one.
pub fn Carryover.at(self, error: F64) -> Carryover {
  left = median(0.0, error, @error)
  if left == 0.0 { return Carryover {} }
  if left == @error { return self }
  Carryover { output: @output * (left / @error), error: left }
}

// Begins as if the controller had been holding the process on target with this output.
pub fn Driver.at_rest(gains: Gains, period: Duration, applied: F64) -> Driver {
  Driver { controller: Pi(gains, period, applied) }
}

// Returns the output to apply, or none if the error is so large that it would overflow.
pub fn Driver.command(edit self, error: F64, limits: Limits) -> F64? {
  wanted = @controller.output(error) + @carryover.at(error).output
  if not wanted.is_finite() { return none }
  output = limits.nearest(@held_output else wanted)
  @commanded = Command { error, output }
  output
}

// Ends a sample. If no command was asked for, someone else chose the output, so the next command
// has to take over from them.
pub fn Driver.follow(edit self, applied: F64) {
  command = @commanded else return @hold(applied)
  if @held_output is none {
    _ = @controller.follow(applied)

    // Following moved a share of the carryover into the integral term.
    @carryover = @carryover.at(command.error)
    @carryover.output *= @controller.proportional_share()
  } else {
    @hold(applied)

    // The controller's own proportional term now explains some of what's left.
    output = @carryover.at(command.error).output - @controller.proportional_term(command.error)
    @carryover = Carryover { output, error: command.error }
  }

  @held_output = none
  @commanded = none
}

// Ends a sample at which another controller takes over.
pub fn Driver.hand_over(edit self, gains: Gains, period: Duration, applied: F64) {
  @hold(applied)
  @controller = Pi(gains, period, @controller.baseline)
}

// Splits the applied output into an integral term and a carryover, and has commands repeat it.
fn Driver.hold(edit self, applied: F64) {
  if @commanded.take() is some(command) {
    if applied != command.output {
      // The error only explains as much as was commanded. Any more was the caller's own choice.
      baseline = @controller.baseline
      @controller.restart(median(baseline, applied, baseline + (applied - command.output)))
    }

    error = if @held_output is none { command.error } else { @carryover.error }
    @carryover = Carryover { output: applied - @controller.baseline, error }
  } else {
    @controller.restart(applied)
    @carryover = Carryover {}
  }

  @held_output = applied
}

fn median(a: F64, b: F64, c: F64) -> F64 { max(min(a, b), min(max(a, b), c)) }
