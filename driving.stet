// Runs the controller that's in charge, and starts it from the output that it inherits.
import ./pi { Gains, Pi }
import ./scoring { Limits }

// A driver that has just taken over repeats the last applied output for one sample. It then sets
// its integral term to whatever explains that output, and carries on from there.
pub type Driver {
  pub readonly controller: Pi,
  pub readonly held_output: F64?,
  // The error that the latest command was for, if there has been one since the last sample.
  pub readonly commanded_error: F64? = none,
}

// Begins as if the controller had been holding the process on target with this output.
pub fn Driver.at_rest(gains: Gains, period: Duration, applied: F64) -> Driver {
  Driver { controller: Pi(gains, period, applied), held_output: none }
}

pub fn Driver.taking_over(gains: Gains, period: Duration, applied: F64) -> Driver {
  Driver { controller: Pi(gains, period, applied), held_output: applied }
}

// Returns the output to apply, or none if the error is so large that it would overflow.
pub fn Driver.command(edit self, error: F64) -> F64? {
  output = @controller.output(error)
  if not output.is_finite() { return none }
  @commanded_error = error
  @held_output else output
}

// Ends a sample. If no command was asked for, someone else chose the output, so the next command
// has to take over from them.
pub fn Driver.follow(edit self, applied: F64, limits: Limits) {
  error = @commanded_error.take() else {
    @controller.align(applied, 0.0)
    @held_output = applied
    return
  }

  if @held_output.take() is none {
    _ = @controller.follow(applied)
    @controller.unwind(error, limits.low, limits.high)
  } else {
    @controller.align(applied, error)
  }
}
