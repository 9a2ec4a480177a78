// What the claims say about commands, repeats and the carryover.
part of supervisor

spec fn Supervisor.sensor_can_give(self, measurement: F64) -> Bool {
  measurement.is_finite() and @sensor_range.low <= measurement <= @sensor_range.high
}

pub spec fn Supervisor.output_limits(self) -> Limits { @yardstick.limits }

pub spec fn Supervisor.within_limits(self, output: F64) -> F64 {
  min(max(output, @output_limits().low), @output_limits().high)
}

pub spec fn Supervisor.integral_term(self) -> F64 { @driver.controller.integral_term }

pub spec fn Supervisor.integral_gain_per_sample(self) -> F64 {
  @gains().integral * @period.float_seconds()
}

// What a takeover still adds to a command for this error.
pub spec fn Supervisor.carryover_for(self, error: F64) -> F64 { @driver.carryover.at(error) }

pub spec fn Supervisor.inherited_error(self) -> F64 { @driver.carryover.error }

// The output of the latest sample or the start, cut to the limits.
internal spec fn Supervisor.last_output(self) -> F64 { @driver.last_applied.output }

// Whether any controller has given a command that the next sample would answer.
internal spec fn Supervisor.has_pending_command(self) -> Bool { @driver.pending is not none }

// Whether a controller is taking over, so that commands repeat the last output.
internal spec fn Supervisor.is_repeating(self) -> Bool { @driver.is_repeating }

// The output that commands repeat, or none if they don't. It's for a caller's own claims.
pub spec fn Supervisor.held_output(self) -> F64? {
  if @is_repeating() { @last_output() } else { none }
}

// Whether commands repeat that output, and then carry on with its integral term and its error.
spec fn Supervisor.repeats_last_output(self) -> Bool {
  @is_repeating()
    and identical(@integral_term(), @driver.last_applied.integral_term)
    and identical(@inherited_error(), @driver.last_applied.error)
}
