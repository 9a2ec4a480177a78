// What the claims say about commands, repeats and the carryover.
part of supervisor

spec fn Supervisor.sensor_can_give(self, measurement: F64) -> Bool {
  measurement.is_finite() and @sensor_range.low <= measurement <= @sensor_range.high
}

pub spec fn Supervisor.output_limits(self) -> Limits { @yardstick.limits }

pub spec fn Supervisor.within_limits(self, output: F64) -> F64 {
  min(max(output, @output_limits().low), @output_limits().high)
}

pub spec fn Supervisor.integral_term(self) -> F64 { @driver.controller.integral_term }

pub spec fn Supervisor.integral_gain_per_sample(self) -> F64 {
  @gains().integral * @period.float_seconds()
}

// What a takeover still adds to a command for this error.
pub spec fn Supervisor.carryover_for(self, error: F64) -> F64 { @driver.carryover.at(error) }

pub spec fn Supervisor.inherited_error(self) -> F64 { @driver.carryover.error }

// The output of the latest sample or the start, cut to the limits.
internal spec fn Supervisor.last_output(self) -> F64 { @driver.last_applied.output }

// Whether any controller has given a command that the next sample would answer.
internal spec fn Supervisor.has_pending_command(self) -> Bool { @driver.pending is not none }

// Whether a controller is taking over, so that commands repeat the last output.
internal spec fn Supervisor.is_repeating(self) -> Bool { @driver.is_repeating }

// The output that commands repeat, or none if they don't. It's for a caller's own claims.
pub spec fn Supervisor.held_output(self) -> F64? {
  if @is_repeating() { @last_output() } else { none }
}

// Whether commands repeat that output, and then carry on with its integral term and its error.
spec fn Supervisor.repeats_last_output(self) -> Bool {
  @is_repeating()
    and identical(@integral_term(), @driver.last_applied.integral_term)
    and identical(@inherited_error(), @driver.last_applied.error)
}

// Whether a sample has answered any command, and become the last output. That's repeated after a
// handover, or a period with no command from whoever is in charge, and at no other time.
spec fn Supervisor.has_ended_period(
  self,
  earlier: Supervisor,
  applied: F64,
  handover: Handover?,
) -> Bool {
  is_taking_over = handover is not none or earlier.driver.own_command() is none
  not @has_pending_command()
    and @last_output() == @within_limits(applied)
    and @is_repeating() == is_taking_over
    and if @is_repeating() { @repeats_last_output() }
}

// Whether a sample has put its output down to the right integral term and the right error.
spec fn Supervisor.has_explained_output(
  self,
  earlier: Supervisor,
  applied: F64,
  handover: Handover?,
) -> Bool {
  reached = earlier.output_limits().nearest(applied)

  // Taking over from a period with no command starts afresh from the applied output.
  command =
    earlier.driver.pending else return @integral_term() == reached and @inherited_error() == 0.0
  was_applied = command.asked.output == reached

  // A handover between samples inherits the same, whether it came before this one or comes after.
  keeps_explanation = identical(@driver.last_applied.error, command.asked.error)
    and if was_applied {
      identical(@driver.last_applied.integral_term, command.asked.integral_term)
    }

  if command.is_interrupted { return keeps_explanation }

  // A handover at this sample inherits the error of the last command that wasn't a repeat.
  last_error = if earlier.is_repeating() { earlier.inherited_error() } else { command.error }
  inherits_error = if handover is not none { identical(@inherited_error(), last_error) }

  // If the command was applied, neither a handover nor a repeat moves the integral term.
  keeps_integral_term = if was_applied and (handover is not none or earlier.is_repeating()) {
    identical(@integral_term(), earlier.integral_term())
  }

  keeps_explanation and inherits_error and keeps_integral_term
}

// Whether a sample that ends a repeat has made the carryover what neither of the controller's terms
// explains.
spec fn Supervisor.has_set_up_carryover(
  self,
  earlier: Supervisor,
  applied: F64,
  handover: Handover?,
) -> Bool {
  if handover is none and earlier.is_repeating() and earlier.driver.own_command() is some(repeat) {
    reached = earlier.output_limits().nearest(applied)
    inherited = Carryover { output: reached - @integral_term(), error: earlier.inherited_error() }
    output = inherited.at(repeat.error) - @gains().proportional * repeat.error
    identical(@driver.carryover, Carryover { output, error: repeat.error })
  } else {
    true
  }
}

// Whether, between a repeat and the next takeover, a sample has faded the carryover at its fixed
// rate, whatever the reading.
spec fn Supervisor.has_only_faded_carryover(self, earlier: Supervisor) -> Bool {
  if @is_repeating() or earlier.is_repeating() { return true }

  share = @gains().proportional / (@gains().proportional + @integral_gain_per_sample())
  faded = earlier.driver.carryover.output * share
  left = @driver.carryover.output
  identical(@inherited_error(), earlier.inherited_error())
    and (identical(left, faded) or (left == 0.0 and faded.abs() < 1e-307))
}
