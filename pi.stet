// A proportional-integral controller that can be run forward, from an error to an output, or
// backward, from an output to the error that would have caused it.

// The error is the target minus the measurement. If more output lowers the measurement, as in a
// cooler, the gains are negative.
pub data Gains {
  proportional: F64,  // Output for each unit of error.
  integral: F64,      // Output for each unit of error, each second.
}

// The integral term is what the controller would put out if the error were zero.
pub type Pi { proportional: F64, integral_per_sample: F64, pub readonly integral_term: F64 }

pub fn Pi.new(gains: Gains, period: Duration, integral_term: F64) -> Pi {
  Pi {
    proportional: gains.proportional,
    integral_per_sample: gains.integral * period.float_seconds(),
    integral_term,
  }
}

// Whether running it backward forgets the integral term that it started from. With no integral
// action that guess would bias it forever, and with gains of opposite signs the bias could grow.
pub fn Pi.is_reversible(self) -> Bool {
  is_direct = @integral_per_sample > 0.0 and @proportional >= 0.0
  is_reverse = @integral_per_sample < 0.0 and @proportional <= 0.0
  (is_direct or is_reverse) and @total_gain().is_finite()
}

pub fn Pi.output(self, error: F64) -> F64 { @integral_term + @total_gain() * error }

// Advances by one sample as if it had asked for the applied output, and returns the error that
// would have made it do so. It integrates that error and not the real one, so it can't wind up
// while an actuator is at its limit.
pub fn Pi.follow(edit self, applied: F64) -> F64 {
  error = (applied - @integral_term) / @total_gain()
  @integral_term += @integral_per_sample * error
  error
}

pub fn Pi.restart(edit self, integral_term: F64) { @integral_term = integral_term }

pub fn Pi.proportional_term(self, error: F64) -> F64 { @proportional * error }

// The share of an output's distance from the integral term that `follow` doesn't add to that term.
pub fn Pi.proportional_share(self) -> F64 { @proportional / @total_gain() }

fn Pi.total_gain(self) -> F64 { @proportional + @integral_per_sample }

// Whether it has these gains, for samples that are this far apart.
pub spec fn Pi.runs(self, gains: Gains, period: Duration) -> Bool {
  identical(@proportional, gains.proportional)
    and identical(@integral_per_sample, gains.integral * period.float_seconds())
}
