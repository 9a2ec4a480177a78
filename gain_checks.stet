// Decides whether a bank's gains can be scored and run together.
import ./errors { SetupError }
import ./pi { Gains, Pi }

// Fails for the first controller that's at fault, beginning with the fallback.
pub fn check_bank(candidates: [Gains], fallback: Gains, period: Duration) fails SetupError {
  claim succeeds == is_valid_bank(candidates, fallback, period)

  if not Pi(fallback, period, 0.0).is_reversible() { fail :bad_gains(:fallback) }
  for index, gains in candidates {
    if not Pi(gains, period, 0.0).is_reversible() { fail :bad_gains(:candidate(index)) }

    // One that pushes the wrong way could pin the actuator at its limit, where the data stops
    // moving and might never rule it out.
    if (gains.integral > 0.0) != (fallback.integral > 0.0) { fail :opposes_fallback(index) }
  }
}

// Whether every controller is usable, and they all act in the same direction.
pub spec fn is_valid_bank(candidates: [Gains], fallback: Gains, period: Duration) -> Bool {
  are_usable(fallback, period) and every gains in candidates {
    are_usable(gains, period) and (gains.integral > 0.0) == (fallback.integral > 0.0)
  }
}

// Whether they're finite and of one sign, with integral action at this period.
spec fn are_usable(gains: Gains, period: Duration) -> Bool {
  per_sample = gains.integral * period.float_seconds()
  (gains.proportional + per_sample).is_finite()
    and if per_sample > 0.0 {
      gains.proportional >= 0.0
    } else {
      per_sample < 0.0 and gains.proportional <= 0.0
    }
}
