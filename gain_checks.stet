// Decides whether a bank's gains can be scored and run together.
import ./errors { SetupError }
import ./pi { Gains, Pi }

// Fails for the first controller that's at fault, beginning with the fallback.
pub fn check_bank(candidates: [Gains], fallback: Gains, period: Duration) fails SetupError {
  if not Pi(fallback, period, 0.0).is_reversible() { fail :bad_gains(:fallback) }
  for index, gains in candidates {
    if not Pi(gains, period, 0.0).is_reversible() { fail :bad_gains(:candidate(index)) }

    // One that pushes the wrong way could pin the actuator at its limit, where the data stops
    // moving and might never rule it out.
    if (gains.integral > 0.0) != (fallback.integral > 0.0) { fail :opposes_fallback(index) }
  }
}

// Whether they're finite and of one sign, with integral action at this period.
pub spec fn are_usable(gains: Gains, period: Duration) -> Bool {
  per_sample = gains.integral * period.float_seconds()
  (gains.proportional + per_sample).is_finite()
    and if per_sample > 0.0 {
      gains.proportional >= 0.0
    } else {
      per_sample < 0.0 and gains.proportional <= 0.0
    }
}
