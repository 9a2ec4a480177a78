// The settings of a supervisor, and the values that each may have.
import ./limits { Limits }

pub data Settings {
  // The time between samples.
  period: Duration,
  // The actuator's range. Commands stay inside it, and scores allow for outputs that it cut short.
  output_limits: Limits,
  // The span that errors are averaged over. Start with the time that the process takes to settle.
  // Scoring pauses once the output has been at one limit for half of this.
  averaging_time: Duration,
  // How long a bad score takes to fade by about 60%. Start with ten times the averaging time.
  memory: Duration,
  // The error that's acceptable while the target holds still, in the measurement's units. It has to
  // cover noise and ordinary changes of load, or they'll rule out good candidates.
  tolerance: F64,
  // How long a controller keeps control, unless it's ruled out.
  minimum_stay: Duration,
  // How much lower a rival's score has to be for a voluntary switch.
  margin: F64 = 0.1,
  // A candidate that scores more than this is ruled out. With infinity, none ever is.
  score_limit: F64 = 1.5,
  // The measurements that the sensor can really give. Any other is refused.
  sensor_range: Limits = Limits { low: -F64.infinity(), high: F64.infinity() },
  // The loads at which one band ends and the next begins, lowest first.
  boundaries: List<F64> = [],
  // How far past a boundary the load has to go to leave its band.
  deadband: F64 = 0.0,
  // How long scoring pauses after a change of band. If it's none, it's the averaging time.
  settling_time: Duration? = none,
}

pub table Setting | requirement: Str {
  period          | "more than zero"
  output_limits   | "a range whose low end is below its high end"
  averaging_time  | "more than zero"
  memory          | "more than zero"
  tolerance       | "more than zero, with a square that's finite and more than zero"
  minimum_stay    | "zero or more"
  margin          | "zero or more"
  score_limit     | "zero or more"
  sensor_range    | "a range whose low end is below its high end"
  boundaries      | "a list of finite loads, strictly rising"
  deadband        | "finite, and zero or more"
  settling_time   | "zero or more"
}

// Each test is of what's allowed, so that a NaN doesn't pass.
pub fn first_invalid(settings: Settings) -> Setting? {
  squared_tolerance = settings.tolerance * settings.tolerance
  if not (settings.period > 0s) { return :period }
  if not (settings.output_limits.low < settings.output_limits.high) { return :output_limits }
  if not (settings.averaging_time > 0s) { return :averaging_time }
  if not (settings.memory > 0s) { return :memory }
  if not (settings.tolerance > 0.0 and 0.0 < squared_tolerance < F64.infinity()) {
    return :tolerance
  }

  if not (settings.minimum_stay >= 0s) { return :minimum_stay }
  if not (settings.margin >= 0.0) { return :margin }
  if not (settings.score_limit >= 0.0) { return :score_limit }
  if not (settings.sensor_range.low < settings.sensor_range.high) { return :sensor_range }
  if not are_finite_and_rising(settings.boundaries) { return :boundaries }
  if not (0.0 <= settings.deadband < F64.infinity()) { return :deadband }
  if settings.settling_time is some(time) and time < 0s { return :settling_time }
  none
}

fn are_finite_and_rising(loads: [F64]) -> Bool {
  for index, load in loads {
    if not (load.is_finite() and (index == 0 or loads[index - 1] < load)) { return false }
  }

  true
}

pub spec fn are_valid(settings: Settings) -> Bool {
  settings.period > 0s
    and settings.output_limits.low < settings.output_limits.high
    and settings.averaging_time > 0s
    and settings.memory > 0s
    and settings.tolerance > 0.0
    and 0.0 < settings.tolerance * settings.tolerance < F64.infinity()
    and settings.minimum_stay >= 0s
    and settings.margin >= 0.0
    and settings.score_limit >= 0.0
    and settings.sensor_range.low < settings.sensor_range.high
    and every boundary in settings.boundaries { boundary.is_finite() }
    and every i in 1..settings.boundaries.size {
      settings.boundaries[i - 1] < settings.boundaries[i]
    }
    and settings.deadband.is_finite()
    and settings.deadband >= 0.0
    and (settings.settling_time else settings.averaging_time) >= 0s
}
