// The settings of a supervisor, and the values that each may have.

pub data Settings {
  // The time between samples. It's more than zero.
  period: Duration,
  // How long data takes to fade to 37% of its weight in a score. It's more than zero.
  memory: Duration,
  // The error that's acceptable while the target holds still, in the measurement's units. It's more
  // than zero.
  tolerance: F64,
  // How long a controller keeps control, unless it's ruled out.
  minimum_stay: Duration,
  // How much lower a rival's score has to be for a voluntary switch.
  margin: F64 = 0.1,
  // A candidate that scores more than this is ruled out. With infinity, none ever is.
  score_limit: F64 = 2.0,
  // The error that's as bad as moving the output by one unit in one sample.
  effort_weight: F64 = 0.0,
}

pub table Setting | requirement: Str {
  period          | "more than zero"
  memory          | "more than zero"
  tolerance       | "more than zero, with a square that's finite and more than zero"
  minimum_stay    | "zero or more"
  margin          | "zero or more"
  score_limit     | "zero or more"
  effort_weight   | "finite, and zero or more"
}

// Each test is of what's allowed, so that a NaN doesn't pass.
pub fn first_invalid(settings: Settings) -> Setting? {
  squared_tolerance = settings.tolerance * settings.tolerance
  if not (settings.period > 0s) { return :period }
  if not (settings.memory > 0s) { return :memory }
  if not (settings.tolerance > 0.0 and 0.0 < squared_tolerance < F64.infinity()) {
    return :tolerance
  }

  if not (settings.minimum_stay >= 0s) { return :minimum_stay }
  if not (settings.margin >= 0.0) { return :margin }
  if not (settings.score_limit >= 0.0) { return :score_limit }
  if not (0.0 <= settings.effort_weight < F64.infinity()) { return :effort_weight }
  none
}
