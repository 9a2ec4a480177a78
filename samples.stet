// Decides whether a reported sample can be used, and what it counts as.
import ./errors { ReadingError, SetupError }
import ./limits { Limits }
import ./tuning { Settings }

pub data Sample {
  applied: F64,       // The output that was sent to the actuator.
  measurement: F64,   // The reading that was taken just before that output was applied.
  load: F64? = none,  // The load on the process, such as a heater's flow, if it was measured.
}

// The bound on a sample's output, measurement and load. Scores square the distances between
// readings, which overflows from about 1e154. If a sample that only just fit were accepted, the way
// back from it could overflow. Every ordinary sample would then be refused for good, since only an
// accepted one moves the targets. The gap leaves room to divide by a gain and the tolerance.
const largest_reading = 1e100

// Returns what the sample counts as: its output is cut to the limits, and a broken load is dropped.
pub fn checked(reported: Sample, sensor_range: Limits, output_limits: Limits) -> Sample
    fails ReadingError {
  Sample { applied, measurement, load } = reported
  if not (applied.is_finite() and measurement.is_finite()) { fail :not_finite }
  if not sensor_range.has(measurement) { fail :out_of_range }
  if not (is_in_bounds(applied) and is_in_bounds(measurement)) { fail :too_large }

  Sample {
    // The actuator can't give an output beyond its limits. To the scores, one would look like a
    // huge move of the target, which hides bad tracking.
    applied: output_limits.nearest(applied),
    measurement,
    // Control doesn't need the load. If a broken one had its sample refused, integral action would
    // stop while commands went on succeeding.
    load: if load is some(value) and is_in_bounds(value) { value } else { none },
  }
}

// A start is checked like any sample, but its load can't be broken. If there are boundaries, the
// load picks the first band, so it can't be missing either.
pub fn checked_start(reported: Sample, settings: Settings) -> Sample fails SetupError {
  start = checked(reported, settings.sensor_range, settings.output_limits) catch _ {
    fail :bad_start
  }

  has_broken_load = reported.load is not none and start.load is none
  lacks_needed_load = reported.load is none and not settings.boundaries.is_empty()
  if has_broken_load or lacks_needed_load { fail :bad_start }
  start
}

// A number that isn't finite is out of bounds too.
fn is_in_bounds(reading: F64) -> Bool { reading.abs() <= largest_reading }

pub spec fn is_valid_start(start: Sample, settings: Settings) -> Bool {
  start.applied.abs() <= 1e100
    and start.measurement.abs() <= 1e100
    and settings.sensor_range.low <= start.measurement <= settings.sensor_range.high
    and if start.load is some(load) { load.abs() <= 1e100 } else { settings.boundaries.is_empty() }
}
