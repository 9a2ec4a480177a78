// Checks which readings are refused, and with which error.
import supervisor { Sample, Supervisor }
import ../rig { Rig, candidates, cautious, ranged }
import ../small_bank { firm, quick, soft, steady }

test "both ends of the range are accepted, and neither a target nor an output is checked" {
  var bank = Rig(candidates, 12.0, ranged).bank
  measurement = each(0.0, 45.0, 120.0)
  expect bank.command(each(45.0, 500.0), measurement) succeeds
  expect bank.observe(Sample { applied: each(36.0, 500.0), measurement }) succeeds
  expect Supervisor(candidates, cautious, ranged, Sample { applied: 500.0, measurement }) succeeds
}

test "a measurement outside the range has its own error, unless it isn't finite" {
  var bank = Rig(candidates, 12.0, ranged).bank
  for measurement in [-0.001, 120.001, 65535.0, 1e200] {
    expect bank.command(45.0, measurement) fails :out_of_range
    expect bank.observe(Sample { applied: 36.0, measurement }) fails :out_of_range
  }

  for measurement in [F64.nan(), F64.infinity(), -F64.infinity()] {
    expect bank.command(45.0, measurement) fails :not_finite
    expect bank.observe(Sample { applied: 36.0, measurement }) fails :not_finite
  }

  expect bank == Rig(candidates, 12.0, ranged).bank
}

test "the call's other number comes first if it isn't finite, and last if it's too large" {
  var bank = Rig(candidates, 12.0, ranged).bank
  expect bank.command(F64.nan(), 121.0) fails :not_finite
  expect bank.observe(Sample { applied: F64.nan(), measurement: 121.0 }) fails :not_finite
  expect bank.command(-F64.max_value(), F64.max_value()) fails :out_of_range
  expect bank.observe(Sample { applied: 1e200, measurement: 121.0 }) fails :out_of_range
  expect bank.observe(Sample { applied: 1e200, measurement: 120.0 }) fails :too_large
}

test "a start outside the range is a bad start" {
  start = Sample { applied: 36.0, measurement: each(-1.0, 121.0) }
  expect Supervisor(candidates, cautious, ranged, start) fails :bad_start
}

test "a sample or a start may be as large as 1e100, and no larger" {
  sign = each(1.0, -1.0)
  largest = Sample { applied: sign * 1e100, measurement: sign * 1e100 }
  beyond = each(
    Sample { ..steady, applied: sign * 1.1e100 },
    Sample { ..steady, measurement: sign * 1.1e100 },
  )
  var bank = Supervisor([soft], firm, quick, largest)
  expect bank.observe(steady) succeeds
  expect bank.observe(largest) succeeds
  expect bank.observe(beyond) fails :too_large
  expect Supervisor([soft], firm, quick, beyond) fails :bad_start
}
