// Gives the supervisor readings that its sensor can't really give.
import supervisor { Limits, Sample, Settings, Supervisor }
import ./helpers { ruled_out }
import ./rig { Rig, brisk, candidates, cautious, ranged, usual }

test "an impossible reading under manual control only shields a candidate if there's no range" {
  (settings, second) = each((ranged, 35), (usual, 1641))
  var plant = Rig([brisk], 2.0, settings)
  _ = plant.bank.observe(Sample { applied: 6.0, measurement: 65535.0 }) catch _ { none }
  plant.heat(6.0)
  plant.run(50.0, seconds: 1800)
  expect plant.handovers == [(second, ruled_out(0, :fallback))]
}

test "an impossible reading under automatic control rules nobody out" {
  var plant = Rig(candidates, 12.0, ranged)
  plant.control(45.0, 850.0) catch _ { plant.heat(0.0) }
  plant.run(45.0, seconds: 600)
  expect plant.bank.ruled_out() == [false, false, false]
}

test "both ends of the range are accepted, and neither a target nor an output is checked" {
  var bank = Rig(candidates, 12.0, ranged).bank
  measurement = each(0.0, 45.0, 120.0)
  expect bank.command(each(45.0, 500.0), measurement) succeeds
  expect bank.observe(Sample { applied: each(36.0, 500.0), measurement }) succeeds
  expect Supervisor(candidates, cautious, ranged, Sample { applied: 500.0, measurement }) succeeds
}

test "a measurement outside the range has its own error, unless it isn't finite" {
  var bank = Rig(candidates, 12.0, ranged).bank
  for measurement in [-0.001, 120.001, 65535.0, 1e200] {
    expect bank.command(45.0, measurement) fails :out_of_range
    expect bank.observe(Sample { applied: 36.0, measurement }) fails :out_of_range
  }

  for measurement in [F64.nan(), F64.infinity(), -F64.infinity()] {
    expect bank.command(45.0, measurement) fails :not_finite
    expect bank.observe(Sample { applied: 36.0, measurement }) fails :not_finite
  }

  expect bank == Rig(candidates, 12.0, ranged).bank
}

test "the call's other number comes first if it isn't finite, and last if it's too large" {
  var bank = Rig(candidates, 12.0, ranged).bank
  expect bank.command(F64.nan(), 121.0) fails :not_finite
  expect bank.observe(Sample { applied: F64.nan(), measurement: 121.0 }) fails :not_finite
  expect bank.command(-F64.max_value(), F64.max_value()) fails :out_of_range
  expect bank.observe(Sample { applied: 1e200, measurement: 121.0 }) fails :out_of_range
  expect bank.observe(Sample { applied: 1e200, measurement: 120.0 }) fails :too_large
}

test "a start outside the range is a bad start" {
  start = Sample { applied: 36.0, measurement: each(-1.0, 121.0) }
  expect Supervisor(candidates, cautious, ranged, start) fails :bad_start
}

test "after a fault that began between a command and its sample, it carries on from my output" {
  (safe_output, next) = each((some(0.0), 0.0), (some(36.0), 36.0), (none, 100.0))
  var bank = Rig([brisk], 12.0, ranged).bank
  expect bank.command(45.0, 45.0) == 36.0
  expect bank.observe(Sample { applied: 36.0, measurement: 850.0 }) fails :out_of_range
  expect bank.command(45.0, 850.0) fails :out_of_range
  expect bank.observe(Sample { applied: 0.0, measurement: 850.0 }) fails :out_of_range

  if safe_output is some(applied) { _ = bank.observe(Sample { applied, measurement: 20.0 }) }
  expect bank.command(45.0, 20.0) == next
}

// These reach both ends of a range of 40 to 50, and a little past them.
type Reading = Int where 38 <= it <= 52
type Action = command(i8) | observe(i8)

// Returns whether the call was accepted.
fn offer(edit bank: Supervisor, action: Action, measurement: F64) -> Bool {
  {
    match action {
      :command(target) => _ = bank.command(F64(target), measurement)
      :observe(applied) => _ = bank.observe(Sample { applied: F64(applied), measurement })
    }

    true
  } catch _ {
    false
  }
}

test "a bank with a range acts like one that was never given the readings outside it" (
  calls: List<(Action, Reading)>,
) {
  (low, high) = (each(40.0, -F64.infinity()), each(50.0, F64.infinity()))
  var bank = Rig(candidates, 12.0, Settings { ..usual, sensor_range: Limits { low, high } }).bank
  var spared = Rig(candidates, 12.0).bank, at_last_sample = copy spared
  for (action, reading) in calls {
    measurement = F64(reading)
    is_possible = low <= measurement <= high
    expect offer(edit bank, action, measurement) == is_possible
    if is_possible { expect offer(edit spared, action, measurement) }

    // Nor was it asked for the commands that a refused sample cancels.
    if action is :observe(_) {
      if is_possible { at_last_sample = spared } else { spared = copy at_last_sample }
    }
  }

  last = Sample { applied: 36.0, measurement: 45.0 }
  expect bank.observe(last) == spared.observe(last)
  expect bank.command(50.0, 45.0) == spared.command(50.0, 45.0)
  expect bank.scores() == spared.scores() and bank.fallback_score() == spared.fallback_score()
  expect bank.ruled_out() == spared.ruled_out()
  expect bank.in_charge() == spared.in_charge() and bank.stay() == spared.stay()
}
