// Checks that ordinary readings are still accepted after wild ones.
import supervisor { Gains, Sample, Settings, Supervisor }
import ../helpers { control, no_limits }
import ../model
import ../rig { brisk, candidates, cautious, rest, usual }

test "no wild sample stops any band from accepting ordinary ones" (wild: List<Sample>) {
  output_limits = each(model.settings.output_limits, no_limits)
  chosen = Settings { ..model.with_bands, output_limits, settling_time: each(0s, 700ms) }
  var bank = Supervisor(model.rivals, model.fallback, chosen, Sample { ..model.start, load: 3.0 })
  _ = bank.observe(Sample { applied: each(4.0, 1e100), measurement: each(20.0, -1e100) })
  for sample in wild {
    _ = bank.observe(sample) catch _ { none }
  }

  for load in [0.0, 3.0, 7.0] {
    for _ in 0..5 { expect bank.observe(Sample { ..model.start, load }) succeeds }
  }
}

test "no wild reading stops it from accepting ordinary ones afterward" (target: F64, wild: Sample) {
  var bank = Supervisor(model.rivals, model.fallback, model.settings, model.start)
  _ = bank.command(target, wild.measurement) catch _ { 0.0 }
  _ = bank.observe(wild) catch _ { none }

  for _ in 0..5 {
    expect 0.0 <= bank.command(20.0, 20.0) <= 8.0
    _ = bank.observe(model.start)
  }
}

test "an output that only just fits the arithmetic doesn't lock ordinary samples out" {
  var bank = Supervisor(model.rivals, model.fallback, model.settings, model.start)
  expect bank.observe(Sample { ..model.start, applied: 1.8e153 }) fails :too_large
  expect bank.observe(model.start) is none
}

// Generated floats seldom land in the narrow band just short of an overflow, so this walks there.
test "there's a way back from every point of a runaway" {
  (output_scale, reading_scale) = each((1.0, 0.0), (0.0, 1.0), (1.0, -1.0))
  growth = each(1.1, -1.1)
  chosen = Settings {
    ..model.settings,
    output_limits: each(model.settings.output_limits, no_limits),
  }

  var bank = Supervisor(model.rivals, model.fallback, chosen, model.start), size = 1.0
  while size.is_finite() {
    wild = Sample { applied: output_scale * size, measurement: reading_scale * size }
    _ = bank.observe(wild) catch :too_large { none }
    var recovering = copy bank
    expect recovering.observe(model.start) succeeds
    size *= growth
  }
}

test "a wild reading on taking over doesn't lock out a bank that has no limits" {
  var bank = Supervisor([], brisk, Settings { ..usual, output_limits: no_limits }, rest)
  _ = bank.observe(rest)
  expect control(edit bank, rest.measurement, 1e100) == rest.applied
  expect control(edit bank, rest.measurement, rest.measurement) == rest.applied
}

test "a sample that would overflow is refused in a pause too, and locks nothing out" {
  full = Sample { applied: 100.0, measurement: 45.0 }
  var bank = Supervisor(candidates, cautious, Settings { ..usual, tolerance: 1e-60 }, full)
  for _ in 0..100 { _ = bank.observe(full) }
  expect bank.observe(Sample { ..full, measurement: -1e100 }) fails :too_large
  expect bank.observe(Sample { ..full, applied: 50.0 }) succeeds
}

test "an output far beyond the limit can't overflow a score, and locks nothing out" {
  faint = Gains { proportional: 0.0, integral: 1e-60 }
  full = Sample { applied: 100.0, measurement: 45.0 }
  var bank = Supervisor([faint], cautious, usual, full)
  for _ in 0..100 { _ = bank.observe(full) }
  expect bank.observe(Sample { ..full, applied: 1e100 }) is none
  expect bank.observe(Sample { ..full, applied: 50.0 }) succeeds
}
