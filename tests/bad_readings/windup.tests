// Checks how much of a wild measurement stays in the integral term.
import supervisor { Gains, Limits, Sample, Settings, Supervisor }
import ../helpers { rounded }
import ../rig { Rig, cautious, ranged, usual }

const integral_only = Gains { proportional: 0.0, integral: 0.01 }
const low_flow_rest = Sample { applied: 18.0, measurement: 45.0 }  // At a flow of 6.

// The sensor reads -9999 at second 0 alone. If that's refused, the heater gets 0.
fn after_wild_reading(gains: Gains, settings: Settings) -> Rig {
  var plant = Rig { ..Rig([], 6.0), bank: Supervisor([], gains, settings, low_flow_rest) }
  applied = plant.bank.command(45.0, -9999.0) catch :out_of_range { 0.0 }
  _ = plant.bank.observe(Sample { applied, measurement: -9999.0 }) catch :out_of_range { none }
  plant.heat(applied)
  plant.run(45.0, seconds: 600)
  plant
}

test "with no range, one wild reading winds up a controller that has no proportional gain" {
  (gains, commands) = each((integral_only, "100.00 100.00"), (cautious, "100.00 21.90"))
  expect rounded(after_wild_reading(gains, usual).powers[..2], 2) == commands
}

expect after_wild_reading(integral_only, usual).peak.round() == 146.0

test "a range prevents that" {
  plant = after_wild_reading(integral_only, ranged)
  expect plant.powers[..2] == [0.0, 18.0] and plant.bank.stay() == 600s
  expect plant.peak.to_fixed(1) == "45.3"
}

test "with any gains, a reading leaves no more in the integral term than plain integral action" (
  proportional: u8,
  integral: u8,
  readings: List<i16>,
) {
  sign = each(1.0, -1.0)
  gains = Gains {
    proportional: sign * F64(proportional) / 50.0,
    integral: sign * (F64(integral) + 1.0) / 100.0,
  }

  output_limits = Limits { low: each(0.0, -F64.infinity()), high: each(100.0, F64.infinity()) }
  var bank =
    Supervisor([], gains, Settings { ..usual, period: 500ms, output_limits }, low_flow_rest)
  for reading in readings {
    measurement = F64(reading)
    before = bank.command(45.0, 45.0)  // On target, a command is the integral term alone.
    _ = bank.observe(Sample { applied: bank.command(45.0, measurement), measurement })
    plain = gains.integral * 0.5 * (45.0 - measurement)
    expect min(plain, 0.0) - 1e-6 <= bank.command(45.0, 45.0) - before <= max(plain, 0.0) + 1e-6
  }
}
