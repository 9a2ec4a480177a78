// Gives bad readings to a controller that has just taken over, far from its target.
import supervisor { Gains, Sample, Settings, Supervisor }
import ../helpers { control, no_limits, rounded }
import ../rig { Rig, brisk, candidates, cautious, usual }

test "a reading that's too hot, just after a handover, doesn't turn the heater up" {
  var plant = Rig(candidates, 6.0)
  plant.run(45.0, seconds: 600)
  plant.run(65.0, seconds: 2)
  expect plant.handovers.map(((second, handover)) => (second, handover.to))
    == [(600, :candidate(2))]
  plant.control(65.0, 70.0)
  plant.run(65.0, seconds: 600)
  expect rounded(plant.powers[600..605], 2) == "25.35 25.35 4.88 29.26 31.76"
  expect plant.peak.to_fixed(1) == "67.3"
}

fn commands_after_manual_control(readings: [F64]) -> List<F64> {
  cold = Sample { applied: 0.0, measurement: 20.0 }
  var bank = Supervisor([brisk], cautious, usual, cold)
  _ = bank.observe(cold)
  readings.map(reading => control(edit bank, 50.0, reading))
}

test "nor do readings on target, just after manual control" {
  expect rounded(commands_after_manual_control([20.0, 20.0, 50.0, 20.0, 20.0]), 2)
    == "0.00 3.75 0.18 10.90 14.65"
  expect commands_after_manual_control([20.0, 20.0, 50.0, 50.0, 50.0, 20.0])[5].to_fixed(2)
    == "17.23"
}

table Tuning    | proportional: F64 | integral: F64 {
  gentle        | 0.35              | 0.0175
  brisk         | 2.5               | 0.125
  patient       | 2.5               | 0.005
  integral_only | 0.0               | 0.01
}

// With no predecessor, the controller takes over from manual control.
data Takeover { from: Tuning?, to: Tuning, is_cooler: Bool, has_limits: Bool, error: i8 }

fn Takeover.gains_of(self, tuning: Tuning) -> Gains {
  sign = if @is_cooler { -1.0 } else { 1.0 }
  Gains { proportional: sign * tuning.proportional, integral: sign * tuning.integral }
}

// Returns a bank whose repeat is just over. The fallback is in charge, and nobody can replace it.
fn Takeover.run(self) -> Supervisor {
  output_limits = if @has_limits { usual.output_limits } else { no_limits }
  settings = Settings { ..usual, output_limits, score_limit: F64.infinity() }
  start = Sample { applied: 50.0, measurement: 0.0 }
  var bank = Supervisor([@gains_of(@from else @to)], @gains_of(@to), settings, start)
  _ = control(edit bank, 0.0, -F64(@error))
  expect bank.rule_out(0)?.to == :fallback
  if @from is none { _ = bank.observe(start) }
  _ = control(edit bank, 0.0, -F64(@error))
  bank
}

// Each period, integral action keeps a fixed share of any change in the output. In a period here,
// the process may move, and the sensor may give some other reading.
test "after a repeat, bad readings leave no more behind than integral action does" (
  takeover: Takeover,
  periods: List<(i8?, i16?)>,
) {
  share = takeover.to.integral / (takeover.to.proportional + takeover.to.integral)
  var bank = takeover.run(), spared = copy bank, truth = -F64(takeover.error), total_push = 0.0
  for (moved, fault) in periods + [(none, none)] {
    if moved is some(value) { truth = F64(value) }
    reading = fault.map(value => F64(value)) else truth
    gap = (control(edit bank, 0.0, reading) - control(edit spared, 0.0, truth)).abs()
    if reading == truth { expect gap <= share * total_push + 1e-9 } else { total_push += gap }
  }
}

test "a reading on target also skips that period's share of the carryover" {
  (to, shortfall) = each((Tuning.gentle, "1.26"), (Tuning.integral_only, "26.35"))
  var bank = Takeover { from: :brisk, to, is_cooler: false, has_limits: true, error: 10 }.run()
  var spared = copy bank
  _ = control(edit bank, 0.0, 0.0)
  _ = control(edit spared, 0.0, -10.0)
  expect (spared.command(0.0, -10.0) - bank.command(0.0, -10.0)).to_fixed(2) == shortfall
}
