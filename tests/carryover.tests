// Gives bad readings to a controller that has just taken over, far from its target.
import supervisor { Sample, Supervisor }
import ./rig { Rig, candidates, cautious, rounded, usual }

test "a reading that's too hot, just after a handover, doesn't turn the heater up" {
  var plant = Rig(candidates, 6.0)
  plant.run(45.0, seconds: 600)
  plant.run(65.0, seconds: 2)
  expect plant.handovers.map(((second, handover)) => (second, handover.to)) == [(600, :candidate(2))]
  plant.control(65.0, 70.0)
  plant.run(65.0, seconds: 600)
  expect rounded(plant.powers[600..605], 2) == "25.35 25.35 4.88 29.26 31.76"
  expect plant.peak.to_fixed(1) == "67.3"
}

// Runs one period, and returns the output that was applied.
fn control(edit bank: Supervisor, target: F64, measurement: F64) -> F64 {
  applied = bank.command(target, measurement)
  _ = bank.observe(Sample { applied, measurement })
  applied
}

fn commands_after_manual_control(readings: [F64]) -> List<F64> {
  cold = Sample { applied: 0.0, measurement: 20.0 }
  var bank = Supervisor([candidates[2]], cautious, usual, cold)
  _ = bank.observe(cold)
  readings.map(reading => control(edit bank, 50.0, reading))
}

test "nor do readings on target, just after manual control" {
  expect rounded(commands_after_manual_control([20.0, 20.0, 50.0, 20.0, 20.0]), 2)
    == "0.00 3.75 0.18 10.90 14.65"
  expect commands_after_manual_control([20.0, 20.0, 50.0, 50.0, 50.0, 20.0])[5].to_fixed(2) == "17.23"
}
