// Resets candidates, and checks that they still have to earn control from the fallback.
import supervisor { Gains, Sample, Settings }
import ./helpers { outperformed }
import ./rig { Rig, brisk, candidates, cautious, usual }

// The target begins at 45, and alternates with the other one every 300 seconds.
fn run_until(edit plant: Rig, end: Int, other_target: F64) {
  while plant.second < end {
    plant.run(if plant.second % 600 < 300 { 45.0 } else { other_target }, seconds: 1)
  }
}

// One wild reading rules every candidate out, and the fallback then runs until second 1200.
fn after_spike(rivals: [Gains], other_target: F64) -> Rig {
  var plant = Rig(rivals, 12.0)
  plant.control(45.0, 850.0)
  run_until(edit plant, 1200, other_target)
  expect not plant.bank.ruled_out().has(false)
  plant.handovers.clear()
  plant
}

test "a reset doesn't let a candidate with the fallback's own gains outperform it" {
  var plant = after_spike([cautious], other_target: 45.0)
  expect plant.bank.fallback_score().to_fixed(2) == "13.48"
  expect plant.bank.scores() == [plant.bank.fallback_score()]
  plant.bank.reset(0)
  cut = (plant.bank.scores()[0], plant.bank.fallback_score())
  plant.run(45.0, seconds: 3600)
  expect plant.handovers == [] and plant.bank.in_charge() == :fallback
  expect cut == (1.5, 1.5)
}

test "a better candidate earns control after a reset, in time" {
  var plant = after_spike(candidates, other_target: 50.0)
  for index in 0..3 { plant.bank.reset(index) }
  run_until(edit plant, 2400, other_target: 50.0)
  expect plant.handovers[0] == (2138, outperformed(:fallback, 0))
}

type Position = Int where 0 <= it < 3
type Call = observe(u8, u8) | reset(Position) | rule_out(Position)

test "the fallback never loses to its own gains, whatever is reset and whenever" (
  calls: List<Call>,
) {
  settings = Settings {
    ..usual,
    averaging_time: each(100ms, 3s),
    memory: each(2s, 20m),
    minimum_stay: 0s,
    margin: 0.0,
  }

  var plant = Rig([cautious, brisk, cautious], 12.0, settings)
  plant.control(45.0, 850.0)
  expect plant.bank.in_charge() == :fallback
  for call in calls {
    match call {
      :observe(applied, reading) => {
        sample = Sample { applied: F64(applied), measurement: F64(reading) }
        if plant.bank.observe(sample)?.from == :fallback { expect plant.bank.gains() != cautious }
      }
      :reset(index) => plant.bank.reset(index)
      :rule_out(index) => { expect plant.bank.rule_out(index)?.from != :fallback }
    }
  }
}
