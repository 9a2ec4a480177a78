// Keeps the output at a limit, for long enough to pause the scoring.
import supervisor { Handover, Sample }
import ./rig { Rig, candidates }

test "a target just out of reach rules nobody out" {
  var plant = Rig(candidates, 20.0)  // Full power only reaches 65 degrees.
  plant.run(66.0, seconds: 600)
  plant.run(45.0, seconds: 900)
  expect plant.bank.ruled_out() == [false, false, false]
  expect plant.handovers
    == [(29, Handover { from: :candidate(0), to: :candidate(2), reason: :outperformed })]
}

test "scores stand still after half the averaging time at a limit, until the output leaves it" {
  var bank = Rig(candidates, 20.0).bank  // It starts with 60 applied.
  full = Sample { applied: 100.0, measurement: 45.0 }
  for _ in 0..59 { _ = bank.observe(full) }
  expect bank.scores()[0].to_fixed(4) == "1.2712"
  _ = bank.observe(full)
  expect bank.scores()[0].to_fixed(4) == "1.2765"

  paused = (bank.scores(), bank.fallback_score())
  for _ in 60..600 {
    _ = bank.observe(full)
    expect (bank.scores(), bank.fallback_score()) == paused
  }

  expect bank.in_charge() == :candidate(0) and bank.stay() == 600s
  _ = bank.observe(Sample { ..full, applied: 0.0 })
  expect bank.scores()[0].to_fixed(4) == "1.2754"
}
