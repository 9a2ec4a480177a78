// Reports applied outputs that the actuator can't really give.
import supervisor { Handover, Sample, Supervisor }
import ./rig { Rig, candidates, cautious, rounded, usual }

test "an impossible applied output doesn't hide an oscillation" {
  var plant = Rig([candidates[2]], 2.0)
  expect plant.bank.command(45.0, 45.0) == 6.0
  expect plant.bank.observe(Sample { applied: 65535.0, measurement: 45.0 }) is none
  plant.heat(6.0)
  plant.run(50.0, seconds: 1800)
  expect plant.handovers
    == [(37, Handover { from: :candidate(0), to: :fallback, reason: :ruled_out })]
}

test "it's scored as the limit, in a sample or a start" {
  (first, applied, scores) =
    each((60.0, 65535.0, "0.9802 0.8660 0.5694"), (65535.0, 70.0, "0.9656 0.7923 0.4610"))
  var bank = Supervisor(candidates, cautious, usual, Sample { applied: first, measurement: 45.0 })
  _ = bank.observe(Sample { applied, measurement: 45.0 })
  expect rounded(bank.scores(), 4) == scores
}
