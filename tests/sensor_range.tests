// Gives the supervisor readings that its sensor can't really give.
import supervisor { Handover, Limits, Sample, Settings }
import ./rig { Rig, candidates, usual }

const ranged = Settings { ..usual, sensor_range: Limits { low: 0.0, high: 120.0 } }

test "an impossible reading under manual control only shields a candidate if there's no range" {
  (settings, second) = each((ranged, 35), (usual, 1642))
  var plant = Rig([candidates[2]], 2.0, settings)
  _ = plant.bank.observe(Sample { applied: 6.0, measurement: 65535.0 }) catch _ { none }
  plant.heat(6.0)
  plant.run(50.0, seconds: 1800)
  expect plant.handovers
    == [(second, Handover { from: :candidate(0), to: :fallback, reason: :ruled_out })]
}

test "an impossible reading under automatic control rules nobody out" {
  var plant = Rig(candidates, 12.0, ranged)
  plant.control(45.0, 850.0) catch _ { plant.heat(0.0) }
  plant.run(45.0, seconds: 600)
  expect plant.bank.ruled_out() == [false, false, false]
}
