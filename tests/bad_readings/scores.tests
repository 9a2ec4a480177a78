// Checks what an impossible measurement does to the scores, with and without a sensor's range.
import supervisor { Sample }
import ../helpers { ruled_out }
import ../rig { Rig, brisk, candidates, ranged, usual }

test "an impossible reading under manual control only shields a candidate if there's no range" {
  (settings, second) = each((ranged, 35), (usual, 1641))
  var plant = Rig([brisk], 2.0, settings)
  _ = plant.bank.observe(Sample { applied: 6.0, measurement: 65535.0 }) catch _ { none }
  plant.heat(6.0)
  plant.run(50.0, seconds: 1800)
  expect plant.handovers == [(second, ruled_out(0, :fallback))]
}

test "an impossible reading under automatic control rules nobody out" {
  var plant = Rig(candidates, 12.0, ranged)
  plant.control(45.0, 850.0) catch _ { plant.heat(0.0) }
  plant.run(45.0, seconds: 600)
  expect plant.bank.ruled_out() == [false, false, false]
}
