// Reports applied outputs that the actuator can't really give.
import supervisor { Limits, Sample, Settings, Supervisor }
import ../helpers { control, rounded, ruled_out }
import ../rig { Rig, brisk, candidates, cautious, rest, usual }
import ../small_bank { quick, soft, steady }

test "an impossible applied output doesn't hide an oscillation" {
  var plant = Rig([brisk], 2.0)
  expect plant.bank.command(45.0, 45.0) == 6.0
  expect plant.bank.observe(Sample { applied: 65535.0, measurement: 45.0 }) is none
  plant.heat(6.0)
  plant.run(50.0, seconds: 1800)
  expect plant.handovers == [(37, ruled_out(0, :fallback))]
}

test "it's scored as the limit, in a sample or a start" {
  (first, applied, scores) =
    each((60.0, 65535.0, "0.9802 0.8660 0.5694"), (65535.0, 70.0, "0.9656 0.7923 0.4610"))
  var bank = Supervisor(candidates, cautious, usual, Sample { applied: first, measurement: 45.0 })
  _ = bank.observe(Sample { applied, measurement: 45.0 })
  expect rounded(bank.scores(), 4) == scores
}

test "a wild report of the applied output doesn't wind the controller up" {
  var bank = Supervisor([], soft, quick, steady)
  _ = bank.command(50.0, 54.0)
  _ = bank.observe(Sample { applied: 65535.0, measurement: 54.0 })
  expect control(edit bank, 50.0, 54.0) == 23.0
  expect control(edit bank, 50.0, 54.0) == 22.0
}

test "a wild report of the applied output counts for no more than the limit" {
  (report, limit) = each((65535.0, 100.0), (-65535.0, 0.0))
  var wild = Supervisor([], cautious, usual, rest), tame = copy wild
  _ = wild.command(45.0, 45.0)
  _ = wild.observe(Sample { ..rest, applied: report })
  _ = tame.command(45.0, 45.0)
  _ = tame.observe(Sample { ..rest, applied: limit })
  expect control(edit wild, 45.0, 45.0) == control(edit tame, 45.0, 45.0)
}

data Report { applied: i16, measurement: i8 }
type Call = command(i8) | observe(Report)

fn Report.sample(self) -> Sample {
  Sample { applied: F64(@applied), measurement: F64(@measurement) }
}

fn Report.cut_to(self, limits: Limits) -> Sample {
  Sample { ..@sample(), applied: F64(@applied).clamp(limits.low, limits.high) }
}

test "a bank that's told of outputs beyond a limit acts like one that's told of that limit" (
  start: Report,
  calls: List<Call>,
) {
  limits = Limits { low: each(-4.0, -F64.infinity()), high: each(12.0, F64.infinity()) }
  settings = Settings { ..usual, output_limits: limits, averaging_time: 4s }
  var bank = Supervisor(candidates, cautious, settings, start.sample())
  var spared = Supervisor(candidates, cautious, settings, start.cut_to(limits))
  expect bank == spared
  for call in calls {
    match call {
      :command(target) => {
        expect bank.command(F64(target), 0.0) == spared.command(F64(target), 0.0)
      }
      :observe(report) => {
        expect bank.observe(report.sample()) == spared.observe(report.cut_to(limits))
      }
    }

    expect bank == spared
  }
}
