// Checks the text of each error, and of the controllers in a handover.
import supervisor { Gains, Sample, Settings, Supervisor }
import ./rig { cautious, ranged, rest }

data Setup { candidates: List<Gains>, fallback: Gains, settings: Settings, start: Sample }

fn Setup.answer(self) -> Text {
  _ = Supervisor(@candidates, @fallback, @settings, @start) catch error { return "{error}" }
  "accepted"
}

test "a setup with many faults reports its settings first, then its gains, and then its start" {
  no_integral = Gains { proportional: 1.0, integral: 0.0 }
  var setup = Setup {
    candidates: [Gains { proportional: -1.0, integral: -0.05 }, no_integral],
    fallback: no_integral,
    settings: Settings { ..ranged, period: 0s, deadband: -1.0 },
    start: Sample { applied: 36.0, measurement: 850.0 },
  }

  expect setup.answer() == "period has to be more than zero"
  setup.settings.period = 1s
  expect setup.answer() == "deadband has to be finite, and zero or more"
  setup.settings.deadband = 0.0
  expect setup.answer() == "the fallback needs finite gains of one sign, with integral action"
  setup.fallback = cautious
  expect setup.answer() == "candidate 0 acts in the opposite direction to the fallback"
  setup.candidates[0] = cautious
  expect setup.answer() == "candidate 1 needs finite gains of one sign, with integral action"
  setup.candidates[1] = cautious
  expect setup.answer()
    == "the starting sample isn't finite, is too large, is outside sensor_range, or needs a load"
  setup.start.measurement = 45.0
  expect setup.answer() == "accepted"
}

type Call = command(F64) | observe(F64) | reset(Int) | reset_in(Int, Int)

fn new_bank() -> Supervisor { Supervisor([cautious], cautious, ranged, rest) }

fn answer_to(call: Call) -> Text {
  var bank = new_bank()
  {
    match call {
      :command(measurement) => _ = bank.command(45.0, measurement)
      :observe(applied) => _ = bank.observe(Sample { applied, measurement: 45.0 })
      :reset(index) => bank.reset(index)
      :reset_in(band, index) => bank.reset_in(band, index)
    }
  } catch error {
    return "{error}"
  }

  "accepted"
}

test "a refused call says what was wrong" {
  expect answer_to(:command(F64.nan())) == "a reading isn't finite"
  expect answer_to(:command(850.0)) == "the measurement is outside sensor_range"
  expect answer_to(:observe(1e200)) == "a reading is so large that the arithmetic would overflow"
  expect answer_to(:reset(7)) == "there's no candidate 7"
  expect answer_to(:reset_in(3, 0)) == "there's no band 3"
}

test "a handover names its controllers" {
  var bank = new_bank()
  expect bank.rule_out(0).map(handover => "{handover.from} to {handover.to}")
    == "candidate 0 to the fallback"
}
