// Gives the supervisor loads, and checks which band they leave it in.
import supervisor { Gains, Handover, Limits, ReadingError, Sample, Settings, Supervisor }
import ./helpers { rounded, ruled_out }
import ./rig { Rig, banded, candidates, cautious, usual }

fn at(load: F64?) -> Sample { Sample { applied: 60.0, measurement: 45.0, load } }

fn starting_at(load: F64?, settings: Settings = banded) -> Supervisor {
  Supervisor(candidates, cautious, settings, at(load))
}

fn bands_after(edit bank: Supervisor, loads: [F64?]) -> List<Int> {
  loads.map(load => {
    _ = bank.observe(at(load))
    bank.band()
  })
}

test "the start's load picks the first band, which is the higher one on a boundary" {
  (load, band) = each((-1e100, 0), (3.99, 0), (4.0, 1), (7.99, 1), (8.0, 2), (1e100, 2))
  bank = starting_at(load)
  expect bank.band_count() == 3 and bank.band() == band
}

test "a load has to clear the deadband to change band" {
  var bank = starting_at(4.0)
  expect bands_after(edit bank, [3.75, 3.7, 4.2, 4.25, none, 8.25, 0.0, 8.0])
    == [1, 0, 0, 1, 1, 2, 0, 2]
}

test "a deadband may be wider than a band" {
  var bank = starting_at(0.0, Settings { ..banded, deadband: 5.0 })
  expect bands_after(edit bank, [8.9, 9.0, 3.0, 2.9]) == [0, 2, 2, 0]
}

test "with no deadband, a load on a boundary is in the higher band from either side" {
  var bank = starting_at(0.0, Settings { ..usual, boundaries: [4.0, 8.0] })
  expect bands_after(edit bank, [4.0, 4.0, 9.0, 8.0, 7.99]) == [1, 1, 2, 2, 1]
}

test "a load of 4.1 clears a boundary of 4 by a deadband of 0.1, and one of 3.9 doesn't" {
  var bank = starting_at(0.0, Settings { ..banded, deadband: 0.1 })
  expect bands_after(edit bank, [4.1, 3.9]) == [1, 1]
}

test "with no boundaries there's one band, whatever the load" {
  var bank = starting_at(each(none, some(5.0)), usual)
  expect bank.band_count() == 1
  expect bands_after(edit bank, [-1e100, none, 1e100]) == [0, 0, 0]
}

test "boundaries have to be finite and strictly rising" {
  (nan, infinity) = (F64.nan(), F64.infinity())
  lists: List<List<F64>> = [
    [4.0, 4.0],
    [8.0, 4.0],
    [1.0, 3.0, 2.0],
    [infinity],
    [-infinity, 4.0],
    [nan],
  ]
  for boundaries in lists {
    expect starting_at(4.0, Settings { ..banded, boundaries }) fails :bad_setting(:boundaries)
  }
}

test "the deadband has to be finite, and zero or more" {
  deadband = each(-1.0, F64.nan(), F64.infinity())
  expect starting_at(4.0, Settings { ..banded, deadband }) fails :bad_setting(:deadband)
}

test "a start needs a load if there are boundaries" { expect starting_at(none) fails :bad_start }

test "a start with a broken load is a bad start, even with no boundaries" {
  load = each(F64.nan(), F64.infinity(), -F64.infinity(), 1e200, -1.1e100)
  expect starting_at(load, each(banded, usual)) fails :bad_start
}

test "a broken load doesn't hide a measurement that's outside the sensor's range" {
  var bank = starting_at(4.0, Settings { ..banded, sensor_range: Limits { low: 0.0, high: 120.0 } })
  expect bank.observe(Sample { ..at(F64.nan()), measurement: 121.0 }) fails :out_of_range
  expect bank.observe(Sample { ..at(1e200), measurement: 121.0 }) fails :out_of_range
}

test "a refused sample doesn't change band" {
  var bank = starting_at(12.0)
  expect bank.observe(Sample { ..at(2.0), measurement: F64.nan() }) fails :not_finite
  expect bank.band() == 2 and bank == starting_at(12.0)
}

test "nor does one that only overflows the fallback's score" {
  before = Supervisor(candidates, Gains { proportional: 0.0, integral: 1e-200 }, banded, at(12.0))
  var bank = copy before
  expect bank.observe(Sample { ..at(2.0), applied: 70.0 }) fails :too_large
  expect bank == before
}

test "a flow meter that fails just after a handover doesn't freeze the output" {
  var plant = Rig(candidates, 12.0, banded, temperature: 50.0)
  plant.run(50.0, seconds: 600)
  expect plant.bank.rule_out(0)?.to == :candidate(1)
  plant.flow = 6.0
  plant.stuck_load = F64.nan()
  plant.run(50.0, seconds: 1200)

  expect plant.bank.band() == 2
  expect plant.handovers == [(613, ruled_out(1, :candidate(2)))]
  expect rounded([plant.peak, plant.water.temperature, plant.powers[1799]], 2)
    == "63.18 50.00 21.00"
}

test "a sample with a broken load is accepted, and stays in the present band" {
  rest = Sample { applied: 36.0, measurement: 45.0, load: 6.0 }
  var bank = Supervisor(candidates, cautious, banded, rest)
  for load in [F64.nan(), F64.infinity(), -F64.infinity(), 1e200] {
    expect bank.observe(Sample { ..rest, load }) is none
  }

  expect bank.band() == 1 and bank.stay() == 4s
  _ = bank.observe(Sample { ..rest, load: 1e100 })
  expect bank.band() == 2
}

test "a broken load counts as no load, even with no boundaries" {
  load = each(F64.nan(), F64.infinity(), -F64.infinity(), 1e200, -1.1e100)
  var bank = starting_at(4.0, each(banded, usual)), spared = copy bank
  expect bank.observe(at(load)) == spared.observe(at(none))
  expect bank == spared
}

type Call = command(i8) | observe(u8, i8, F64?) | wild(Sample) | rule_out(u8)

test "a bank that's given broken loads acts like one that's given none in their place" (
  calls: List<Call>,
) {
  settings = Settings { ..each(banded, usual), sensor_range: Limits { low: -100.0, high: 120.0 } }
  var bank = starting_at(6.0, settings), spared = copy bank
  for call in calls {
    match call {
      :command(target) => {
        expect bank.command(F64(target), 45.0) == spared.command(F64(target), 45.0)
      }
      :observe(applied, reading, load) => {
        sample = Sample { applied: F64(applied), measurement: F64(reading), load }
        expect_same_answer(edit bank, edit spared, sample)
      }
      :wild(sample) => expect_same_answer(edit bank, edit spared, sample)
      :rule_out(index) => {
        expect bank.rule_out(index % 3) == spared.rule_out(index % 3)
      }
    }

    expect bank == spared
  }
}

fn expect_same_answer(edit bank: Supervisor, edit spared: Supervisor, sample: Sample) {
  load: F64? = if sample.load is some(value) and -1e100 <= value <= 1e100 { value } else { none }
  expect answer_to(edit bank, sample) == answer_to(edit spared, Sample { ..sample, load })
}

type Answer = accepted(Handover?) | refused(ReadingError)

fn answer_to(edit bank: Supervisor, sample: Sample) -> Answer {
  Answer.accepted(bank.observe(sample)) catch error { :refused(error) }
}
