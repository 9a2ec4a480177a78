// Gives the supervisor loads that aren't finite, or are too large.
import supervisor { Handover, Limits, ReadingError, Sample, Settings, Supervisor }
import ../helpers { rounded, ruled_out }
import ../loads { at, starting_at }
import ../rig { Rig, banded, candidates, cautious, usual }

test "a start with a broken load is a bad start, even with no boundaries" {
  load = each(F64.nan(), F64.infinity(), -F64.infinity(), 1e200, -1.1e100)
  expect starting_at(load, each(banded, usual)) fails :bad_start
}

test "a broken load doesn't hide a measurement that's outside the sensor's range" {
  var bank = starting_at(4.0, Settings { ..banded, sensor_range: Limits { low: 0.0, high: 120.0 } })
  expect bank.observe(Sample { ..at(F64.nan()), measurement: 121.0 }) fails :out_of_range
  expect bank.observe(Sample { ..at(1e200), measurement: 121.0 }) fails :out_of_range
}

test "a flow meter that fails just after a handover doesn't freeze the output" {
  var plant = Rig(candidates, 12.0, banded, temperature: 50.0)
  plant.run(50.0, seconds: 600)
  expect plant.bank.rule_out(0)?.to == :candidate(1)
  plant.flow = 6.0
  plant.stuck_load = F64.nan()
  plant.run(50.0, seconds: 1200)

  expect plant.bank.band() == 2
  expect plant.handovers == [(613, ruled_out(1, :candidate(2)))]
  expect rounded([plant.peak, plant.water.temperature, plant.powers[1799]], 2)
    == "63.18 50.00 21.00"
}

test "a sample with a broken load is accepted, and stays in the present band" {
  start = Sample { applied: 36.0, measurement: 45.0, load: 6.0 }
  var bank = Supervisor(candidates, cautious, banded, start)
  for load in [F64.nan(), F64.infinity(), -F64.infinity(), 1e200] {
    expect bank.observe(Sample { ..start, load }) is none
  }

  expect bank.band() == 1 and bank.stay() == 4s
  _ = bank.observe(Sample { ..start, load: 1e100 })
  expect bank.band() == 2
}

test "a broken load counts as no load, even with no boundaries" {
  load = each(F64.nan(), F64.infinity(), -F64.infinity(), 1e200, -1.1e100)
  var bank = starting_at(4.0, each(banded, usual)), spared = copy bank
  expect bank.observe(at(load)) == spared.observe(at(none))
  expect bank == spared
}

type Call = command(i8) | observe(u8, i8, F64?) | wild(Sample) | rule_out(u8)

test "a bank that's given broken loads acts like one that's given none in their place" (
  calls: List<Call>,
) {
  settings = Settings { ..each(banded, usual), sensor_range: Limits { low: -100.0, high: 120.0 } }
  var bank = starting_at(6.0, settings), spared = copy bank
  for call in calls {
    match call {
      :command(target) => {
        expect bank.command(F64(target), 45.0) == spared.command(F64(target), 45.0)
      }
      :observe(applied, reading, load) => {
        sample = Sample { applied: F64(applied), measurement: F64(reading), load }
        expect_same_answer(edit bank, edit spared, sample)
      }
      :wild(sample) => expect_same_answer(edit bank, edit spared, sample)
      :rule_out(index) => {
        expect bank.rule_out(index % 3) == spared.rule_out(index % 3)
      }
    }

    expect bank == spared
  }
}

fn expect_same_answer(edit bank: Supervisor, edit spared: Supervisor, sample: Sample) {
  load: F64? = if sample.load is some(value) and -1e100 <= value <= 1e100 { value } else { none }
  expect answer_to(edit bank, sample) == answer_to(edit spared, Sample { ..sample, load })
}

type Answer = accepted(Handover?) | refused(ReadingError)

fn answer_to(edit bank: Supervisor, sample: Sample) -> Answer {
  Answer.accepted(bank.observe(sample)) catch error { :refused(error) }
}
