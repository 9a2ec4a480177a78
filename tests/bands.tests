// Moves between bands, and checks what each one keeps.
import supervisor { Handover, NoSuchBand, NoSuchCandidate, Sample, Settings, Supervisor }
import ./helpers { outperformed, rounded, ruled_out }
import ./rig { Rig, banded, candidates, cautious, usual }

const nobody = [false, false, false]
const everybody = [true, true, true]

fn rest_at(load: F64) -> Sample { Sample { applied: 36.0, measurement: 45.0, load } }

// One wild reading rules every candidate out in band 2.
fn after_spike(settings: Settings = banded) -> Supervisor {
  var bank = Supervisor(candidates, cautious, settings, rest_at(12.0))
  expect bank.observe(Sample { applied: 0.0, measurement: 850.0, load: 12.0 })
    == ruled_out(0, :fallback)
  bank
}

test "a new band begins with no scores and nobody ruled out, and the old one keeps its own" {
  var bank = after_spike()
  expect rounded(bank.scores(), 2) == "36.59 36.59 36.59"
  expect bank.fallback_score().to_fixed(2) == "36.59"
  left = (bank.scores(), bank.fallback_score())

  expect bank.observe(rest_at(6.0)) is none
  expect bank.in_charge() == :fallback and bank.ruled_out() == nobody
  expect bank.scores() == [0.0, 0.0, 0.0] and bank.fallback_score() == 0.0
  expect (bank.scores_in(2), bank.fallback_score_in(2)) == left
  expect bank.ruled_out_in(2) == everybody
  expect bank.scores_in(0) == [0.0, 0.0, 0.0] and bank.fallback_score_in(0) == 0.0
  expect bank.ruled_out_in(0) == nobody
}

test "the fallback keeps control in a new band while nobody has a margin there" {
  var bank = after_spike()
  for _ in 0..120 { expect bank.observe(rest_at(6.0)) is none }
  expect bank.in_charge() == :fallback and bank.stay() == 120s
}

test "a candidate that's ruled out in the new band loses control at once, with no bump" {
  var bank = Supervisor(candidates[2..], cautious, banded, rest_at(6.0))
  step = Sample { ..rest_at(6.0), applied: 46.0 }
  expect bank.observe(step) is none  // This gives the candidate a margin in band 1.
  for _ in 0..120 { expect bank.observe(rest_at(12.0)) is none }
  expect bank.observe(Sample { applied: 0.0, measurement: 850.0 })?.to == :fallback

  for _ in 0..29 { expect bank.observe(step) is none }
  expect bank.observe(step) == outperformed(:fallback, 0)

  applied = bank.command(50.0, 45.0)
  expect bank.observe(Sample { ..rest_at(12.0), applied }) == ruled_out(0, :fallback)
  expect bank.command(90.0, 45.0) == applied
}

test "only a band that exists can be read" {
  bank = after_spike()
  band = each(-1, 3, Int.min_value(), Int.max_value())
  expect bank.scores_in(band) fails NoSuchBand { .. }
  expect bank.fallback_score_in(band) fails NoSuchBand { .. }
  expect bank.ruled_out_in(band) fails NoSuchBand { .. }
}

expect after_spike().scores_in(3) fails NoSuchBand { band: 3 }

test "a reset is of the present band, unless it names another" {
  var bank = after_spike()
  _ = bank.observe(rest_at(6.0))
  before = copy bank
  bank.reset(1)
  expect bank == before

  bank.reset_in(2, 1)
  expect bank.ruled_out_in(2) == [true, false, true]
  expect rounded(bank.scores_in(2), 2) == "36.59 1.50 36.59" and bank.fallback_score_in(2) == 1.5
  expect bank.band() == 1 and bank.in_charge() == :fallback
}

test "a candidate that's out in two bands is only let back into the one that's reset" {
  var bank = after_spike(Settings { ..banded, settling_time: 0s })
  _ = bank.observe(Sample { applied: 0.0, measurement: 850.0, load: 6.0 })
  before = copy bank
  (named, other) = each((1, 2), (2, 1))
  bank.reset_in(named, 0)
  expect bank.ruled_out_in(named) == [false, true, true] and bank.ruled_out_in(other) == everybody
  expect bank.scores_in(other) == before.scores_in(other)
  expect bank.fallback_score_in(other) == before.fallback_score_in(other)
}

test "a band that doesn't exist comes before a candidate that doesn't" {
  var bank = after_spike()
  expect bank.reset_in(-1, 7) fails NoSuchBand { band: -1 }
  expect bank.reset_in(3, 0) fails NoSuchBand { band: 3 }
  expect bank.reset_in(0, 7) fails NoSuchCandidate { index: 7 }
  expect bank.reset_in(2, -1) fails NoSuchCandidate { index: -1 }
  expect bank == after_spike()
}

type Position = Int where 0 <= it < 3

type Call =
  | control(Position, i8)
  | reset(Position)
  | reset_in(Position, Position)
  | rule_out(Position)
  | rule_out_in(Position, Position)

// Runs one period in that band, and checks that a handover there doesn't bump the output.
fn control_in(edit bank: Supervisor, band: Position, measurement: F64) {
  applied = bank.command(45.0, measurement)
  if bank.observe(Sample { applied, measurement, load: [2.0, 6.0, 12.0][band] }) is not none {
    expect bank.command(90.0, 45.0) == applied
  }
}

test "no call touches another band, or leaves a candidate in charge where it's out" (
  calls: List<Call>,
) {
  settings = Settings { ..banded, settling_time: each(0s, 1s), minimum_stay: each(0s, 2s) }
  var bank = Supervisor(candidates, cautious, settings, rest_at(12.0))
  for call in calls {
    before = copy bank
    match call {
      :control(band, error) => control_in(edit bank, band, 45.0 + F64(error))
      :reset(index) => bank.reset(index)
      :reset_in(band, index) => bank.reset_in(band, index)
      :rule_out(index) => _ = bank.rule_out(index)
      :rule_out_in(band, index) => _ = bank.rule_out_in(band, index)
    }

    if bank.in_charge() is :candidate(index) { expect not bank.ruled_out_in(bank.band())[index] }
    touched = match call {
      :reset_in(band, _) | :rule_out_in(band, _) => Int(band)
      else => bank.band()
    }

    for other in 0..3 {
      if other == touched { continue }
      expect bank.scores_in(other) == before.scores_in(other)
      expect bank.fallback_score_in(other) == before.fallback_score_in(other)
      expect bank.ruled_out_in(other) == before.ruled_out_in(other)
    }
  }
}

// The flow alternates between 12 and 2 every half hour. This returns the total error.
fn run_until(edit plant: Rig, end: Int) -> F64 {
  var total_error = 0.0
  while plant.second < end {
    plant.flow = if plant.second % 3600 < 1800 { 12.0 } else { 2.0 }
    target = if plant.second % 600 < 300 { 50.0 } else { 45.0 }
    total_error += (target - plant.water.temperature).abs()
    plant.run(target, seconds: 1)
  }

  total_error
}

test "a heater whose flow keeps dropping gets the candidate that suits each flow" {
  var plant = Rig(candidates, 12.0, banded)
  expect (run_until(edit plant, 14400) / 14400.0).to_fixed(2) == "0.72"
  expect plant.bank.ruled_out_in(0) == [false, true, true]
  expect plant.bank.ruled_out_in(1) == nobody and plant.bank.ruled_out_in(2) == nobody

  won = outperformed(:candidate(0), 2)
  lost = ruled_out(2, :candidate(0))
  expect plant.handovers == [
    (29, won),
    (1933, Handover { ..lost, reason: :outperformed }),
    (3600, won),
    (5400, lost),
    (7200, won),
    (9000, lost),
    (10800, won),
    (12600, lost),
  ]
}

test "ruling two out by hand at the low flow saves finding that they oscillate there" {
  var plant = Rig(candidates, 12.0, banded)
  for index in [1, 2] { expect plant.bank.rule_out_in(0, index) is none }
  expect (run_until(edit plant, 14400) / 14400.0).to_fixed(2) == "0.73"

  won = outperformed(:candidate(0), 2)
  lost = ruled_out(2, :candidate(0))
  expect plant.handovers == [
    (29, won),
    (1800, lost),
    (3600, won),
    (5400, lost),
    (7200, won),
    (9000, lost),
    (10800, won),
    (12600, lost),
  ]
}

test "the low flow rules two out once it has settled, and its return doesn't bump the output" {
  var plant = Rig(candidates, 12.0, banded)
  _ = run_until(edit plant, 1934)
  expect plant.bank.ruled_out_in(0) == nobody
  _ = run_until(edit plant, 1935)
  expect plant.bank.ruled_out_in(0) == [false, true, true]

  _ = run_until(edit plant, 5400)
  command = plant.bank.command(50.0, plant.water.temperature)
  _ = run_until(edit plant, 5401)
  expect plant.bank.command(50.0, plant.water.temperature) == command
}

test "without bands, the first drop rules everybody out for good" {
  var plant = Rig(candidates, 12.0, usual)
  early_error = run_until(edit plant, 1811)
  expect plant.bank.ruled_out() == everybody
  expect ((early_error + run_until(edit plant, 14400)) / 14400.0).to_fixed(2) == "2.06"
}
