// Moves between bands, and checks what each one keeps.
import supervisor { Handover, NoSuchBand, Sample, Settings, Supervisor }
import ./rig { banded, candidates, cautious, rounded }

const nobody = [false, false, false]
const everybody = [true, true, true]

fn rest_at(load: F64) -> Sample { Sample { applied: 36.0, measurement: 45.0, load } }

// One wild reading rules every candidate out in band 2.
fn after_spike(settings: Settings = banded) -> Supervisor {
  var bank = Supervisor(candidates, cautious, settings, rest_at(12.0))
  expect bank.observe(Sample { applied: 0.0, measurement: 850.0, load: 12.0 })
    == Handover { from: :candidate(0), to: :fallback, reason: :ruled_out }
  bank
}

test "a new band begins with no scores and nobody ruled out, and the old one keeps its own" {
  var bank = after_spike()
  expect rounded(bank.scores(), 2) == "36.59 36.59 36.59"
  expect bank.fallback_score().to_fixed(2) == "36.59"
  left = (bank.scores(), bank.fallback_score())

  expect bank.observe(rest_at(6.0)) is none
  expect bank.in_charge() == :fallback and bank.ruled_out() == nobody
  expect bank.scores() == [0.0, 0.0, 0.0] and bank.fallback_score() == 0.0
  expect (bank.scores_in(2), bank.fallback_score_in(2)) == left
  expect bank.ruled_out_in(2) == everybody
  expect bank.scores_in(0) == [0.0, 0.0, 0.0] and bank.fallback_score_in(0) == 0.0
  expect bank.ruled_out_in(0) == nobody
}

test "the fallback keeps control in a new band while nobody has a margin there" {
  var bank = after_spike()
  for _ in 0..120 { expect bank.observe(rest_at(6.0)) is none }
  expect bank.in_charge() == :fallback and bank.stay() == 120s
}

test "a candidate that's ruled out in the new band loses control at once, with no bump" {
  var bank = Supervisor(candidates[2..], cautious, banded, rest_at(6.0))
  step = Sample { ..rest_at(6.0), applied: 46.0 }
  expect bank.observe(step) is none  // This gives the candidate a margin in band 1.
  for _ in 0..120 { expect bank.observe(rest_at(12.0)) is none }
  expect bank.observe(Sample { applied: 0.0, measurement: 850.0 })?.to == :fallback

  for _ in 0..29 { expect bank.observe(step) is none }
  expect bank.observe(step)
    == Handover { from: :fallback, to: :candidate(0), reason: :outperformed }

  applied = bank.command(50.0, 45.0)
  expect bank.observe(Sample { ..rest_at(12.0), applied })
    == Handover { from: :candidate(0), to: :fallback, reason: :ruled_out }
  expect bank.command(90.0, 45.0) == applied
}

test "only a band that exists can be read" {
  bank = after_spike()
  band = each(-1, 3, Int.min_value(), Int.max_value())
  expect bank.scores_in(band) fails NoSuchBand { .. }
  expect bank.fallback_score_in(band) fails NoSuchBand { .. }
  expect bank.ruled_out_in(band) fails NoSuchBand { .. }
}

expect after_spike().scores_in(3) fails NoSuchBand { band: 3 }
