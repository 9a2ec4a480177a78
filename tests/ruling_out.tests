// Rules candidates out by hand.
import supervisor { NoSuchBand, NoSuchCandidate, Sample, Settings, Supervisor }
import ./helpers { outperformed, rounded, ruled_out }
import ./rig { banded, candidates, cautious }

const nobody = [false, false, false]
const step = Sample { applied: 70.0, measurement: 45.0, load: 12.0 }
const spike = Sample { applied: 0.0, measurement: 850.0, load: 12.0 }

fn after_steps(count: Int, settings: Settings = banded) -> Supervisor {
  var bank = Supervisor(candidates, cautious, settings, Sample { ..step, applied: 60.0 })
  expect_no_handover(edit bank, count)
  bank
}

fn expect_no_handover(edit bank: Supervisor, steps: Int) {
  for _ in 0..steps { expect bank.observe(step) is none }
}

test "a candidate is still scored, but stays out until it's reset, even with the limit off" {
  var bank = after_steps(10, Settings { ..banded, score_limit: each(1.5, F64.infinity()) })
  expect bank.rule_out(2) is none
  expect bank.ruled_out() == [false, false, true]
  expect rounded(bank.scores(), 4) == "0.9846 0.7535 0.4040"

  expect_no_handover(edit bank, 19)
  expect bank.observe(step) == outperformed(:candidate(0), 1)
  expect_no_handover(edit bank, 30)
  expect rounded(bank.scores(), 4) == "1.0731 0.8197 0.4496"
  expect bank.ruled_out() == [false, false, true]

  before = (bank.scores(), bank.fallback_score())
  bank.reset(2)
  expect (bank.scores(), bank.fallback_score()) == before
  expect bank.observe(step) == outperformed(:candidate(1), 2)
}

test "the fallback takes over if the only others were ruled out by hand" {
  var bank = after_steps(0)
  for index in [1, 2] { expect bank.rule_out(index) is none }
  expect_no_handover(edit bank, 60)
  expect bank.observe(spike) == ruled_out(0, :fallback)
  expect bank.scores()[0].to_fixed(2) == "11.95"
}

test "a candidate can be ruled out of a band that hasn't been visited" {
  var bank = after_steps(0)
  expect bank.rule_out_in(0, 2) is none
  expect bank.ruled_out_in(0) == [false, false, true]
  expect bank.ruled_out_in(1) == nobody and bank.ruled_out_in(2) == nobody
  expect_no_handover(edit bank, 29)
  expect bank.observe(step) == outperformed(:candidate(0), 2)
  expect bank.observe(Sample { ..step, load: 2.0 }) == ruled_out(2, :candidate(0))
}

test "ruling out a candidate that's already out changes nothing, and one reset undoes it" {
  var bank = Supervisor(candidates, cautious, banded, Sample { ..step, applied: 36.0 })
  _ = bank.observe(spike)
  expect bank.ruled_out() == [true, true, true] and rounded(bank.scores(), 2) == "36.59 36.59 36.59"
  before = copy bank
  for _ in 0..2 { expect bank.rule_out(1) is none }
  expect bank == before

  bank.reset(1)
  expect bank.ruled_out() == [true, false, true]
  expect bank.scores()[1] == 1.5 and bank.fallback_score() == 1.5
}

test "a band or a candidate that doesn't exist is refused, the band first" {
  var bank = after_steps(0)
  expect bank.rule_out(3) fails NoSuchCandidate { index: 3 }
  expect bank.rule_out(-1) fails NoSuchCandidate { index: -1 }
  expect bank.rule_out_in(0, 7) fails NoSuchCandidate { index: 7 }
  expect bank.rule_out_in(3, 1) fails NoSuchBand { band: 3 }
  expect bank.rule_out_in(-1, 7) fails NoSuchBand { band: -1 }
  expect bank == after_steps(0)
}

test "the one in charge gives way at once to the best that's left, and at last to the fallback" {
  var bank = after_steps(10)
  expect bank.rule_out(0) == ruled_out(0, :candidate(2))
  expect bank.in_charge() == :candidate(2) and bank.gains() == candidates[2] and bank.stay() == 0s
  expect bank.rule_out_in(2, 2) == ruled_out(2, :candidate(1))
  expect bank.rule_out(1) == ruled_out(1, :fallback)
  expect bank.gains() == cautious and bank.scores() == after_steps(10).scores()
  expect bank.command(90.0, 45.0) == 70.0
}

test "before any sample, the next in line repeats the start's output, and has a whole stay" {
  var bank = after_steps(0)
  expect bank.rule_out(0) == ruled_out(0, :candidate(1))
  expect bank.command(90.0, 45.0) == 60.0
  expect_no_handover(edit bank, 29)
  expect bank.observe(step) == outperformed(:candidate(1), 2)
}

test "ruled out of another band, the one in charge keeps control until the load gets there" {
  var bank = after_steps(10)
  expect bank.rule_out_in(0, 0) is none
  expect bank.in_charge() == :candidate(0) and bank.stay() == 10s
  expect bank.observe(Sample { ..step, load: 2.0 }) == ruled_out(0, :candidate(1))
}

test "it takes effect while scoring is paused, for settling or by a spell" {
  paused = each(Sample { ..step, load: 6.0 }, Sample { ..step, applied: 100.0 })
  var bank = Supervisor(candidates, cautious, banded, Sample { ..paused, load: 12.0 })
  for _ in 0..70 { expect bank.observe(paused) is none }
  expect bank.observe(Sample { ..paused, measurement: 850.0 }) is none
  expect bank.rule_out(0) == ruled_out(0, :candidate(1))
  expect bank.ruled_out() == [true, false, false] and bank.scores() == [0.0, 0.0, 0.0]
}

test "ruling out a bystander leaves a switch that's due for the next sample" {
  var bank = after_steps(0)
  for index in [1, 2] { _ = bank.rule_out(index) }
  expect_no_handover(edit bank, 60)
  for index in [1, 2] { bank.reset(index) }
  expect bank.rule_out(2) is none
  expect bank.observe(step) == outperformed(:candidate(0), 1)
}

// Candidate 0 has had an error of 4 for ten periods. This also returns its last output.
fn after_steady_error() -> (Supervisor, F64) {
  var bank = after_steps(0), applied = 60.0
  for _ in 0..10 {
    applied = bank.command(49.0, 45.0)
    expect bank.observe(Sample { ..step, applied }) is none
  }

  (bank, applied)
}

// Candidate 2 repeats the output, and then adds one period of its integral action.
fn expect_no_bump(edit bank: Supervisor, applied: F64) {
  expect bank.command(49.0, 45.0) == applied
  expect bank.observe(Sample { ..step, applied }) is none
  expect (bank.command(49.0, 45.0) - applied - 0.5).abs() < 1e-9
}

test "there's no bump after a sample, even if the old controller was asked for another command" {
  var (bank, applied) = after_steady_error()
  if each(false, true) { expect bank.command(49.0, 850.0) == 0.0 }
  expect bank.rule_out(0) == ruled_out(0, :candidate(2))
  expect_no_bump(edit bank, applied)
}

test "there's no bump between a command and its sample" {
  var bank = after_steady_error().0
  applied = bank.command(49.0, 45.0)
  expect bank.rule_out(0) == ruled_out(0, :candidate(2))
  expect bank.observe(Sample { ..step, applied }) is none
  expect_no_bump(edit bank, applied)
}
