// Checks what a refused call leaves as it was, and what becomes of its period's commands.
import supervisor { Gains, Limits, Sample, Settings, Supervisor }
import ../helpers { control, rounded }
import ../loads { at, starting_at }
import ../rig { Rig, banded, brisk, candidates, cautious, ranged, rest, usual }
import ../small_bank { firm, new_bank, quick, steady, upset }

test "a refused command changes nothing" {
  var bank = new_bank()
  expect bank.command(F64.nan(), 0.0) fails :not_finite
  expect bank.command(0.0, F64.infinity()) fails :not_finite
  expect bank.command(F64.max_value(), 0.0) fails :too_large
  expect bank == new_bank()
}

test "a refused sample with no command before it changes nothing" {
  var bank = new_bank()
  broken = each(F64.nan(), F64.infinity())
  expect bank.observe(Sample { ..upset, applied: broken }) fails :not_finite
  expect bank.observe(Sample { ..upset, measurement: broken }) fails :not_finite
  expect bank.observe(Sample { ..upset, measurement: 1e200 }) fails :too_large
  expect bank == new_bank()
}

test "a sample that only overflows the fallback's score changes nothing" {
  before = Supervisor([firm], Gains { proportional: 0.0, integral: 1e-200 }, quick, steady)
  var bank = copy before
  expect bank.observe(upset) fails :too_large
  expect bank == before
}

test "a sample that only overflows a later candidate's score changes nothing" {
  before = Supervisor([firm, Gains { proportional: 0.0, integral: 1e-200 }], firm, quick, steady)
  var bank = copy before
  expect bank.observe(upset) fails :too_large
  expect bank == before
}

test "a refused sample doesn't change band" {
  var bank = starting_at(12.0)
  expect bank.observe(Sample { ..at(2.0), measurement: F64.nan() }) fails :not_finite
  expect bank.band() == 2 and bank == starting_at(12.0)
}

test "nor does one that only overflows the fallback's score" {
  before = Supervisor(candidates, Gains { proportional: 0.0, integral: 1e-200 }, banded, at(12.0))
  var bank = copy before
  expect bank.observe(Sample { ..at(2.0), applied: 70.0 }) fails :too_large
  expect bank == before
}

const settings = Settings {
  ..usual,
  output_limits: Limits { low: 0.0, high: F64.infinity() },
  sensor_range: Limits { low: 0.0, high: 120.0 },
}

// An output of 1e100 overflows the score of these gains.
const faint = Gains { proportional: 0.0, integral: 1e-60 }

table Refusal  | sample: Sample {
  not_finite   | Sample { ..rest, measurement: F64.nan() }
  out_of_range | Sample { ..rest, measurement: 850.0 }
  too_large    | Sample { ..rest, applied: 1e200 }
  overflow     | Sample { ..rest, applied: 1e100 }
}

type Position = Int where 0 <= it < 3
type Call = command(u8) | rule_out(Position) | reset(Position)
type Ending = accepted(u8) | refused(Refusal)

test "after a refused sample, all goes on as if the commands before it had never been asked for" (
  periods: List<(List<Call>, Ending)>,
) {
  var bank = Supervisor(candidates, faint, settings, rest), spared = copy bank
  for (calls, ending) in periods {
    for call in calls {
      make_call(edit bank, call)
      if ending is :accepted(_) or call is not :command(_) { make_call(edit spared, call) }
    }

    match ending {
      :accepted(applied) => {
        sample = Sample { ..rest, applied: F64(applied) }
        expect bank.observe(sample) == spared.observe(sample)
      }
      :refused(refusal) => { expect bank.observe(refusal.sample) fails }
    }

    expect bank == spared
  }
}

fn make_call(edit bank: Supervisor, call: Call) {
  match call {
    :command(target) => _ = bank.command(F64(target), 45.0)
    :rule_out(index) => _ = bank.rule_out(index)
    :reset(index) => bank.reset(index)
  }
}

test "the old controller's command is canceled too, and a repeat that's due is still due" {
  var bank = Supervisor(candidates, faint, settings, rest), spared = copy bank
  _ = bank.command(90.0, 45.0)
  expect bank.rule_out(0) == spared.rule_out(0)
  if each(false, true) { _ = bank.command(90.0, 45.0) }
  expect bank.observe(each(Refusal.all).sample) fails
  expect bank == spared
  expect bank.command(90.0, 45.0) == rest.applied
}

test "a refused command doesn't cancel the one before it" {
  var bank = Supervisor(candidates, faint, settings, rest)
  _ = bank.command(50.0, 45.0)
  before = copy bank
  expect bank.command(50.0, each(850.0, F64.nan())) fails
  expect bank == before
}

test "trying a refused sample again counts as manual control" {
  (is_refused, commands) = each((true, "49.125 49.750 49.643"), (false, "49.750 50.375 43.125"))
  var bank = Supervisor([brisk], cautious, ranged, rest)
  applied = bank.command(50.0, 45.0)
  expect applied == 49.125
  if is_refused {
    expect bank.observe(Sample { applied, measurement: 850.0 }) fails :out_of_range
  }

  expect bank.observe(Sample { applied, measurement: 45.0 }) is none
  expect rounded([45.0, 45.0, 48.0].map(reading => control(edit bank, 50.0, reading)), 3)
    == commands
}

test "after a fault that began between a command and its sample, it carries on from my output" {
  (safe_output, next) = each((some(0.0), 0.0), (some(36.0), 36.0), (none, 100.0))
  var bank = Rig([brisk], 12.0, ranged).bank
  expect bank.command(45.0, 45.0) == 36.0
  expect bank.observe(Sample { applied: 36.0, measurement: 850.0 }) fails :out_of_range
  expect bank.command(45.0, 850.0) fails :out_of_range
  expect bank.observe(Sample { applied: 0.0, measurement: 850.0 }) fails :out_of_range

  if safe_output is some(applied) { _ = bank.observe(Sample { applied, measurement: 20.0 }) }
  expect bank.command(45.0, 20.0) == next
}

// These reach both ends of a range of 40 to 50, and a little past them.
type Reading = Int where 38 <= it <= 52
type Action = command(i8) | observe(i8)

// Returns whether the call was accepted.
fn offer(edit bank: Supervisor, action: Action, measurement: F64) -> Bool {
  {
    match action {
      :command(target) => _ = bank.command(F64(target), measurement)
      :observe(applied) => _ = bank.observe(Sample { applied: F64(applied), measurement })
    }

    true
  } catch _ {
    false
  }
}

test "a bank with a range acts like one that was never given the readings outside it" (
  calls: List<(Action, Reading)>,
) {
  (low, high) = (each(40.0, -F64.infinity()), each(50.0, F64.infinity()))
  var bank = Rig(candidates, 12.0, Settings { ..usual, sensor_range: Limits { low, high } }).bank
  var spared = Rig(candidates, 12.0).bank, at_last_sample = copy spared
  for (action, reading) in calls {
    measurement = F64(reading)
    is_possible = low <= measurement <= high
    expect offer(edit bank, action, measurement) == is_possible
    if is_possible { expect offer(edit spared, action, measurement) }

    // Nor was it asked for the commands that a refused sample cancels.
    if action is :observe(_) {
      if is_possible { at_last_sample = spared } else { spared = copy at_last_sample }
    }
  }

  last = Sample { applied: 36.0, measurement: 45.0 }
  expect bank.observe(last) == spared.observe(last)
  expect bank.command(50.0, 45.0) == spared.command(50.0, 45.0)
  expect bank.scores() == spared.scores() and bank.fallback_score() == spared.fallback_score()
  expect bank.ruled_out() == spared.ruled_out()
  expect bank.in_charge() == spared.in_charge() and bank.stay() == spared.stay()
}
