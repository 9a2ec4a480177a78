// Has samples refused at any point in a period, and checks what becomes of its commands.
import supervisor { Gains, Limits, Sample, Settings, Supervisor }
import ./rig { candidates, rest, usual }

const settings = Settings {
  ..usual,
  output_limits: Limits { low: 0.0, high: F64.infinity() },
  sensor_range: Limits { low: 0.0, high: 120.0 },
}

// An output of 1e100 overflows the score of these gains.
const faint = Gains { proportional: 0.0, integral: 1e-60 }

table Refusal  | sample: Sample {
  not_finite   | Sample { ..rest, measurement: F64.nan() }
  out_of_range | Sample { ..rest, measurement: 850.0 }
  too_large    | Sample { ..rest, applied: 1e200 }
  overflow     | Sample { ..rest, applied: 1e100 }
}

type Position = Int where 0 <= it < 3
type Call = command(u8) | rule_out(Position) | reset(Position)
type Ending = accepted(u8) | refused(Refusal)

test "after a refused sample, all goes on as if the commands before it had never been asked for" (
  periods: List<(List<Call>, Ending)>,
) {
  var bank = Supervisor(candidates, faint, settings, rest), spared = copy bank
  for (calls, ending) in periods {
    for call in calls {
      make_call(edit bank, call)
      if ending is :accepted(_) or call is not :command(_) { make_call(edit spared, call) }
    }

    match ending {
      :accepted(applied) => {
        sample = Sample { ..rest, applied: F64(applied) }
        expect bank.observe(sample) == spared.observe(sample)
      }
      :refused(refusal) => { expect bank.observe(refusal.sample) fails }
    }

    expect bank == spared
  }
}

fn make_call(edit bank: Supervisor, call: Call) {
  match call {
    :command(target) => _ = bank.command(F64(target), 45.0)
    :rule_out(index) => _ = bank.rule_out(index)
    :reset(index) => bank.reset(index)
  }
}

test "the old controller's command is canceled too, and a repeat that's due is still due" {
  var bank = Supervisor(candidates, faint, settings, rest), spared = copy bank
  _ = bank.command(90.0, 45.0)
  expect bank.rule_out(0) == spared.rule_out(0)
  if each(false, true) { _ = bank.command(90.0, 45.0) }
  expect bank.observe(each(Refusal.all).sample) fails
  expect bank == spared
  expect bank.command(90.0, 45.0) == rest.applied
}

test "a refused command doesn't cancel the one before it" {
  var bank = Supervisor(candidates, faint, settings, rest)
  _ = bank.command(50.0, 45.0)
  before = copy bank
  expect bank.command(50.0, each(850.0, F64.nan())) fails
  expect bank == before
}
