import ./tests/helpers { control, ruled_out }
import ./tests/small_bank { firm, new_bank, quick, soft, steady, upset }

fn cooling(gains: Gains) -> Gains {
  Gains { proportional: -gains.proportional, integral: -gains.integral }
}

test "the first candidate keeps a quiet process" {
  var bank = new_bank()
  for _ in 0..10 { expect bank.observe(steady) is none }
  expect bank.in_charge() == :candidate(0) and bank.stay() == 10s
  expect bank.scores() == [0.0, 0.0] and bank.ruled_out() == [false, false]
}

test "a poor candidate is ruled out and replaced" {
  var bank = new_bank()
  expect bank.observe(upset) == ruled_out(0, :candidate(1))
  expect bank.ruled_out() == [true, false] and bank.stay() == 0s
  expect bank.fallback_score() == bank.scores()[0]
}

test "the first command is the first candidate's, or with none, the fallback's" {
  var bank = new_bank(), empty = Supervisor([], firm, quick, steady)
  expect bank.command(54.0, 50.0) == 15.0
  expect empty.command(54.0, 50.0) == 30.0
}

test "a handover keeps the applied output, and then uses the new gains" {
  rivals = each(1, 0)
  var bank = Supervisor([soft, firm][..1 + rivals], firm, quick, steady)

  // If the error then falls from 48 to 8, five sixths of the 10 that it caused go with it.
  (first_target, next) = each((50.0, 28.0), (90.0, 28.0 - 10.0 * 5.0 / 6.0))
  _ = bank.command(first_target, 42.0)
  expect bank.observe(upset) is not none
  expect bank.gains() == firm
  expect bank.command(50.0, 42.0) == 20.0
  expect bank.observe(upset) is none
  expect (bank.command(50.0, 42.0) - next).abs() < 1e-12
}

test "the integral gain is per second, from the start and after a handover" {
  (period, seconds) = each((250ms, 0.25), (2s, 2.0))
  var bank = Supervisor([soft], firm, Settings { ..quick, period, score_limit: 0.5 }, steady)
  first = control(edit bank, 50.0, 42.0)
  expect first == 18.0 + 2.0 * seconds and bank.in_charge() == :fallback
  expect control(edit bank, 50.0, 42.0) == first
  expect control(edit bank, 50.0, 42.0) == first + 8.0 * seconds
}

test "a cooler's handover has no bump, at the first command or the second" {
  var bank = Supervisor([cooling(soft)], cooling(firm), quick, steady)
  expect control(edit bank, 50.0, 58.0) == 20.0 and bank.in_charge() == :fallback
  expect control(edit bank, 50.0, 58.0) == 20.0
  expect control(edit bank, 50.0, 58.0) == 28.0
}

test "a command stays within the output limits" {
  var bank = new_bank()
  expect bank.command(500.0, 50.0) == 100.0
  expect bank.command(-500.0, 50.0) == 0.0
}

test "a load that overwhelms the actuator rules out every candidate" {
  var bank = new_bank()
  for measurement in reverse 0..50 {
    _ = bank.observe(Sample {
      applied: bank.command(50.0, F64(measurement)),
      measurement: F64(measurement),
    })
  }

  expect bank.in_charge() == :fallback and bank.command(50.0, 0.0) == 100.0
}

test "a reset only lasts once the candidate's score has recovered" {
  var bank = new_bank()
  _ = bank.observe(upset)
  bank.reset(0)
  _ = bank.observe(upset)
  expect bank.ruled_out()[0]

  for _ in 0..1000 { _ = bank.observe(upset) }
  expect bank.ruled_out()[0] and bank.scores()[0] < 0.1
  bank.reset(0)
  _ = bank.observe(upset)
  expect not bank.ruled_out()[0]
}

test "a reset forgives a remembered score, but gives no head start" {
  var bank = new_bank(Settings { ..quick, memory: 24h })
  for _ in 0..200 { _ = bank.observe(upset) }
  expect bank.scores()[0] > 2.0
  bank.reset(0)
  expect bank.scores()[0] == 2.0
  expect bank.observe(upset) is none
  expect not bank.ruled_out()[0]
}

test "a reset forgives only the fallback and the candidate that it names" {
  var bank = Supervisor([soft, soft], soft, quick, steady)
  _ = bank.observe(upset)
  bad_score = bank.fallback_score()
  expect bad_score > 2.0
  bank.reset(1)
  expect bank.scores() == [bad_score, 2.0] and bank.fallback_score() == 2.0
  expect bank.ruled_out() == [true, false]
}

test "resetting a candidate that isn't ruled out doesn't cut the fallback's score" {
  var bank = new_bank()
  _ = bank.observe(upset)
  before = copy bank
  bank.reset(1)
  expect bank == before and bank.fallback_score() > 2.0
}

test "a reset leaves the fallback its means, and any score that's under the limit" {
  var bank = Supervisor([soft], each(soft, firm), quick, steady)
  _ = bank.observe(upset)
  var untouched = copy bank
  bank.reset(0)
  expect bank.fallback_score() == min(untouched.fallback_score(), 2.0)

  // This sets a new worst score, which comes from the means alone.
  worse = Sample { applied: 37.0, measurement: 30.0 }
  _ = bank.observe(worse)
  _ = untouched.observe(worse)
  expect bank.fallback_score() == untouched.fallback_score()
}

test "a reset leaves the fallback's output alone, during the handover and after it" {
  reset_at = each(0..3)
  var bank = Supervisor([soft], firm, quick, steady)
  expect control(edit bank, 50.0, 42.0) == 20.0 and bank.in_charge() == :fallback
  for at, expected in [20.0, 28.0, 36.0] {
    if at == reset_at { bank.reset(0) }
    expect control(edit bank, 50.0, 42.0) == expected
  }
}

test "only a candidate that exists can be reset" {
  var bank = new_bank()
  expect bank.reset(-1) fails NoSuchCandidate { index: -1 }
  expect bank.reset(2) fails NoSuchCandidate { index: 2 }
}

test "a bad setting is named" {
  bad = each(-1.0, F64.nan())
  expect new_bank(Settings { ..quick, period: 0s }) fails :bad_setting(:period)
  expect new_bank(Settings { ..quick, averaging_time: 0s }) fails :bad_setting(:averaging_time)
  expect new_bank(Settings { ..quick, memory: 0s }) fails :bad_setting(:memory)
  expect new_bank(Settings { ..quick, minimum_stay: -1s }) fails :bad_setting(:minimum_stay)
  expect new_bank(Settings { ..quick, margin: bad }) fails :bad_setting(:margin)
  expect new_bank(Settings { ..quick, score_limit: bad }) fails :bad_setting(:score_limit)
  output_limits = Limits { low: 0.0, high: bad }
  expect new_bank(Settings { ..quick, output_limits }) fails :bad_setting(:output_limits)
  for tolerance in [bad, 0.0, 1e-200, 1e200] {
    expect new_bank(Settings { ..quick, tolerance }) fails :bad_setting(:tolerance)
  }
}

test "a sensor range needs its low end below its high end" {
  (low, high) = each((5.0, 5.0), (120.0, 0.0), (F64.nan(), 120.0), (0.0, F64.nan()))
  sensor_range = Limits { low, high }
  expect new_bank(Settings { ..quick, sensor_range }) fails :bad_setting(:sensor_range)
}

test "either end of a sensor range may be infinite, and by default both are" {
  sensor_range = Limits { low: each(0.0, -F64.infinity()), high: each(120.0, F64.infinity()) }
  expect new_bank(Settings { ..quick, sensor_range }) succeeds
  expect quick.sensor_range == Limits { low: -F64.infinity(), high: F64.infinity() }
}

test "a bad bank or start is refused" {
  crossed = Gains { proportional: 1.0, integral: -1.0 }
  cooler = Gains { proportional: -1.0, integral: -1.0 }
  expect Supervisor([soft, crossed], soft, quick, steady) fails :bad_gains(:candidate(1))
  expect Supervisor([soft], crossed, quick, steady) fails :bad_gains(:fallback)
  expect Supervisor([soft, cooler], soft, quick, steady) fails :opposes_fallback(1)
  expect Supervisor([], soft, quick, Sample { ..steady, applied: F64.nan() }) fails :bad_start
  expect Supervisor([cooler], cooler, quick, steady).in_charge() == :candidate(0)
}

test "a bank's direction is judged both ways, and without a proportional gain" {
  warming = Gains { proportional: 0.0, integral: 1.0 }
  expect Supervisor([soft], cooling(soft), quick, steady) fails :opposes_fallback(0)
  expect Supervisor([cooling(warming)], warming, quick, steady) fails :opposes_fallback(0)
  expect Supervisor([cooling(warming)], cooling(soft), quick, steady) succeeds
}

test "the default margin and score limit are the documented ones" {
  settings = Settings {
    period: 1s,
    output_limits: quick.output_limits,
    averaging_time: 10s,
    memory: 100s,
    tolerance: 1.0,
    minimum_stay: 3s,
  }

  expect settings.margin == 0.1 and settings.score_limit == 1.5
}

expect "{SetupError.bad_setting(:margin)}" == "margin has to be zero or more"
