// Changes band, and checks which samples are paused while the process settles.
import supervisor { Handover, Sample, Settings, Supervisor }
import ./helpers { is_scored, outperformed, rounded }
import ./rig { banded, candidates, cautious }

fn at(load: F64?, applied: F64 = 70.0) -> Sample { Sample { applied, measurement: 45.0, load } }

fn new_bank(settings: Settings = banded) -> Supervisor {
  Supervisor(candidates, cautious, settings, at(12.0, applied: 60.0))
}

test "the settling time has to be zero or more" {
  expect new_bank(Settings { ..banded, settling_time: each(-1s, -1us) }) fails :bad_setting(
    :settling_time
  )
}

test "samples are paused until the earlier ones since the change add up to the settling time" {
  (settling_time, count) = each((0s, 0), (1us, 1), (1s, 2), (1s + 1us, 3))
  var bank = new_bank(Settings { ..banded, period: 500ms, settling_time })
  for earlier in 0..5 { expect is_scored(edit bank, at(6.0)) == (earlier >= count) }
}

test "by default the settling time is the averaging time" {
  seconds = each(3, 7)
  var bank = new_bank(Settings { ..banded, averaging_time: 1s * seconds })
  for earlier in 0..9 { expect is_scored(edit bank, at(6.0)) == (earlier >= seconds) }
}

test "the start isn't a change, and each change begins the count again" {
  var bank = new_bank(Settings { ..banded, settling_time: 2s })
  loads: List<F64?> = [12.0, 6.0, 2.0, none, 4.1, 12.0, 9.0, none]
  expect loads.map(load => is_scored(edit bank, at(load)))
    == [true, false, false, false, true, false, false, true]
}

test "a load that keeps changing band within the settling time is never scored" {
  var bank = new_bank()
  for second in 0..1200 {
    expect not is_scored(edit bank, at(if second % 240 < 120 { 6.0 } else { 12.0 }))
  }
}

test "commands, refused calls and resets neither count toward settling nor begin it again" {
  var bank = new_bank(Settings { ..banded, settling_time: 3s })
  for earlier in 0..5 {
    expect is_scored(edit bank, at(6.0)) == (earlier >= 3)
    bank.reset(0)
    _ = bank.command(45.0, 45.0)
    for load in [6.0, 2.0] {
      expect bank.observe(at(load, applied: 1e200)) fails :too_large
    }
  }
}

test "a pause for settling doesn't protect a candidate at a limit, as a spell's does" {
  var bank = new_bank(Settings { ..banded, settling_time: 1s })
  expect not is_scored(edit bank, at(6.0, applied: 0.0))
  _ = bank.observe(Sample { applied: 0.0, measurement: 850.0 })
  expect bank.ruled_out() == [true, true, true]
}

fn repeat(edit bank: Supervisor, sample: Sample, times: Int) -> List<Handover> {
  List.filled(times, sample).filter_map(next => bank.observe(next))
}

test "a band's scores don't fade while it's left, and decide who is in charge on its return" {
  var bank = new_bank()
  expect repeat(edit bank, at(12.0), times: 10) == []
  left = bank.scores()
  expect rounded(left, 4) == "0.9846 0.7535 0.4040"

  expect repeat(edit bank, at(6.0), times: 120) == []
  expect bank.scores_in(1) == [0.0, 0.0, 0.0]
  expect bank.observe(at(6.0)) is none
  expect bank.scores()[0].to_fixed(4) == "0.0022"

  expect bank.observe(at(12.0)) == outperformed(:candidate(0), 2)
  expect bank.scores() == left
}

test "the targets and their recent means carry on into a new band" {
  (settling_time, paused, score) = each((0s, 0, "0.6280"), (2.5s, 3, "0.5683"))
  var bank = new_bank(Settings { ..banded, settling_time })
  _ = repeat(edit bank, at(12.0), times: 10)
  _ = repeat(edit bank, at(6.0), times: paused)
  expect bank.scores_in(1) == [0.0, 0.0, 0.0]
  _ = bank.observe(at(6.0))
  expect bank.scores()[0].to_fixed(4) == score
}

test "a spell carries on into a new band" {
  var bank = new_bank()
  _ = repeat(edit bank, at(12.0, applied: 100.0), times: 30)
  _ = repeat(edit bank, at(6.0, applied: 100.0), times: 600)
  expect bank.scores_in(1) == [0.0, 0.0, 0.0]
  expect bank.scores_in(2)[0].to_fixed(4) == "1.1268"
  _ = bank.observe(at(6.0, applied: 0.0))
  expect bank.scores_in(1)[0].to_fixed(4) == "0.9165"
}
