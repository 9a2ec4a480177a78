// Keeps the output at a limit, for long enough to pause the scoring.
import supervisor { Sample, Settings, Supervisor }
import ./helpers { is_scored, outperformed }
import ./rig { Rig, candidates, cautious, usual }

test "a target just out of reach rules nobody out" {
  var plant = Rig(candidates, 20.0)  // Full power only reaches 65 degrees.
  plant.run(66.0, seconds: 600)
  plant.run(45.0, seconds: 900)
  expect plant.bank.ruled_out() == [false, false, false]
  expect plant.handovers == [(29, outperformed(:candidate(0), 2))]
}

test "scores stand still after half the averaging time at a limit, until the output leaves it" {
  var bank = Rig(candidates, 20.0).bank  // It starts with 60 applied.
  full = Sample { applied: 100.0, measurement: 45.0 }
  for _ in 0..59 { _ = bank.observe(full) }
  expect bank.scores()[0].to_fixed(4) == "1.2712"
  _ = bank.observe(full)
  expect bank.scores()[0].to_fixed(4) == "1.2765"

  paused = (bank.scores(), bank.fallback_score())
  for _ in 60..600 {
    _ = bank.observe(full)
    expect (bank.scores(), bank.fallback_score()) == paused
  }

  expect bank.in_charge() == :candidate(0) and bank.stay() == 600s
  _ = bank.observe(Sample { ..full, applied: 0.0 })
  expect bank.scores()[0].to_fixed(4) == "1.2754"
}

fn applying(applied: F64) -> Sample { Sample { applied, measurement: 40.0 } }

fn at_full_power(averaging_time: Duration) -> Supervisor {
  start = Sample { applied: 100.0, measurement: 45.0 }
  Supervisor(candidates, cautious, Settings { ..usual, averaging_time }, start)
}

test "a spell's first sample is scored, and so is any other before half the averaging time" {
  (averaging_time, count) = each((1us, 1), (2s, 1), (2s + 1us, 2), (4s, 2), (5s, 3))
  applied = each(-1.0, 0.0, 100.0, 101.0)
  var bank = at_full_power(averaging_time)
  for earlier in 0..5 {
    expect is_scored(edit bank, applying(applied)) == (earlier < count)
  }
}

test "an output between the limits, or at the other one, starts the count again" {
  var bank = at_full_power(4s)
  outputs = [100.0, 101.0, 100.0, each(99.9, 0.0), 100.0, 100.0, 100.0]
  expect outputs.map(applied => is_scored(edit bank, applying(applied)))
    == [true, true, false, true, true, true, false]
}

test "commands, refused calls and resets neither lengthen a spell nor end it" {
  var bank = at_full_power(6s)
  for earlier in 0..5 {
    expect is_scored(edit bank, applying(100.0)) == (earlier < 3)
    expect bank.ruled_out()[0] == (earlier == 2)
    bank.reset(0)
    _ = bank.command(45.0, 45.0)
    for applied in [100.0, 50.0, 0.0] {
      expect bank.observe(Sample { applied, measurement: 1e200 }) fails :too_large
    }
  }
}

test "a switch that falls due during a pause happens" {
  var plant = Rig(candidates, 20.0, Settings { ..usual, minimum_stay: 10m })
  plant.run(66.0, seconds: 30)
  full = Sample { applied: 100.0, measurement: plant.water.temperature }
  for _ in 30..599 { expect plant.bank.observe(full) is none }
  paused = plant.bank.scores()
  expect plant.bank.observe(full) == outperformed(:candidate(0), 2)
  expect plant.bank.scores() == paused
}

// A sample has how far its output is beyond the limit, and its reading.
type Call = observe(u8, i16) | command(i8) | reset(i8) | refused_sample

test "once scoring is paused, no calls at that limit rule anybody out" (calls: List<Call>) {
  (limit, outward) = each((0.0, -1.0), (100.0, 1.0))
  var bank = Rig(candidates, 20.0, Settings { ..usual, averaging_time: 4s }).bank
  for _ in 0..2 {
    _ = bank.observe(Sample { applied: limit, measurement: 45.0 })
  }

  for call in calls {
    were_out = copy bank.ruled_out()
    match call {
      :observe(beyond, reading) => {
        applied = limit + outward * F64(beyond)
        _ = bank.observe(Sample { applied, measurement: F64(reading) })
      }
      :command(target) => _ = bank.command(F64(target), 45.0)
      :reset(index) => bank.reset(Int(index).floor_mod(3))
      :refused_sample => {
        expect bank.observe(Sample { applied: 50.0, measurement: 1e200 }) fails :too_large
      }
    }

    for index, is_out in bank.ruled_out() { expect were_out[index] or not is_out }
  }
}
