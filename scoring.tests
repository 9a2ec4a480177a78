import ./tests/helpers { no_limits }

const gains = Gains { proportional: 1.0, integral: 1.0 }
const rest = Sample { applied: 10.0, measurement: 50.0 }
const percent = Limits { low: 0.0, high: 100.0 }
const plain = Yardstick { newest_weight: 0.25, retention: 0.0, tolerance: 4.0, limits: no_limits }

fn score_of(samples: [Sample], yardstick: Yardstick = plain, start: Sample = rest) -> F64? {
  var trial = Trial(gains, 1s, start), card = Scorecard()
  for sample in samples { (trial, card) = try trial.after(card, sample, yardstick) }
  card.score
}

test "a process at rest is perfectly tracked" { expect score_of([rest, rest, rest]) == 0.0 }

test "one step scores what it does by hand" {
  // The output rises by 12, so the error and the target's move are both 6. A quarter of 36 is 9.
  step = Sample { ..rest, applied: 22.0 }
  expect score_of([step]) == (9.0 / (9.0 + 16.0)).sqrt()
}

test "a measurement that runs against the output scores worse than one that follows it" {
  followed = score_of([Sample { applied: 22.0, measurement: 56.0 }]) else panic("it's small")
  opposed = score_of([Sample { applied: 22.0, measurement: 44.0 }]) else panic("it's small")
  expect followed < 0.5 and opposed == 0.75
}

test "a steady target is recovered even while the output is at a limit" (readings: List<u8>) {
  direction = each(1.0, -1.0)
  signed = Gains { proportional: 3.0 * direction, integral: direction }
  var controller = Pi(signed, 1s, rest.applied), trial = Trial(signed, 1s, rest), card = Scorecard()
  for reading in readings {
    measurement = F64(reading)
    applied = controller.output(50.0 - measurement).clamp(0.0, 100.0)
    _ = controller.follow(applied)
    (trial, card) = trial.after(
      card,
      Sample { applied, measurement },
      Yardstick { ..plain, limits: percent },
    ) else panic("it's small")
    expect (trial.last_target - 50.0).abs() < 1e-9
  }
}

test "an output at a limit moves the target if the old one can't explain it" {
  jump = Sample { ..rest, applied: each(0.0, 100.0) }
  expect score_of([jump], Yardstick { ..plain, limits: percent }) == score_of([jump])
}

test "old trouble is forgotten" {
  samples = List.filled(200, Sample { applied: 90.0, measurement: 20.0 })
  expect score_of(samples) is some(score) and score < 1e-9
}

test "a bad score fades no faster than its retention allows" {
  trouble = Sample { applied: 22.0, measurement: 44.0 }
  flattering = Sample { applied: 22.0, measurement: 900.0 }
  expect score_of([trouble, flattering]) is some(score) and score < 0.01
  expect score_of([trouble, flattering], Yardstick { ..plain, retention: 0.5 }) == 0.375
}

fn shifted(sample: Sample) -> Sample {
  Sample { applied: sample.applied - 40.0, measurement: sample.measurement + 273.15 }
}

test "a score doesn't depend on where the scales have their zeros" (readings: List<(i8, i8)>) {
  samples = readings.map(((u, y)) => Sample { applied: F64(u), measurement: F64(y) })
  celsius = score_of(samples) else panic("it's small")
  kelvin = score_of(samples.map(shifted), start: shifted(rest)) else panic("it's small")
  expect (celsius - kelvin).abs() < 1e-9
}

test "a sample that would overflow gives no card" {
  huge = each(1e200, -1e200, F64.max_value())
  expect score_of([Sample { ..rest, applied: huge }]) is none
  expect score_of([Sample { ..rest, measurement: huge }]) is none
}
