// Compares the scores with a plain version, which works from the whole history each time.
import supervisor { Gains, Limits, Sample, Settings, Supervisor }

const settings = Settings {
  period: 500ms,
  output_limits: Limits { low: 0.0, high: 8.0 },
  averaging_time: 2s,
  memory: 4500ms,
  tolerance: 3.0,
  minimum_stay: 1s,
}

// What's left of a mean, and of a score, after one of those periods.
const mean_fade = 0.8
const score_fade = 0.9

const start = Sample { applied: 4.0, measurement: 20.0 }

const candidates = [
  Gains { proportional: 0.0, integral: 0.3 },
  Gains { proportional: 2.0, integral: 0.1 },
]

const fallback = Gains { proportional: 0.5, integral: 0.2 }

// The targets that explain the history, from the incremental form of the PI law. It's for positive
// gains, where any higher target also gives the top output, and any lower one the bottom.
fn targets_for(gains: Gains, first: Sample, history: [Sample]) -> List<F64> {
  var targets = List<F64>(), error = 0.0, applied = first.applied, target = first.measurement
  for sample in history {
    error = (sample.applied - applied + gains.proportional * error)
      / (gains.proportional + gains.integral * 0.5)
    applied = sample.applied
    exact = sample.measurement + error
    target = if applied >= 8.0 {
      max(target, exact)
    } else if applied <= 0.0 {
      min(target, exact)
    } else {
      exact
    }

    targets.push(target)
  }

  targets
}

fn fading_mean(values: [F64], initial: F64 = 0.0) -> F64 {
  var total = initial * mean_fade.powi(values.size)
  for index, value in values {
    total += value * (1.0 - mean_fade) * mean_fade.powi(values.size - 1 - index)
  }

  total
}

// Half the averaging time is two periods, so it takes two earlier samples at the same limit.
fn is_paused(history: [Sample], index: Int) -> Bool {
  if index < 2 { return false }
  latest = history[index - 2..index + 1]
  latest.all(sample => sample.applied <= 0.0) or latest.all(sample => sample.applied >= 8.0)
}

fn plain_score(gains: Gains, first: Sample, history: [Sample]) -> F64 {
  var targets = List<F64>(), measurements = List<F64>()
  for index, target in targets_for(gains, first, history) {
    if is_paused(history, index) { continue }
    targets.push(target)
    measurements.push(history[index].measurement)
  }

  var errors = List<F64>(), moves = List<F64>(), worst = 0.0
  for index, target in targets {
    errors.push((target - measurements[index]).powi(2))
    moves.push((target - fading_mean(targets[..index], first.measurement)).powi(2))
    ratio = (fading_mean(errors) / (fading_mean(moves) + 9.0)).sqrt()
    worst = max(worst, ratio * score_fade.powi(targets.size - 1 - index))
  }

  worst
}

fn expect_plain_scores(first: Sample, history: [Sample]) {
  var bank = Supervisor(candidates, fallback, settings, first)
  for sample in history { _ = bank.observe(sample) }

  for index, score in bank.scores() {
    expect (score - plain_score(candidates[index], first, history)).abs() < 1e-9
  }

  expect (bank.fallback_score() - plain_score(fallback, first, history)).abs() < 1e-9
}

// This reaches both limits, and a little past them.
type Output = Int where -1 <= it <= 9

test "every controller is scored alike, whether in charge, waiting or out" (
  first_output: Output,
  first_reading: i8,
  readings: List<(Output, i8)>,
) {
  history = readings.map(((applied, reading)) => Sample {
    applied: F64(applied),
    measurement: F64(reading),
  })

  first = Sample { applied: F64(first_output), measurement: F64(first_reading) }
  expect_plain_scores(first, history)
}

type Stretch = List<i8> where it.size <= 6

test "so it is when each output lasts for several samples, as in a spell at a limit" (
  first_output: Output,
  stretches: List<(Output, Stretch)>,
) {
  var history = List<Sample>()
  for (applied, readings) in stretches {
    for reading in readings {
      history.push(Sample { applied: F64(applied), measurement: F64(reading) })
    }
  }

  expect_plain_scores(Sample { ..start, applied: F64(first_output) }, history)
}

test "no wild reading stops it from accepting ordinary ones afterward" (target: F64, wild: Sample) {
  var bank = Supervisor(candidates, fallback, settings, start)
  _ = bank.command(target, wild.measurement) catch _ { 0.0 }
  _ = bank.observe(wild) catch _ { none }

  for _ in 0..5 {
    expect 0.0 <= bank.command(20.0, 20.0) <= 8.0
    _ = bank.observe(start)
  }
}

test "an output that only just fits the arithmetic doesn't lock ordinary samples out" {
  var bank = Supervisor(candidates, fallback, settings, start)
  expect bank.observe(Sample { ..start, applied: 1.8e153 }) fails :too_large
  expect bank.observe(start) is none
}

// Generated floats seldom land in the narrow band just short of an overflow, so this walks there.
test "there's a way back from every point of a runaway" {
  (output_scale, reading_scale) = each((1.0, 0.0), (0.0, 1.0), (1.0, -1.0))
  growth = each(1.1, -1.1)
  var bank = Supervisor(candidates, fallback, settings, start), size = 1.0
  while size.is_finite() {
    wild = Sample { applied: output_scale * size, measurement: reading_scale * size }
    _ = bank.observe(wild) catch :too_large { none }
    var recovering = copy bank
    expect recovering.observe(start) succeeds
    size *= growth
  }
}
