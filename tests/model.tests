// Compares the scores with a plain version, which works from the whole history each time.
import random
import supervisor { Gains, Limits, Sample, Settings, Supervisor }

pub const settings = Settings {
  period: 500ms,
  output_limits: Limits { low: 0.0, high: 8.0 },
  averaging_time: 2s,
  memory: 4500ms,
  tolerance: 3.0,
  minimum_stay: 1s,
}

pub const with_bands = Settings {
  ..settings,
  boundaries: [2.0, 5.0],
  deadband: 1.0,
  settling_time: 700ms,
}

// What's left of a mean, and of a score, after one of those periods.
const mean_fade = 0.8
const score_fade = 0.9

pub const start = Sample { applied: 4.0, measurement: 20.0 }

pub const rivals = [
  Gains { proportional: 0.0, integral: 0.3 },
  Gains { proportional: 2.0, integral: 0.1 },
]

pub const fallback = Gains { proportional: 0.5, integral: 0.2 }

// The targets that explain the history, from the incremental form of the PI law. It's for positive
// gains, where any higher target also gives the top output, and any lower one the bottom.
fn targets_for(gains: Gains, first: Sample, history: [Sample]) -> List<F64> {
  var targets = List<F64>(), error = 0.0, target = first.measurement
  var applied = first.applied.clamp(0.0, 8.0)
  for sample in history {
    previous = replace(edit applied, sample.applied.clamp(0.0, 8.0))
    error = (applied - previous + gains.proportional * error)
      / (gains.proportional + gains.integral * 0.5)
    exact = sample.measurement + error
    target = if applied >= 8.0 {
      max(target, exact)
    } else if applied <= 0.0 {
      min(target, exact)
    } else {
      exact
    }

    targets.push(target)
  }

  targets
}

fn fading_mean(values: [F64], initial: F64 = 0.0) -> F64 {
  var total = initial * mean_fade.powi(values.size)
  for index, value in values {
    total += value * (1.0 - mean_fade) * mean_fade.powi(values.size - 1 - index)
  }

  total
}

// Half the averaging time is two periods, so it takes two earlier samples at the same limit.
fn is_paused(history: [Sample], index: Int) -> Bool {
  if index < 2 { return false }
  latest = history[index - 2..index + 1]
  latest.all(sample => sample.applied <= 0.0) or latest.all(sample => sample.applied >= 8.0)
}

fn band_holding(load: F64) -> Int {
  if load < 2.0 { 0 } else if load < 5.0 { 1 } else { 2 }
}

// The start's band, and then each sample's. A start only has a load here if there are boundaries.
fn bands_for(first: Sample, history: [Sample]) -> List<Int> {
  first_load = first.load else return List.filled(history.size + 1, 0)
  var band = band_holding(first_load), bands: List<Int> = [band]
  for sample in history {
    if sample.load is some(load) {
      stays = [load < 3.0, 1.0 <= load < 6.0, 4.0 <= load][band]
      if not stays { band = band_holding(load) }
    }

    bands.push(band)
  }

  bands
}

// It takes two periods to settle, so this looks for a change at this sample or the one before.
fn is_settling(bands: [Int], index: Int) -> Bool {
  bands[..index + 2].last_items(3).any(band => band != bands[index + 1])
}

fn plain_score(gains: Gains, first: Sample, history: [Sample], band: Int) -> F64 {
  bands = bands_for(first, history)
  var targets = List<F64>(), errors = List<F64>(), moves = List<F64>()
  for index, target in targets_for(gains, first, history) {
    if is_paused(history, index) or is_settling(bands, index) { continue }
    if bands[index + 1] == band {
      errors.push((target - history[index].measurement).powi(2))
      moves.push((target - fading_mean(targets, first.measurement)).powi(2))
    }

    targets.push(target)
  }

  var worst = 0.0
  for count in 1..=errors.size {
    ratio = (fading_mean(errors[..count]) / (fading_mean(moves[..count]) + 9.0)).sqrt()
    worst = max(worst, ratio * score_fade.powi(errors.size - count))
  }

  worst
}

fn expect_plain_scores(first: Sample, history: [Sample], chosen: Settings = settings) {
  var bank = Supervisor(rivals, fallback, chosen, first)
  for sample in history { _ = bank.observe(sample) }

  present = bands_for(first, history)[history.size]
  expect bank.band() == present and bank.scores() == bank.scores_in(present)
  expect bank.fallback_score() == bank.fallback_score_in(present)
  for band in 0..bank.band_count() {
    for index, score in bank.scores_in(band) {
      expect (score - plain_score(rivals[index], first, history, band)).abs() < 1e-9
    }

    expect (bank.fallback_score_in(band) - plain_score(fallback, first, history, band)).abs() < 1e-9
  }
}

// This reaches both limits, and a little past them.
type Output = Int where -1 <= it <= 9

test "every controller is scored alike, whether in charge, waiting or out" (
  first_output: Output,
  first_reading: i8,
  readings: List<(Output, i8)>,
) {
  history = readings.map(((applied, reading)) => Sample {
    applied: F64(applied),
    measurement: F64(reading),
  })

  first = Sample { applied: F64(first_output), measurement: F64(first_reading) }
  expect_plain_scores(first, history)
}

type Stretch = List<i8> where it.size <= 6

test "so it is when each output lasts for several samples, as in a spell at a limit" (
  first_output: Output,
  stretches: List<(Output, Stretch)>,
) {
  var history = List<Sample>()
  for (applied, readings) in stretches {
    for reading in readings {
      history.push(Sample { applied: F64(applied), measurement: F64(reading) })
    }
  }

  expect_plain_scores(Sample { ..start, applied: F64(first_output) }, history)
}

// This reaches each boundary, and both edges of its deadband.
type Load = Int where 0 <= it <= 7

test "so it is in every band, wherever the load goes" (
  first_load: Load,
  stretches: List<(Output, Load?, Stretch)>,
) {
  var history = List<Sample>()
  for (applied, level, readings) in stretches {
    load = level.map(value => F64(value))
    for reading in readings {
      history.push(Sample { applied: F64(applied), measurement: F64(reading), load })
    }
  }

  expect_plain_scores(Sample { ..start, load: F64(first_load) }, history, with_bands)
}

test "so it is over a long run, which returns to each band many times" {
  var rng = random.new(1), sample = Sample { ..start, load: 3.0 }, history = List<Sample>()
  first = sample
  for _ in 0..1000 {
    if rng.below(4) == 0 { sample.load = F64(rng.below(8)) }
    if rng.below(3) == 0 { sample.applied = F64(rng.below(11) - 1) }
    history.push(Sample { ..sample, measurement: F64(rng.below(40)) })
  }

  expect_plain_scores(first, history, with_bands)
}
