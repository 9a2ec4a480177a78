// Runs the supervisor on the demo's heater, to test that the scores lead to good control.
import random
import supervisor { Gains, Handover, Limits, Sample, Settings, Supervisor }
import ../demo/heater { Heater, steady_power }

const gentle = Gains { proportional: 0.35, integral: 0.0175 }
const brisk = Gains { proportional: 2.5, integral: 0.125 }  // It oscillates at the low flow.
const cautious = Gains { proportional: 0.2, integral: 0.01 }
const high_flow = 12.0
const low_flow = 2.0

const usual = Settings {
  period: 1s,
  output_limits: Limits { low: 0.0, high: 100.0 },
  averaging_time: 2m,
  memory: 20m,
  tolerance: 2.0,
  minimum_stay: 30s,
}

data Run { bank: Supervisor, samples: List<Sample>, handovers: List<Handover>, mean_error: F64 }

fn at_rest(flow: F64) -> Sample {
  Sample { applied: steady_power(45.0, flow), measurement: 45.0 }
}

// Runs for half an hour with a noisy sensor, and a target that changes every five minutes. The mean
// error leaves out the first ten minutes, in which a bad first candidate has to show itself.
fn run(candidates: [Gains], flow: F64, settings: Settings = usual) -> Run {
  var bank = Supervisor(candidates, cautious, settings, at_rest(flow))
  var water = Heater(45.0, flow), noise = random.new(1)
  var samples = List<Sample>(), handovers = List<Handover>(), total_error = 0.0
  for second in 0..1800 {
    target = if second % 600 < 300 { 50.0 } else { 45.0 }
    measurement = water.temperature + 0.1 * noise.normal()
    sample = Sample { applied: bank.command(target, measurement), measurement }
    if bank.observe(sample) is some(handover) { handovers.push(handover) }
    samples.push(sample)
    if second >= 600 { total_error += (target - water.temperature).abs() }
    water.run_for_a_second(sample.applied, flow)
  }

  Run { bank, samples, handovers, mean_error: total_error / 1200.0 }
}

test "a better candidate is found before it has ever been in charge" {
  expect run([gentle, brisk], high_flow).handovers
    == [Handover { from: :candidate(0), to: :candidate(1), reason: :outperformed }]
}

test "an oscillating candidate loses control without flapping, over a range of settings" {
  averaging_time = each(1m, 3m)
  output_limits = each(usual.output_limits, Limits { low: -F64.infinity(), high: F64.infinity() })
  settings = Settings {
    ..usual,
    output_limits,
    averaging_time,
    memory: averaging_time * 10,
    tolerance: each(1.0, 1.5, 3.0),
  }

  outcome = run([brisk, gentle], low_flow, settings)
  expect outcome.handovers.size == 1
  expect outcome.mean_error < 0.3
}

test "left in charge, that candidate would go on oscillating" {
  expect run([brisk], low_flow, Settings { ..usual, score_limit: F64.infinity() }).mean_error > 5.0
}

test "the fallback rescues a process that no candidate can control" {
  outcome = run([brisk], low_flow)
  expect outcome.handovers == [Handover { from: :candidate(0), to: :fallback, reason: :ruled_out }]
  expect outcome.mean_error < 1.0
}

test "raising the target beyond the actuator's reach rules nobody out" {
  outcome = run([brisk], 32.0)  // Full power only reaches 46 degrees.
  expect outcome.samples[200].applied == 100.0 and outcome.handovers == []
}

test "noise doesn't switch between similar candidates" {
  similar = Gains { proportional: 2.6, integral: 0.13 }
  expect run([brisk, similar], high_flow, Settings { ..usual, minimum_stay: 0s }).handovers == []
}

test "a supervisor that only watches the stream reaches the same decisions" {
  outcome = run([brisk, gentle], low_flow)
  var watcher = Supervisor([brisk, gentle], cautious, usual, at_rest(low_flow))
  expect outcome.samples.filter_map(sample => watcher.observe(sample)) == outcome.handovers
  expect watcher.scores() == outcome.bank.scores()
}
