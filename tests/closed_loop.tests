// Runs the supervisor on the demo's heater, to test that the scores lead to good control.
import random
import supervisor { Gains, Handover, Settings }
import ./helpers { no_limits, outperformed, ruled_out }
import ./rig { Rig, brisk, gentle, usual }

const high_flow = 12.0
const low_flow = 2.0

data Run { plant: Rig, handovers: List<Handover>, mean_error: F64 }

// Runs for half an hour with a noisy sensor, and a target that changes every five minutes. The mean
// error leaves out the first ten minutes, in which a bad first candidate has to show itself.
fn run(rivals: [Gains], flow: F64, settings: Settings = usual) -> Run {
  var plant = Rig(rivals, flow, settings), noise = random.new(1), total_error = 0.0
  for second in 0..1800 {
    target = if second % 600 < 300 { 50.0 } else { 45.0 }
    if second >= 600 { total_error += (target - plant.water.temperature).abs() }
    plant.control(target, plant.water.temperature + 0.1 * noise.normal())
  }

  handovers = plant.handovers.map(((_, handover)) => handover)
  Run { plant, handovers, mean_error: total_error / 1200.0 }
}

test "a better candidate is found before it has ever been in charge" {
  expect run([gentle, brisk], high_flow).handovers == [outperformed(:candidate(0), 1)]
}

test "an oscillating candidate loses control without flapping, over a range of settings" {
  averaging_time = each(1m, 3m)
  output_limits = each(usual.output_limits, no_limits)
  settings = Settings {
    ..usual,
    output_limits,
    averaging_time,
    memory: averaging_time * 10,
    tolerance: each(1.0, 1.5, 3.0),
  }

  outcome = run([brisk, gentle], low_flow, settings)
  expect outcome.handovers.size == 1
  expect outcome.mean_error < 0.3
}

test "left in charge, that candidate would go on oscillating" {
  expect run([brisk], low_flow, Settings { ..usual, score_limit: F64.infinity() }).mean_error > 5.0
}

test "the fallback rescues a process that no candidate can control" {
  outcome = run([brisk], low_flow)
  expect outcome.handovers == [ruled_out(0, :fallback)]
  expect outcome.mean_error < 1.0
}

test "raising the target beyond the actuator's reach rules nobody out" {
  outcome = run([brisk], 32.0)  // Full power only reaches 46 degrees.
  expect outcome.plant.samples[200].applied == 100.0 and outcome.handovers == []
}

test "noise doesn't switch between similar candidates" {
  similar = Gains { proportional: 2.6, integral: 0.13 }
  expect run([brisk, similar], high_flow, Settings { ..usual, minimum_stay: 0s }).handovers == []
}

test "a supervisor that only watches the stream reaches the same decisions" {
  outcome = run([brisk, gentle], low_flow)
  var watcher = Rig([brisk, gentle], low_flow).bank
  expect outcome.plant.samples.filter_map(sample => watcher.observe(sample)) == outcome.handovers
  expect watcher.scores() == outcome.plant.bank.scores()
}
