// Controls a water heater for 90 minutes, while its flow falls and then recovers. The supervisor is
// only told the flow in the last run, which has bands.
import supervisor { Gains, Limits, Sample, Settings, Supervisor }
import ./heater { Heater, steady_power }

const candidates = [
  Gains { proportional: 0.35, integral: 0.0175 },
  Gains { proportional: 1.0, integral: 0.05 },
  Gains { proportional: 2.5, integral: 0.125 },
]

const cautious = Gains { proportional: 0.2, integral: 0.01 }

const usual = Settings {
  period: 1s,
  output_limits: Limits { low: 0.0, high: 100.0 },
  averaging_time: 2m,
  memory: 20m,
  tolerance: 2.0,
  minimum_stay: 30s,
}

const banded = Settings { ..usual, boundaries: [4.0, 8.0], deadband: 0.25, settling_time: 1m }

const run_seconds = 5400

// It goes from 12 to 2 between minutes 20 and 30, and back between minutes 50 and 60.
fn flow_at(second: Int) -> F64 { ((F64(second) / 60.0 - 40.0).abs() - 8.0).clamp(2.0, 12.0) }

fn load_at(second: Int, settings: Settings) -> F64? {
  if settings.boundaries.is_empty() { none } else { flow_at(second) }
}

fn target_at(second: Int) -> F64 {
  if second % 600 < 300 { 50.0 } else { 45.0 }
}

// Prints each handover, and returns the mean distance from the target.
fn run(rivals: [Gains], fallback: Gains, settings: Settings, reset_at: Int? = none) -> F64 {
  var water = Heater(45.0, flow_at(0)), total_error = 0.0
  start = Sample {
    applied: steady_power(45.0, flow_at(0)),
    measurement: water.temperature,
    load: load_at(0, settings),
  }

  var bank = Supervisor(rivals, fallback, settings, start)

  for second in 0..run_seconds {
    if reset_at == second {
      for index in 0..rivals.size { bank.reset(index) }
    }

    measurement = water.temperature
    applied = bank.command(target_at(second), measurement)
    water.run_for_a_second(applied, flow_at(second))
    load = load_at(second, settings)
    if bank.observe(Sample { applied, measurement, load }) is some(change) {
      Console.print("{second} s: {change.to} replaces {change.from} ({change.reason.name})")
    }

    total_error += (target_at(second) - measurement).abs()
  }

  total_error / F64(run_seconds)
}

fn main() {
  // The operator knows when the flow has recovered, and gives every candidate another chance.
  supervised = run(candidates, cautious, usual, reset_at: 3600)
  Console.print("Mean error with the supervisor: {supervised.to_fixed(2)} degrees")
  for index, gains in candidates {
    Console.print("With candidate {index} alone: {run([], gains, usual).to_fixed(2)}")
  }

  Console.print("\nWith bands of flow, and no reset:")
  with_bands = run(candidates, cautious, banded)
  Console.print("Mean error with bands: {with_bands.to_fixed(2)} degrees")
}
