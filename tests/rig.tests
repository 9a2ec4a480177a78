// The demo's bank and heater, for tests that run them together.
import supervisor { Gains, Handover, Limits, Sample, Settings, Supervisor }
import ../demo/heater { Heater, steady_power }

pub const gentle = Gains { proportional: 0.35, integral: 0.0175 }
pub const moderate = Gains { proportional: 1.0, integral: 0.05 }
pub const brisk = Gains { proportional: 2.5, integral: 0.125 }  // It oscillates at a flow of 2.
pub const candidates = [gentle, moderate, brisk]
pub const cautious = Gains { proportional: 0.2, integral: 0.01 }

pub const usual = Settings {
  period: 1s,
  output_limits: Limits { low: 0.0, high: 100.0 },
  averaging_time: 2m,
  memory: 20m,
  tolerance: 2.0,
  minimum_stay: 30s,
}

pub const banded = Settings { ..usual, boundaries: [4.0, 8.0], deadband: 0.25 }
pub const ranged = Settings { ..usual, sensor_range: Limits { low: 0.0, high: 120.0 } }

// The heater stays like this at a flow of 12.
pub const rest = Sample { applied: 36.0, measurement: 45.0 }

pub data Rig {
  bank: Supervisor,
  water: Heater,
  flow: F64,
  measures_flow: Bool,
  peak: F64,                   // The hottest that the water has been.
  stuck_load: F64? = none,     // What the flow meter reads, if it has failed.
  powers: List<F64> = [],      // What the heater got in each second.
  samples: List<Sample> = [],  // What `control` has reported.
  second: Int = 0,
  handovers: List<(Int, Handover)> = [],  // Each one has the second at which it happened.
}

// Starts at rest. If there are boundaries, the flow is given as the load.
pub fn Rig.new(
  rivals: [Gains],
  flow: F64,
  settings: Settings = usual,
  temperature: F64 = 45.0,
) -> Rig {
  measures_flow = not settings.boundaries.is_empty()
  load: F64? = if measures_flow { flow } else { none }
  start = Sample { applied: steady_power(temperature, flow), measurement: temperature, load }
  bank = Supervisor(rivals, cautious, settings, start)
  Rig { bank, water: Heater(temperature, flow), flow, measures_flow, peak: temperature }
}

pub fn Rig.run(edit self, target: F64, seconds: Int) {
  for _ in 0..seconds { @control(target, @water.temperature) }
}

// Runs one second of automatic control, with this reading from the sensor.
pub fn Rig.control(edit self, target: F64, measurement: F64) {
  applied = @bank.command(target, measurement)
  load: F64? = if @measures_flow { @stuck_load else @flow } else { none }
  sample = Sample { applied, measurement, load }
  if @bank.observe(sample) is some(handover) { @handovers.push((@second, handover)) }
  @samples.push(sample)
  @heat(applied)
}

// Runs the heater for a second, without telling the bank.
pub fn Rig.heat(edit self, power: F64) {
  @water.run_for_a_second(power, @flow)
  @peak = max(@peak, @water.temperature)
  @powers.push(power)
  @second += 1
}
