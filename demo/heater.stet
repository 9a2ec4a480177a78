// A simulated water heater on a pipe. The less water flows, the more each percent of power warms
// it, so gains that suit a high flow make it oscillate at a low one. Flows are in liters a minute.

const inlet_temperature = 15.0
const lag_seconds = 20.0
const delay_seconds = 5

pub type Heater { pub readonly temperature: F64, powers_in_pipe: List<F64> }

pub fn Heater.new(temperature: F64, flow: F64) -> Heater {
  power = steady_power(temperature, flow)
  Heater { temperature, powers_in_pipe: List.filled(delay_seconds, power) }
}

pub fn Heater.run_for_a_second(edit self, power: F64, flow: F64) {
  @powers_in_pipe.push(power)
  settled = inlet_temperature + degrees_per_percent(flow) * @powers_in_pipe.remove(0)
  @temperature += (settled - @temperature) / lag_seconds
}

// Returns the power, in percent, that holds a temperature.
pub fn steady_power(temperature: F64, flow: F64) -> F64 {
  (temperature - inlet_temperature) / degrees_per_percent(flow)
}

fn degrees_per_percent(flow: F64) -> F64 { 10.0 / flow }
