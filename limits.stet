// The range of an actuator or a sensor. It includes both ends, and either may be infinite.
pub data Limits { low: F64, high: F64 }

pub fn Limits.has(self, value: F64) -> Bool { @low <= value <= @high }

// Cuts an output to the limits.
pub fn Limits.nearest(self, output: F64) -> F64 {
  if output < @low { @low } else if output > @high { @high } else { output }
}
