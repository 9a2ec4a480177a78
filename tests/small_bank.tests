// A bank with round gains and short times, whose answers can be worked out by hand.
import supervisor { Gains, Limits, Sample, Settings, Supervisor }

pub const soft = Gains { proportional: 1.0, integral: 0.25 }
pub const firm = Gains { proportional: 4.0, integral: 1.0 }
pub const steady = Sample { applied: 10.0, measurement: 50.0 }

pub const quick = Settings {
  period: 1s,
  output_limits: Limits { low: 0.0, high: 100.0 },
  averaging_time: 10s,
  memory: 100s,
  tolerance: 1.0,
  minimum_stay: 3s,
  score_limit: 2.0,
}

// To the soft controller this is an error of 8 from a target that didn't move.
pub const upset = Sample { applied: 20.0, measurement: 42.0 }

pub fn new_bank(settings: Settings = quick) -> Supervisor {
  Supervisor([soft, firm], soft, settings, steady)
}
