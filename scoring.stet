// Scores one controller on recorded data, whichever controller produced it.
//
// Running the controller backward gives the target that would have made it produce the applied
// output. With that target, it would have caused exactly the measurements that were seen, so the
// data is a real trial of it. This is the fictitious reference of unfalsified control.
import ./pi { Gains, Pi }

pub data Sample {
  applied: F64,      // What the actuator was really given, after any limits.
  measurement: F64,  // The reading that was taken just before that output was applied.
}

// What all the scores in a bank have in common.
pub data Yardstick { newest_weight: F64, tolerance: F64, effort_weight: F64 }

// The means are fading ones, so that a score follows a process that changes.
pub type Scorecard {
  controller: Pi,
  last_applied: F64,
  mean_target: F64,
  mean_cost: F64 = 0.0,
  mean_demand: F64 = 0.0,
  pub readonly score: F64 = 0.0,
}
  claim @score.is_finite()

// Begins as if the controller had been holding the process on target at the given sample.
pub fn Scorecard.new(gains: Gains, period: Duration, start: Sample) -> Scorecard {
  Scorecard {
    controller: Pi(gains, period, start.applied),
    last_applied: start.applied,
    mean_target: start.measurement,
  }
}

// Returns the card with one more sample in it, or none if its numbers would overflow.
pub fn Scorecard.after(self, sample: Sample, yardstick: Yardstick) -> Scorecard? {
  var controller = @controller
  error = controller.follow(sample.applied)
  target = sample.measurement + error
  effort = yardstick.effort_weight * (sample.applied - @last_applied)

  // The demand is how far the target moves, and not its size, which would depend on where the
  // measurement's scale has its zero.
  weight = yardstick.newest_weight
  mean_target = blend(@mean_target, target, weight)
  mean_cost = blend(@mean_cost, square(error) + square(effort), weight)
  mean_demand = blend(@mean_demand, square(target - @mean_target), weight)
  score = (mean_cost / (mean_demand + square(yardstick.tolerance))).sqrt()
  if not (score.is_finite() and mean_demand.is_finite()) { return none }

  Scorecard { controller, last_applied: sample.applied, mean_target, mean_cost, mean_demand, score }
}

fn blend(mean: F64, newest: F64, weight: F64) -> F64 { mean + weight * (newest - mean) }

fn square(x: F64) -> F64 { x * x }
