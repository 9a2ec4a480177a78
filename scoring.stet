// Scores one controller on recorded data, whichever controller produced it.
//
// Running the controller backward gives the target that would have made it produce the applied
// output. With that target, it would have caused exactly the measurements that were seen, so the
// data is a real trial of it. This is the fictitious reference of unfalsified control.
import ./limits { Limits }
import ./pi { Gains, Pi }
import ./samples { Sample }

pub type Share = F64 where 0.0 <= it <= 1.0

// What all the scores in a bank have in common.
pub data Yardstick {
  newest_weight: F64,  // The latest sample's share of each mean.
  retention: Share,    // The share of a score that's still there a sample later.
  tolerance: F64,
  limits: Limits,
}

// One controller's targets, as they're worked backward from the samples.
pub type Trial { pub readonly controller: Pi, last_target: F64, pub readonly mean_target: F64 }

// How well those targets were tracked. The means are fading ones, so that a score follows a process
// that changes.
pub type Scorecard { mean_squared_error: F64, mean_squared_movement: F64, pub readonly score: F64 }
  claim @score.is_finite()

// Begins as if the controller had been holding the process on target at the given sample.
pub fn Trial.new(gains: Gains, period: Duration, start: Sample) -> Trial {
  Trial {
    controller: Pi(gains, period, start.applied),
    last_target: start.measurement,
    mean_target: start.measurement,
  }
}

pub fn Scorecard.new() -> Scorecard {
  Scorecard { mean_squared_error: 0.0, mean_squared_movement: 0.0, score: 0.0 }
}

// Returns the trial and its card with one more sample in them, or none if their numbers would
// overflow. A paused sample is worked backward like any other, but is left out of the means and the
// score.
pub fn Trial.after(
  self,
  card: Scorecard,
  sample: Sample,
  yardstick: Yardstick,
  is_paused: Bool = false,
) -> (Trial, Scorecard)? {
  var controller = @controller
  exact_target = sample.measurement + controller.follow(sample.applied)

  // Many targets explain an output that's at a limit, so this takes the one that moved least. The
  // exact one would chase the measurement, and flatter a controller that swings between the limits.
  wanted = @controller.output(@last_target - sample.measurement)
  is_stopped = is_stopped_by(yardstick.limits, wanted, sample.applied)
  target = if is_stopped { @last_target } else { exact_target }

  // The error is weighed against the target's movement, and not its size, which would depend on
  // where the measurement's scale has its zero.
  weight = yardstick.newest_weight
  mean_target = blend(@mean_target, target, weight)
  mean_squared_error = blend(card.mean_squared_error, square(target - sample.measurement), weight)
  mean_squared_movement = blend(card.mean_squared_movement, square(target - @mean_target), weight)
  recent = (mean_squared_error / (mean_squared_movement + square(yardstick.tolerance))).sqrt()
  if not (recent.is_finite() and mean_squared_movement.is_finite() and exact_target.is_finite()) {
    return none
  }

  // This has to come after the test for overflow, or a paused sample could lock ordinary ones out.
  if is_paused {
    return (Trial { ..self, controller, last_target: target }, card)
  }

  // Any high gain looks good once another controller has calmed the process. If its bad score
  // weren't remembered, it would win control straight back and oscillate again.
  score = max(recent, card.score * yardstick.retention)
  trial = Trial { controller, last_target: target, mean_target }
  (trial, Scorecard { mean_squared_error, mean_squared_movement, score })
}

// Forgets any part of the score that's over the limit. The means stay as they are.
pub fn Scorecard.forgive(edit self, limit: F64) {
  require limit >= 0.0

  if @score > limit { @score = limit }
}

// Whether two cards are the same in everything but their scores.
pub spec fn Scorecard.has_history_of(self, other: Scorecard) -> Bool {
  identical(self, Scorecard { ..other, score: @score })
}

// Whether it has the same history as the other card, and at least its score.
pub spec fn Scorecard.is_no_better_than(self, twin: Scorecard) -> Bool {
  @has_history_of(twin) and @score >= twin.score
}

// No sample lets a card overtake its twin.
pub proof fn stays_no_better(
  trial: Trial,
  card: Scorecard,
  twin: Scorecard,
  sample: Sample,
  yardstick: Yardstick,
  is_paused: Bool,
) {
  claim if card.is_no_better_than(twin)
      and trial.after(card, sample, yardstick, is_paused) is some((_, next))
      and trial.after(twin, sample, yardstick, is_paused) is some((_, next_twin)) {
    next.is_no_better_than(next_twin)
  }

  fading_keeps_order(card.score, twin.score, yardstick.retention)
}

proof fn fading_keeps_order(worse: F64, better: F64, retention: Share) {
  require worse.is_finite(), better.is_finite()

  claim if worse >= better { worse * retention >= better * retention }
}

// Whether a limit explains why the applied output fell short of the wanted one.
fn is_stopped_by(limits: Limits, wanted: F64, applied: F64) -> Bool {
  wanted <= applied <= limits.low or limits.high <= applied <= wanted
}

fn blend(mean: F64, newest: F64, weight: F64) -> F64 { mean + weight * (newest - mean) }

fn square(x: F64) -> F64 { x * x }
