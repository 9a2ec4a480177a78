// Scores a bank of proportional-integral controllers against the same live data, and hands control
// to one that's clearly better. It needs no model of the process.
//
// Once a period, ask `command` for an output and apply it, and then pass what was applied and the
// measurement to `observe`.

pub module

// A panic would leave the caller's process with no controller.
must not panic

import ./driving { Driver }
import ./pi { Pi }
import ./scoring { Scorecard, Yardstick }
import ./selection { Rules, Selector }
import ./tuning

pub type Gains = pi.Gains
pub type Sample = scoring.Sample
pub type Limits = scoring.Limits
pub type Controller = selection.Controller
pub type Handover = selection.Handover
pub type Reason = selection.Reason
pub type Settings = tuning.Settings
pub type Setting = tuning.Setting

pub type SetupError =
  | bad_setting(Setting)
  | bad_gains(Controller)
  | opposes_fallback(Size)
  | bad_start

pub type ReadingError = not_finite | too_large
pub data NoSuchCandidate { index: Int }

SetupError is Shown {
  fn text(self) -> Text {
    match self {
      :bad_setting(setting) => "{setting.name} has to be {setting.requirement}"
      :bad_gains(controller) => "{controller} needs finite gains of one sign, with integral action"
      :opposes_fallback(index) => "candidate {index} acts in the opposite direction to the fallback"
      :bad_start => "the starting sample isn't finite"
    }
  }
}

ReadingError is Shown {
  fn text(self) -> Text {
    match self {
      :not_finite => "a reading isn't finite"
      :too_large => "a reading is so large that the arithmetic would overflow"
    }
  }
}

NoSuchCandidate is Shown {
  fn text(self) -> Text { "there's no candidate {@index}" }
}

pub type Supervisor {
  candidates: List<Gains>,
  fallback: Gains,
  period: Duration,
  yardstick: Yardstick,
  cards: List<Scorecard>,
  fallback_card: Scorecard,
  selector: Selector,
  driver: Driver,
}
  claim @cards.size == @candidates.size and @cards.size == @selector.is_out.size
  claim @selector.rules.score_limit >= 0.0

// The first candidate begins in charge. `start` is the latest sample, which is best taken at rest.
pub fn Supervisor.new(
  candidates: [Gains],
  fallback: Gains,
  settings: Settings,
  start: Sample,
) -> Supervisor fails SetupError {
  if tuning.first_invalid(settings) is some(setting) { fail :bad_setting(setting) }
  period = settings.period
  check_bank(candidates, fallback, period)
  if not is_finite(start) { fail :bad_start }

  rules = Rules {
    minimum_stay: settings.minimum_stay,
    margin: settings.margin,
    score_limit: settings.score_limit,
  }

  Supervisor {
    candidates,
    fallback,
    period,
    yardstick: Yardstick {
      newest_weight: 1.0 - share_left(period, settings.averaging_time),
      retention: share_left(period, settings.memory),
      tolerance: settings.tolerance,
      limits: settings.output_limits,
    },
    cards: candidates.map(gains => Scorecard(gains, period, start)),
    fallback_card: Scorecard(fallback, period, start),
    selector: Selector(candidates.size, rules),
    driver: Driver.at_rest(candidates.first() else fallback, period, start.applied),
  }
}

// Returns the output that the controller in charge asks for, within the output limits. After a
// handover, or a period with no command, it asks for the output that was last applied, and carries
// on from there.
pub fn Supervisor.command(edit self, target: F64, measurement: F64) -> F64 fails ReadingError {
  if not (target.is_finite() and measurement.is_finite()) { fail :not_finite }
  output = @driver.command(target - measurement) else fail :too_large
  @yardstick.limits.nearest(output)
}

// Scores every controller on one period's sample, rules out the candidates that are over the limit,
// and returns the handover if there was one. A sample that's refused changes nothing.
pub fn Supervisor.observe(edit self, sample: Sample) -> Handover? fails ReadingError {
  if not is_finite(sample) { fail :not_finite }
  cards = @cards.map(card => card.after(sample, @yardstick) else fail ReadingError.too_large)
  @fallback_card = @fallback_card.after(sample, @yardstick) else fail :too_large
  @cards = cards

  handover = @selector.review(@period, @scores(), @fallback_card.score)
  if handover is none {
    @driver.follow(sample.applied)
  } else {
    @driver = Driver.taking_over(@gains(), @period, sample.applied)
  }

  handover
}

// Lets a ruled-out candidate compete again. It keeps its score, up to the limit, so it still has
// to earn control. The next sample rules it out again if it's still tracking too badly.
pub fn Supervisor.reset(edit self, index: Int) fails NoSuchCandidate {
  if not (0 <= index < @cards.size) { fail NoSuchCandidate { index } }
  @selector.reset(index)
  @cards[index].forgive(@selector.rules.score_limit)
}

pub fn Supervisor.in_charge(self) -> Controller { @selector.in_charge }

// The gains of the controller in charge.
pub fn Supervisor.gains(self) -> Gains {
  match @in_charge() {
    :candidate(index) => @candidates[index]
    :fallback => @fallback
  }
}

// How long the present controller has been in charge: one period for each sample.
pub fn Supervisor.stay(self) -> Duration { @selector.stay }

// Each candidate's score, in order. Zero is perfect, and 1 means an error about as large as the
// target's movement and the tolerance together.
pub fn Supervisor.scores(self) -> List<F64> { @cards.map(card => card.score) }

pub fn Supervisor.fallback_score(self) -> F64 { @fallback_card.score }

// Whether each candidate is ruled out, in order.
pub fn Supervisor.ruled_out(self) -> [Bool] { @selector.is_out }

fn check_bank(candidates: [Gains], fallback: Gains, period: Duration) fails SetupError {
  if not Pi(fallback, period, 0.0).is_reversible() { fail :bad_gains(:fallback) }
  for index, gains in candidates {
    if not Pi(gains, period, 0.0).is_reversible() { fail :bad_gains(:candidate(index)) }

    // One that pushes the wrong way could pin the actuator at its limit, where the data stops
    // moving and could never rule it out.
    if (gains.integral > 0.0) != (fallback.integral > 0.0) { fail :opposes_fallback(index) }
  }
}

// What's left after one period of something that fades with this time constant.
fn share_left(period: Duration, time_constant: Duration) -> scoring.Share {
  require period > 0s, time_constant > 0s

  rate = period.float_seconds() / time_constant.float_seconds()
  prove 0.0 <= rate <= 1e20
  1.0 / (1.0 + rate)
}

fn is_finite(sample: Sample) -> Bool {
  sample.applied.is_finite() and sample.measurement.is_finite()
}
