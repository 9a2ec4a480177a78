// Scores a bank of proportional-integral controllers against the same live data, and hands control
// to one that's clearly better. It needs no model of the process.
//
// Once a period, ask `command` for an output and apply it, and then pass what was applied and the
// measurement to `observe`.

pub module

// A panic would leave the caller's process with no controller.
must not panic

// These define the terms that the claims use. None of their code runs.
part claims/bands, claims/handovers, claims/output, claims/scores, claims/setup

import ./bands { Bands, Visit }
import ./driving { Carryover, Command, Driver }
import ./errors
import ./gain_checks
import ./limits
import ./pi
import ./samples
import ./scoreboard { Scoreboard }
import ./scoring { Trial, Yardstick }
import ./selection { Rules, Selector }
import ./spells { Side, Spell }
import ./tuning

pub type Gains = pi.Gains
pub type Sample = samples.Sample
pub type Limits = limits.Limits
pub type Controller = selection.Controller
pub type Handover = selection.Handover
pub type Reason = selection.Reason
pub type Settings = tuning.Settings
pub type Setting = tuning.Setting
pub type SetupError = errors.SetupError
pub type ReadingError = errors.ReadingError
pub type NoSuchCandidate = errors.NoSuchCandidate
pub type NoSuchBand = errors.NoSuchBand

pub type Supervisor {
  candidates: List<Gains>,
  fallback: Gains,
  period: Duration,
  averaging_time: Duration,
  sensor_range: Limits,
  yardstick: Yardstick,
  bands: Bands,
  visit: Visit,
  trials: List<Trial>,
  fallback_trial: Trial,
  boards: List<Scoreboard>,  // One for each band. The bands share everything else.
  spell: Spell = Spell {},
  selector: Selector,
  driver: Driver,
}
  claim @boards.size == @bands.boundaries.size + 1 and @visit.band < @boards.size
  claim every boundary in @bands.boundaries { boundary.is_finite() }
  claim @bands.deadband.is_finite() and @bands.deadband >= 0.0
  claim @trials.size == @candidates.size
  claim every board in @boards {
    board.cards.size == @candidates.size and board.is_out.size == @candidates.size
  }
  claim @selector.rules.score_limit >= 0.0 and @yardstick.limits.low < @yardstick.limits.high
  claim @period > 0s and @averaging_time > 0s
  claim @driver.last_applied.output.is_finite()

  // Until control moves, a pending command's explanation stays up to date.
  claim if @driver.own_command() is some(command) {
    identical(command.asked, @driver.explain(command.asked.output, command.error))
  }

  // With no boundaries, no sample is ever paused for settling.
  claim if @bands.boundaries.is_empty() { @visit.age is none }

  // Whoever is in charge exists, and isn't ruled out in the present band.
  claim if @selector.in_charge is :candidate(index) {
    index < @candidates.size and not @boards[@visit.band].is_out[index]
  }

  // Commands come from the gains of whoever is in charge, at the bank's period.
  claim match @selector.in_charge {
    :candidate(index) => @driver.controller.runs(@candidates[index], @period)
    :fallback => @driver.controller.runs(@fallback, @period)
  }

  // Each controller is scored with its own gains.
  claim every index, trial in @trials { trial.controller.runs(@candidates[index], @period) }
  claim @fallback_trial.controller.runs(@fallback, @period)

  // A candidate with the fallback's own gains never scores better than the fallback, in any band.
  claim every index, trial in @trials {
    if identical(@candidates[index], @fallback) { identical(trial, @fallback_trial) }
  }

  claim every board in @boards {
    every index, card in board.cards {
      if identical(@candidates[index], @fallback) { card.is_no_better_than(board.fallback_card) }
    }
  }

  // No candidate that's still competing in a band has a score over the limit there.
  claim every board in @boards {
    every index, card in board.cards {
      board.is_out[index] or card.score <= @selector.rules.score_limit
    }
  }

  // Only a reset brings a candidate back.
  claim every pub method except [reset, reset_in] {
    every band, board in old @boards {
      every index, was_out in board.is_out {
        if was_out { @boards[band].is_out[index] }
      }
    }
  }

  // Only a sample or ruling out moves control. Only those and a reset change a scoreboard.
  claim every pub method except [observe, rule_out, rule_out_in] {
    @in_charge() == (old self).in_charge() and @stay() == (old self).stay()
  }

  claim every pub method except [observe, rule_out, rule_out_in, reset, reset_in] {
    identical(@boards, old @boards) and identical(@selector, old @selector)
  }

  // Only a sample moves the targets that were worked backward.
  claim every pub method except [observe] {
    identical(@trials, old @trials) and identical(@fallback_trial, old @fallback_trial)
  }

  // Only a sample lengthens or ends a spell, changes band or counts toward settling.
  claim every pub method except [observe] { @spell == old @spell and @visit == old @visit }

  // Only a sample says what was applied.
  claim every pub method except [observe] {
    identical(@driver.last_applied, (old @driver).last_applied)
  }

  // A repeat lasts until the next sample or handover, and a reset has no effect on commands.
  claim every pub method except [observe, rule_out, rule_out_in] {
    @is_repeating() == (old self).is_repeating()
  }
  claim every pub method except [observe, rule_out, rule_out_in, command] {
    identical(@driver, old @driver)
  }

  claim every pub method {
    identical(@selector.rules, old @selector.rules)
      and @period == old @period
      and @averaging_time == old @averaging_time
      and identical(@sensor_range, old @sensor_range)
      and identical(@yardstick, old @yardstick)
      and identical(@bands, old @bands)
      and identical(@candidates, old @candidates)
      and identical(@fallback, old @fallback)
  }

// The first candidate begins in charge. `start` is the latest sample, which is best taken at rest.
// Its load picks the first band, so it needs one if there are boundaries.
pub fn Supervisor.new(
  candidates: [Gains],
  fallback: Gains,
  settings: Settings,
  start: Sample,
) -> Supervisor fails SetupError {
  // Every valid setup is accepted, and no other.
  claim succeeds
    == (tuning.are_valid(settings)
      and gain_checks.is_valid_bank(candidates, fallback, settings.period)
      and samples.is_valid_start(start, settings))

  claim if succeeds { result.is_set_up_with(candidates, fallback, settings) }
  claim if succeeds {
    result.has_learned_nothing() and result.carries_on_from(start)
  }

  if tuning.first_invalid(settings) is some(setting) { fail :bad_setting(setting) }
  period = settings.period
  gain_checks.check_bank(candidates, fallback, period)
  first = samples.checked_start(start, settings)

  bands = Bands {
    boundaries: settings.boundaries,
    deadband: settings.deadband,
    settling_time: settings.settling_time else settings.averaging_time,
  }

  visit = Visit { band: if first.load is some(load) { bands.holding(load) } else { 0 } }
  rules = Rules {
    minimum_stay: settings.minimum_stay,
    margin: settings.margin,
    score_limit: settings.score_limit,
  }

  Supervisor {
    candidates,
    fallback,
    period,
    averaging_time: settings.averaging_time,
    sensor_range: settings.sensor_range,
    yardstick: Yardstick {
      newest_weight: 1.0 - share_left(period, settings.averaging_time),
      retention: share_left(period, settings.memory),
      tolerance: settings.tolerance,
      limits: settings.output_limits,
    },
    bands,
    visit,
    trials: candidates.map(gains => Trial(gains, period, first)),
    fallback_trial: Trial(fallback, period, first),
    boards: List.filled(settings.boundaries.size + 1, Scoreboard(candidates.size)),
    selector: Selector(candidates.size, rules),
    driver: Driver.at_rest(candidates.first() else fallback, period, first.applied),
  }
}

// Returns the output that the controller in charge asks for, within the output limits. After a
// handover, or a period with no command, it asks for the output that was last applied, and carries
// on from there.
pub fn Supervisor.command(edit self, target: F64, measurement: F64) -> F64 fails ReadingError {
  spec gain = (old self).gains().proportional + (old self).integral_gain_per_sample()
  spec error = target - measurement
  spec wanted = (old self).integral_term() + gain * error + (old self).carryover_for(error)

  claim if fails { identical(self, old self) }
  claim if succeeds {
    result.is_finite() and @output_limits().low <= result <= @output_limits().high
  }

  // It's refused for a number that isn't finite or an impossible measurement, and for nothing else.
  claim succeeds == (target.is_finite() and @sensor_can_give(measurement) and wanted.is_finite())

  // A repeat gives the last output, whatever the target and the measurement are.
  claim if succeeds and @is_repeating() { result == @within_limits(@last_output()) }

  // It's remembered for the next sample, and has no other effect.
  claim if succeeds {
    identical(@driver.pending, some(Command { error, asked: @driver.explain(result, error) }))
  }

  claim identical(@driver.without_commands(), (old @driver).without_commands())

  // Any other command follows the PI law, with the gains in charge and any carryover.
  claim if succeeds and not @is_repeating() { result == @within_limits(wanted) }

  // Once the process is on target, nothing is left of earlier errors but the integral term.
  claim if succeeds and not @is_repeating() and target == measurement {
    result == @within_limits(@integral_term())
  }

  if not (target.is_finite() and measurement.is_finite()) { fail :not_finite }
  if not @sensor_range.has(measurement) { fail :out_of_range }
  @driver.command(target - measurement, @yardstick.limits) else fail :too_large
}

// Follows the load to its band, scores every controller there on one period's sample, rules out the
// candidates that are over the limit, and returns the handover if there was one. A sample that's
// refused cancels every command since the last accepted one, and changes nothing else. The scores
// stand still once the output has been at one limit for half the averaging time, and for the
// settling time after a change of band.
pub fn Supervisor.observe(edit self, sample: Sample) -> Handover? fails ReadingError {
  claim if fails {
    identical(self, Supervisor { ..old self, driver: (old @driver).without_commands() })
  }

  claim if succeeds { @sensor_can_give(sample.measurement) }
  claim (fails :not_finite) == not (sample.applied.is_finite() and sample.measurement.is_finite())

  // Bands
  claim if succeeds { @has_followed_load(old self, sample.load) }
  claim @has_other_bands_of(old self, @band())

  // Scores
  claim if succeeds { @has_ruled_out_by_score(old self) }
  claim if succeeds { @has_timed_spell(old self, sample.applied) }
  claim if succeeds and (@paused_at() is not none or @is_settling()) { @has_scores_of(old self) }

  // Handovers
  claim if succeeds and result is some(handover) { @has_handed_over(old self, handover) }
  claim if succeeds and result is not none { @has_best_in_charge() }
  claim if succeeds and result is not none { @has_switched_fairly(old self) }
  claim if succeeds and result is none { @has_kept_control(old self) }
  claim not @has_switched_to_twin(old self)

  // The output
  claim if succeeds { @has_ended_period(old self, sample.applied, result) }
  claim if succeeds { @has_explained_output(old self, sample.applied, result) }
  claim if succeeds { @has_set_up_carryover(old self, sample.applied, result) }
  claim if succeeds { @has_only_faded_carryover(old self) }

  @take_sample(sample) catch error {
    // There's no knowing what became of those commands, so a later sample mustn't answer them.
    @driver.cancel_commands()
    fail error
  }
}

// Does all that `observe` does, except that it changes nothing if it fails.
fn Supervisor.take_sample(edit self, reported: Sample) -> Handover? fails ReadingError {
  sample = samples.checked(reported, @sensor_range, @yardstick.limits)
  visit = @visit.after(sample.load, @bands, @period)
  spell = @spell.after(sample.applied, @yardstick.limits, @period)
  is_paused = spell.pauses_scoring(@averaging_time) or visit.pauses_scoring(@bands.settling_time)
  edit board = @boards[visit.band]
  if not board.record(edit @trials, edit @fallback_trial, sample, @yardstick, is_paused) {
    fail :too_large
  }

  @visit = visit
  @spell = spell
  prove every index, card in (old @boards)[visit.band].cards {
    if identical(@candidates[index], @fallback) {
      board.cards[index].is_no_better_than(board.fallback_card)
    }
  } by {
    scoring.stays_no_better(
      old @fallback_trial,
      card,
      (old @boards)[visit.band].fallback_card,
      sample,
      @yardstick,
      is_paused,
    )
  }

  handover = @selector.review(@period, board.scores(), board.fallback_card.score, edit board.is_out)
  if handover is none {
    @driver.follow(sample.applied)
  } else {
    gains = gains_of(@selector.in_charge, @candidates, @fallback)
    @driver.hand_over(gains, @period, sample.applied)
  }

  handover
}

// Rules a candidate out in the present band until it's reset there, and leaves its score alone. If
// it's in charge, it loses control at once, with no bump, and this returns the handover.
pub fn Supervisor.rule_out(edit self, index: Int) -> Handover? fails NoSuchCandidate {
  claim succeeds == (0 <= index < @ruled_out().size)
  claim if fails { identical(self, old self) }
  claim if succeeds { @has_only_put_out(old self, @band(), index) }
  claim if succeeds { @has_replaced(old self, @band(), index, result) }
  claim if succeeds and (old self).ruled_out()[index] { identical(self, old self) }

  @put_out(@visit.band, @checked_candidate(index))
}

// Does what `rule_out` does, in any one band. Only in the present one can that move control.
pub fn Supervisor.rule_out_in(edit self, band: Int, index: Int) -> Handover?
    fails NoSuchBand | NoSuchCandidate {
  claim succeeds == (0 <= band < @band_count() and 0 <= index < @ruled_out().size)
  claim if not (0 <= band < @band_count()) { fails NoSuchBand }
  claim if fails { identical(self, old self) }
  claim if succeeds { @has_only_put_out(old self, band, index) }
  claim if succeeds { @has_replaced(old self, band, index, result) }
  claim if succeeds and (old @boards)[band].is_out[index] { identical(self, old self) }

  @put_out(@checked_band(band), @checked_candidate(index))
}

fn Supervisor.put_out(edit self, band: Size, index: Size) -> Handover? {
  require band < @boards.size, index < @candidates.size

  edit board = @boards[band]
  board.is_out[index] = true

  // A review could also make a voluntary switch, which has to wait for a sample.
  if band != @visit.band or @selector.in_charge != :candidate(index) { return none }

  handover = @selector.review(0s, board.scores(), board.fallback_card.score, edit board.is_out)
  @driver.hand_over_now(gains_of(@selector.in_charge, @candidates, @fallback), @period)
  handover
}

// Lets a ruled-out candidate compete again in the present band. It keeps its score, up to the
// limit. The fallback's is cut to the limit too, or the reset alone would pass for an improvement
// on it. The next scored sample rules the candidate out again if it's still tracking too badly.
pub fn Supervisor.reset(edit self, index: Int) fails NoSuchCandidate {
  claim succeeds == (0 <= index < @ruled_out().size)
  claim if fails { identical(self, old self) }
  claim if succeeds { @is_reset_of(old self, @band(), index) }

  // Resetting a candidate that isn't ruled out is harmless.
  claim if succeeds and not (old self).ruled_out()[index] { identical(self, old self) }

  @let_in(@visit.band, @checked_candidate(index))
}

// Does what `reset` does, in any one band.
pub fn Supervisor.reset_in(edit self, band: Int, index: Int) fails NoSuchBand | NoSuchCandidate {
  claim succeeds == (0 <= band < @band_count() and 0 <= index < @ruled_out().size)
  claim if not (0 <= band < @band_count()) { fails NoSuchBand }
  claim if fails { identical(self, old self) }
  claim if succeeds { @is_reset_of(old self, band, index) }
  claim if succeeds and not (old @boards)[band].is_out[index] { identical(self, old self) }

  @let_in(@checked_band(band), @checked_candidate(index))
}

fn Supervisor.let_in(edit self, band: Size, index: Size) {
  require band < @boards.size, index < @candidates.size

  @boards[band].reset(index, @selector.rules.score_limit)
}

pub fn Supervisor.in_charge(self) -> Controller {
  claim not @is_out(result)

  @selector.in_charge
}

// The gains of the controller in charge.
pub fn Supervisor.gains(self) -> Gains {
  claim @driver.controller.runs(result, @period)

  gains_of(@in_charge(), @candidates, @fallback)
}

// How long the present controller has been in charge: one period for each sample.
pub fn Supervisor.stay(self) -> Duration { @selector.stay }

// There's one more band than there are boundaries.
pub fn Supervisor.band_count(self) -> Size { @boards.size }

// The present band. They're numbered from 0, lowest load first.
pub fn Supervisor.band(self) -> Size { @visit.band }

// Each candidate's score in the present band, in order. Zero is perfect, and 1 means an error about
// as large as the target's movement and the tolerance together.
pub fn Supervisor.scores(self) -> List<F64> {
  claim result.size == @ruled_out().size
  claim every index, score in result { score.is_finite() and score == @score_of(:candidate(index)) }

  @boards[@visit.band].scores()
}

pub fn Supervisor.fallback_score(self) -> F64 { @boards[@visit.band].fallback_card.score }

// Whether each candidate is ruled out in the present band, in order.
pub fn Supervisor.ruled_out(self) -> [Bool] { @boards[@visit.band].is_out }

pub fn Supervisor.scores_in(self, band: Int) -> List<F64> fails NoSuchBand {
  claim succeeds == (0 <= band < @band_count())
  claim if succeeds {
    result.size == @candidates.size
      and every index, score in result { score == @boards[band].cards[index].score }
  }

  @boards[@checked_band(band)].scores()
}

pub fn Supervisor.fallback_score_in(self, band: Int) -> F64 fails NoSuchBand {
  claim succeeds == (0 <= band < @band_count())
  claim if succeeds { result == @boards[band].fallback_card.score }

  @boards[@checked_band(band)].fallback_card.score
}

pub fn Supervisor.ruled_out_in(self, band: Int) -> [Bool] fails NoSuchBand {
  claim succeeds == (0 <= band < @band_count())
  claim if succeeds { result == @boards[band].is_out }

  @boards[@checked_band(band)].is_out
}

fn Supervisor.checked_band(self, band: Int) -> Size fails NoSuchBand {
  if not (0 <= band < @boards.size) { fail NoSuchBand { band } }
  band
}

fn Supervisor.checked_candidate(self, index: Int) -> Size fails NoSuchCandidate {
  if not (0 <= index < @candidates.size) { fail NoSuchCandidate { index } }
  index
}

fn gains_of(controller: Controller, candidates: [Gains], fallback: Gains) -> Gains {
  require if controller is :candidate(index) { index < candidates.size }

  match controller {
    :candidate(index) => candidates[index]
    :fallback => fallback
  }
}

// What's left after one period of something that fades with this time constant.
fn share_left(period: Duration, time_constant: Duration) -> scoring.Share {
  require period > 0s, time_constant > 0s

  rate = period.float_seconds() / time_constant.float_seconds()
  prove 0.0 <= rate <= 1e20
  1.0 / (1.0 + rate)
}
