// Laws that span several calls. This file is only here for its proofs, and users can't import it.
import ./driving { Carryover }
import ./supervisor { Limits, Sample, Supervisor }

pub type Call =
  | command(F64, F64)
  | observe(Sample)
  | reset(Int)
  | reset_in(Int, Int)
  | rule_out(Int)
  | rule_out_in(Int, Int)

// A handover doesn't bump the output, whatever the caller, the target and the measurement do next.
// This returns a command that follows the handover and some other calls. It returns none if the
// sample didn't cause a handover, or if one of those calls ended the period.
pub fn command_after_handover(
  edit bank: Supervisor,
  sample: Sample,
  calls: [Call],
  target: F64,
  measurement: F64,
) -> F64? {
  spec limits = (old bank).output_limits()

  claim if succeeds and result is some(output) and limits.low <= sample.applied <= limits.high {
    output == sample.applied
  }

  if bank.observe(sample) is none { return none }
  for call in calls {
    invariant bank.is_repeating()
    invariant bank.last_output() == bank.within_limits(sample.applied)

    make_call(edit bank, call) catch _ { continue }
    if call is :observe(_) { return none }
  }

  bank.command(target, measurement)
}

// Nor does one between samples. This returns a command that follows a sample and some other calls.
// It returns none if those calls ended the period, or left control where it was.
pub fn command_after_ruling_out(
  edit bank: Supervisor,
  sample: Sample,
  calls: [Call],
  target: F64,
  measurement: F64,
) -> F64? {
  claim if succeeds and result is some(output) { output == bank.within_limits(sample.applied) }

  _ = bank.observe(sample)
  first = bank.in_charge()
  var has_moved = false
  for call in calls {
    invariant bank.last_output() == bank.within_limits(sample.applied)
    invariant if has_moved { bank.is_repeating() } else { bank.in_charge() == first }

    make_call(edit bank, call) catch _ { continue }
    if call is :observe(_) { return none }
    if bank.in_charge() != first { has_moved = true }
  }

  if has_moved { bank.command(target, measurement) } else { none }
}

// Nor does coming back from a fault, wherever in a period it began. This returns a command that
// follows a refused sample, some other calls and a good sample. It returns none if the first sample
// was accepted, or if those calls got a command.
pub fn command_after_refusal(
  edit bank: Supervisor,
  bad: Sample,
  calls: [Call],
  good: Sample,
  target: F64,
  measurement: F64,
) -> F64? {
  claim if succeeds and result is some(output) { output == bank.within_limits(good.applied) }

  {
    _ = bank.observe(bad)
    return none
  } catch _ {}

  for call in calls {
    invariant not bank.has_pending_command()

    make_call(edit bank, call) catch _ { continue }
    if call is :command(_, _) { return none }
  }

  _ = bank.observe(good)
  bank.command(target, measurement)
}

fn make_call(edit bank: Supervisor, call: Call) {
  match call {
    :command(target, measurement) => _ = bank.command(target, measurement)
    :observe(sample) => _ = bank.observe(sample)
    :reset(index) => bank.reset(index)
    :reset_in(band, index) => bank.reset_in(band, index)
    :rule_out(index) => _ = bank.rule_out(index)
    :rule_out_in(band, index) => _ = bank.rule_out_in(band, index)
  }
}

// Nor is the bump just put off. With a steady error, the command that follows a repeat moves by
// no more than a period of integral action. This returns that move, or none if control changed
// again.
pub fn move_after_repeat(edit bank: Supervisor, target: F64, measurement: F64) -> F64? {
  proved require bank.is_repeating() and bank.within_limits(bank.last_output()).abs() <= 1e6

  // The error is the one that it inherited, unless the integral term is the whole output, as it is
  // after a period with no command.
  proved require if bank.inherited_error() == 0.0 {
    bank.within_limits(bank.last_output()) == bank.integral_term()
  } else {
    bank.inherited_error() == target - measurement
  }

  // These ranges keep rounding under the allowance in the claim.
  proved require bank.gains().proportional.abs() <= 1e3,
    bank.integral_gain_per_sample().abs() <= 1e3
  proved require (target - measurement).abs() <= 1e4, bank.integral_term().abs() <= 1e6

  spec proportional = (old bank).gains().proportional
  spec per_sample = (old bank).integral_gain_per_sample()
  spec integral_term = (old bank).integral_term()
  spec inherited = (old bank).inherited_error()
  spec limits = (old bank).output_limits()
  spec error = target - measurement

  claim if succeeds and result is some(move) { move.abs() <= (per_sample * error).abs() + 1e-6 }

  applied = bank.command(target, measurement)
  if bank.observe(Sample { applied, measurement }) is not none { return none }
  spec kick = Carryover { output: applied - integral_term, error: inherited }.at(error)
  spec left = bank.carryover_for(error)
  prove kick == applied - integral_term

  next = bank.command(target, measurement)
  proof carryover_cancels(
    applied, next, integral_term, kick, left, proportional, per_sample, error, limits,
  )
  next - applied
}

// The carryover takes the proportional term off, and the next command puts it back, give or take
// rounding.
proof fn carryover_cancels(
  applied: F64,
  next: F64,
  integral_term: F64,
  kick: F64,
  carryover: F64,
  proportional: F64,
  per_sample: F64,
  error: F64,
  limits: Limits,
) {
  require applied.abs() <= 1e6,
    integral_term.abs() <= 1e6,
    proportional.abs() <= 1e3,
    per_sample.abs() <= 1e3,
    error.abs() <= 1e4
  require limits.low <= applied <= limits.high
  require kick == applied - integral_term
  require if error == 0.0 {
    kick == 0.0 and carryover == 0.0
  } else {
    identical(carryover, kick - proportional * error)
  }

  spec wanted = integral_term + (proportional + per_sample) * error + carryover

  require next == min(max(wanted, limits.low), limits.high)

  claim (next - applied).abs() <= (per_sample * error).abs() + 1e-6

  prove (carryover - (kick - proportional * error)).abs() <= 1e-8 by { cases error == 0.0 }
  prove (wanted - applied - per_sample * error).abs() <= 1e-7
  prove (wanted - applied).abs() <= (per_sample * error).abs() + 5e-7
  prove wanted.abs() <= 1e8
  prove applied <= next <= wanted or wanted <= next <= applied
}

// A reading, however wild, can't get into the integral term by causing a handover or by following
// one. This runs a period in which the command is applied, and returns whether control changed.
pub fn run_period(edit bank: Supervisor, target: F64, measurement: F64) -> Bool {
  spec was_repeating = (old bank).is_repeating()

  claim if succeeds and (result or was_repeating) {
    bank.integral_term() == (old bank).integral_term()
  }

  applied = bank.command(target, measurement)
  bank.observe(Sample { applied, measurement }) is not none
}

// Nor can it if the one in charge is ruled out by hand, before that period's sample or after it.
// The new controller puts the output down to that reading's error. This returns whether the call
// moved control.
pub fn rule_out_in_period(
  edit bank: Supervisor,
  target: F64,
  measurement: F64,
  index: Int,
  is_early: Bool,
) -> Bool {
  claim if succeeds and result {
    bank.integral_term() == (old bank).integral_term()
      and if not (old bank).is_repeating() {
        identical(bank.inherited_error(), target - measurement)
      }
  }

  sample = Sample { applied: bank.command(target, measurement), measurement }
  if not is_early { _ = bank.observe(sample) }
  handover = bank.rule_out(index)
  if is_early { _ = bank.observe(sample) }
  handover is not none
}

// Once a spell has paused the scoring, staying at that limit rules nobody out in any band, however
// long it lasts, wherever the load goes and whatever else is called, short of ruling out by hand.
pub fn stay_at_limit(edit bank: Supervisor, calls: [Call]) {
  proved require bank.paused_at() is not none
  proved require every call in calls {
    if call is :observe(sample) { bank.side_reached_by(sample.applied) == bank.paused_at() }
  }

  proved require every call in calls { call is not (:rule_out(_) | :rule_out_in(_, _)) }

  claim bank.has_nobody_out_since(old bank)

  for call in calls {
    invariant bank.paused_at() == (old bank).paused_at()

    make_call(edit bank, call) catch _ { continue }
  }
}

// A broken load is the same as no load. This returns whether the two leave the same bank.
pub fn observe_broken_load(bank: Supervisor, sample: Sample) -> ProofOnly<Bool> {
  proved require sample.load is some(load) and not (load.abs() <= 1e100)

  claim result

  var given = copy bank, spared = copy bank
  answer = given.observe(sample) catch _ { none }
  spared_answer = spared.observe(Sample { ..sample, load: none }) catch _ { none }
  proof_only(answer == spared_answer and identical(given, spared))
}
