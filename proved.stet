// Laws that span several calls. This file is only here for its proofs, and users can't import it.
import ./supervisor { Sample, Supervisor }

pub type Call = command(F64, F64) | observe(Sample) | reset(Int)

// A handover doesn't bump the output, whatever the caller, the target and the measurement do next.
// This returns a command that follows the handover and some other calls. It returns none if the
// sample didn't cause a handover, or if one of those calls ended the period.
pub fn command_after_handover(
  edit bank: Supervisor,
  sample: Sample,
  calls: [Call],
  target: F64,
  measurement: F64,
) -> F64? {
  spec limits = (old bank).output_limits()

  claim if succeeds and result is some(output) and limits.low <= sample.applied <= limits.high {
    output == sample.applied
  }

  if bank.observe(sample) is none { return none }
  for call in calls {
    invariant bank.held_output() == sample.applied and identical(bank.output_limits(), limits)

    make_call(edit bank, call) catch _ { continue }
    if call is :observe(_) { return none }
  }

  bank.command(target, measurement)
}

fn make_call(edit bank: Supervisor, call: Call) {
  match call {
    :command(target, measurement) => _ = bank.command(target, measurement)
    :observe(sample) => _ = bank.observe(sample)
    :reset(index) => bank.reset(index)
  }
}
