// Laws that span several calls. This file is only here for its proofs, and users can't import it.
import ./supervisor { Sample, Supervisor }

// A handover doesn't bump the output, whatever the target and the measurement do next. This returns
// the first command after a handover, or none if the sample didn't cause one.
pub fn command_after_handover(
  edit bank: Supervisor,
  sample: Sample,
  target: F64,
  measurement: F64,
) -> F64? {
  spec limits = (old bank).output_limits()

  claim if succeeds and result is some(output) and limits.low <= sample.applied <= limits.high {
    output == sample.applied
  }

  if bank.observe(sample) is none { return none }
  bank.command(target, measurement)
}
