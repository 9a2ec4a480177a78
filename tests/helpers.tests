// Small helpers that suit any bank.
import supervisor { Controller, Handover, Limits, Sample, Supervisor }

pub const no_limits = Limits { low: -F64.infinity(), high: F64.infinity() }

// Runs one period, and returns the output that was applied.
pub fn control(edit bank: Supervisor, target: F64, measurement: F64) -> F64 {
  applied = bank.command(target, measurement)
  _ = bank.observe(Sample { applied, measurement })
  applied
}

// Gives the bank a sample, and returns whether that moved the fallback's score in its band.
pub fn is_scored(edit bank: Supervisor, sample: Sample) -> Bool {
  before = copy bank
  _ = bank.observe(sample)
  bank.fallback_score() != before.fallback_score_in(bank.band())
}

pub fn outperformed(from: Controller, to: Size) -> Handover {
  Handover { from, to: :candidate(to), reason: :outperformed }
}

pub fn ruled_out(from: Size, to: Controller) -> Handover {
  Handover { from: :candidate(from), to, reason: :ruled_out }
}

pub fn rounded(numbers: [F64], places: Int) -> Text {
  numbers.map(number => number.to_fixed(places)).join(" ")
}
