// Decides who is in charge, from scores alone. A lower score is better.

// A candidate is known by its position in the bank, from 0.
pub type Controller = candidate(Size) | fallback

Controller is Shown {
  fn text(self) -> Text {
    match self {
      :candidate(index) => "candidate {index}"
      :fallback => "the fallback"
    }
  }
}

pub type Reason = outperformed | ruled_out

// The reason says why `from` lost control.
pub data Handover { from: Controller, to: Controller, reason: Reason }

pub data Rules { minimum_stay: Duration, margin: F64, score_limit: F64 }

pub type Selector {
  pub readonly rules: Rules,
  pub readonly in_charge: Controller,
  pub readonly stay: Duration,
}
  claim every method { identical(@rules, old @rules) }

pub fn Selector.new(count: Size, rules: Rules) -> Selector {
  claim result.in_charge == if count == 0 { Controller.fallback } else { :candidate(0) }
  claim result.stay == 0s and identical(result.rules, rules)

  Selector { rules, in_charge: if count == 0 { :fallback } else { :candidate(0) }, stay: 0s }
}

// Lets time pass, rules out the candidates that are over the limit, and hands over if that's due.
pub fn Selector.review(
  edit self,
  elapsed: Duration,
  scores: [F64],
  fallback_score: F64,
  edit is_out: [Bool],
) -> Handover? {
  require scores.size == is_out.size
  require if @in_charge is :candidate(index) { index < scores.size }
  proved require scores.all(score => score.is_finite())

  claim every index, was_out in old is_out {
    is_out[index] == (was_out or scores[index] > @rules.score_limit)
  }

  @stay += elapsed
  for index, score in scores {
    if score > @rules.score_limit { is_out[index] = true }
  }

  from = @in_charge
  (held_score, must_leave) = match from {
    :candidate(index) => (scores[index], is_out[index])
    :fallback => (fallback_score, false)
  }

  handover = match best_remaining(scores, is_out) {
    none if must_leave => Handover { from, to: :fallback, reason: :ruled_out }
    some(best) if must_leave => Handover { from, to: :candidate(best), reason: :ruled_out }
    some(best) if @rules.allow_switch(@stay, held_score, scores[best]) => Handover {
      from,
      to: :candidate(best),
      reason: :outperformed,
    }
    else => return none
  }

  @in_charge = handover.to
  @stay = 0s
  handover
}

// Even with no margin, a tie leaves control where it is.
fn Rules.allow_switch(self, stay: Duration, held_score: F64, rival_score: F64) -> Bool {
  stay >= @minimum_stay and rival_score < held_score and rival_score <= held_score - @margin
}

// The earliest candidate wins a tie.
fn best_remaining(scores: [F64], is_out: [Bool]) -> Size? {
  require scores.size == is_out.size
  proved require scores.all(score => score.is_finite())

  claim is_best(result, scores, is_out, scores.size)

  var best: Size? = none
  for index, score in scores {
    if is_out[index] { continue }
    if best is some(leader) and scores[leader] <= score { continue }
    best = index
  }

  best
}

// Whether this is the best of the first `count` candidates that remain, or none if none do.
spec fn is_best(best: Size?, scores: [F64], is_out: [Bool], count: Int) -> Bool {
  if best is some(leader) {
    leader < count
      and not is_out[leader]
      and every i in 0..count { is_out[i] or scores[leader] <= scores[i] }
      and every i in 0..leader { is_out[i] or scores[leader] < scores[i] }
  } else {
    every i in 0..count { is_out[i] }
  }
}
