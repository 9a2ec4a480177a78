// What the claims say about who is in charge.
part of supervisor

// Whether control has passed to the right successor, as reported, and a new stay has begun. It's
// the same for a handover at a sample and for one between samples.
spec fn Supervisor.has_handed_over(self, before: Controller, reported: Handover) -> Bool {
  is_reported = reported.from == before
    and reported.to == @in_charge()
    and reported.to != before
    and (reported.reason == :ruled_out) == @is_out(before)

  // The earliest of the best takes over, and the fallback only if no candidate remains.
  chooses_best = every other, is_out in @ruled_out() {
    is_out
      or (@in_charge() is :candidate(winner)
        and @score_of(@in_charge()) <= @score_of(:candidate(other))
        and if other < winner { @score_of(@in_charge()) < @score_of(:candidate(other)) })
  }

  is_reported and chooses_best and @stay() == 0s
}

// Whether a sample has moved control just when it should.
spec fn Supervisor.has_switched_if_due(self, earlier: Supervisor, reported: Handover?) -> Bool {
  before = earlier.in_charge()
  stayed = earlier.stay() + earlier.period
  has_had_stay = stayed >= earlier.selector.rules.minimum_stay

  // A voluntary switch needs both the stay and the margin.
  if reported is some(handover) {
    return @has_handed_over(before, handover)
      and (@is_out(before) or (has_had_stay and @clearly_beats(@in_charge(), before)))
  }

  // A switch that's due isn't put off.
  has_no_rival = every index, is_out in @ruled_out() {
    is_out or not @clearly_beats(:candidate(index), before)
  }

  @in_charge() == before and @stay() == stayed and if has_had_stay { has_no_rival }
}

// Whether a candidate with the fallback's own gains has taken over from the fallback.
spec fn Supervisor.has_switched_to_twin(self, earlier: Supervisor) -> Bool {
  earlier.in_charge() == :fallback
    and @in_charge() is :candidate(winner)
    and identical(@candidates[winner], @fallback)
}

// Whether this candidate has handed over, if it was in charge in this band. If it wasn't, control
// and the output have to be as they were.
spec fn Supervisor.has_replaced(
  self,
  earlier: Supervisor,
  band: Int,
  index: Int,
  reported: Handover?,
) -> Bool {
  if not (band == @band() and earlier.in_charge() is :candidate(holder) and holder == index) {
    return reported is none
      and identical(@selector, earlier.selector)
      and identical(@driver, earlier.driver)
  }

  // A command that was already given isn't canceled, or taken for the new controller's.
  keeps_command = @driver.own_command() is none
    and identical(@driver.pending?.asked, earlier.driver.pending?.asked)

  reported is some(handover)
    and handover.reason == :ruled_out
    and @has_handed_over(earlier.in_charge(), handover)
    and @repeats_last_output()
    and keeps_command
}
