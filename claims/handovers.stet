// What the claims say about who is in charge.
part of supervisor

// Whether this candidate has handed over, if it was in charge in this band. If it wasn't, control
// and the output have to be as they were.
spec fn Supervisor.has_replaced(
  self,
  earlier: Supervisor,
  band: Int,
  index: Int,
  reported: Handover?,
) -> Bool {
  if not (band == @band() and earlier.in_charge() is :candidate(holder) and holder == index) {
    return reported is none
      and identical(@selector, earlier.selector)
      and identical(@driver, earlier.driver)
  }

  is_reported = reported
    == Handover { from: earlier.in_charge(), to: @in_charge(), reason: :ruled_out }

  // The earliest of the best takes over, and the fallback only if no candidate remains.
  chooses_best = every other, is_out in @ruled_out() {
    is_out
      or (@in_charge() is :candidate(winner)
        and @score_of(@in_charge()) <= @score_of(:candidate(other))
        and if other < winner { @score_of(@in_charge()) < @score_of(:candidate(other)) })
  }

  // A command that was already given isn't forgotten, or taken for the new controller's.
  keeps_command = @driver.own_command() is none
    and identical(@driver.pending?.asked, earlier.driver.pending?.asked)

  is_reported and @stay() == 0s and chooses_best and @repeats_last_output() and keeps_command
}
