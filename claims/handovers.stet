// What the claims say about who is in charge.
part of supervisor

// A handover at a sample and one between samples both have to meet the first two of these.

// Whether a change of control was reported, with its true reason, and has begun a new stay.
spec fn Supervisor.has_handed_over(self, earlier: Supervisor, reported: Handover) -> Bool {
  reported.from == earlier.in_charge()
    and reported.to == @in_charge()
    and reported.to != reported.from
    and (reported.reason == :ruled_out) == @is_out(reported.from)
    and @stay() == 0s
}

// Whether the best remaining candidate is in charge, the earliest if they tie, and the fallback
// only if none remain.
spec fn Supervisor.has_best_in_charge(self) -> Bool {
  every other, is_out in @ruled_out() {
    is_out
      or (@in_charge() is :candidate(winner)
        and @score_of(@in_charge()) <= @score_of(:candidate(other))
        and if other < winner { @score_of(@in_charge()) < @score_of(:candidate(other)) })
  }
}

// Whether a sample has moved control for a good reason. A voluntary switch needs both the stay and
// the margin.
spec fn Supervisor.has_switched_fairly(self, earlier: Supervisor) -> Bool {
  before = earlier.in_charge()
  has_had_stay = earlier.stay() + @period >= @selector.rules.minimum_stay
  @is_out(before) or (has_had_stay and @clearly_beats(@in_charge(), before))
}

// Whether a sample has left control where it was, without putting off a switch that's due.
spec fn Supervisor.has_kept_control(self, earlier: Supervisor) -> Bool {
  @in_charge() == earlier.in_charge()
    and @stay() == earlier.stay() + @period
    and if @stay() >= @selector.rules.minimum_stay {
      every index, is_out in @ruled_out() {
        is_out or not @clearly_beats(:candidate(index), @in_charge())
      }
    }
}

// Whether a candidate with the fallback's own gains has taken over from the fallback.
spec fn Supervisor.has_switched_to_twin(self, earlier: Supervisor) -> Bool {
  earlier.in_charge() == :fallback
    and @in_charge() is :candidate(winner)
    and identical(@candidates[winner], @fallback)
}

// Whether this candidate has handed over, if it was in charge in this band. If it wasn't, control
// and the output have to be as they were.
spec fn Supervisor.has_replaced(
  self,
  earlier: Supervisor,
  band: Int,
  index: Int,
  reported: Handover?,
) -> Bool {
  if not (band == @band() and earlier.in_charge() is :candidate(holder) and holder == index) {
    return reported is none
      and identical(@selector, earlier.selector)
      and identical(@driver, earlier.driver)
  }

  // A command that was already given isn't canceled, or taken for the new controller's.
  keeps_command = @driver.own_command() is none
    and identical(@driver.pending?.asked, earlier.driver.pending?.asked)

  reported is some(handover)
    and handover.reason == :ruled_out
    and @has_handed_over(earlier, handover)
    and @has_best_in_charge()
    and @repeats_last_output()
    and keeps_command
}
