// What the claims say about scores, spells, ruling out and resets.
part of supervisor

spec fn Supervisor.score_of(self, controller: Controller) -> F64 {
  match controller {
    :candidate(index) => @boards[@visit.band].cards[index].score
    :fallback => @boards[@visit.band].fallback_card.score
  }
}

spec fn Supervisor.is_out(self, controller: Controller) -> Bool {
  controller is :candidate(index) and @ruled_out()[index]
}

spec fn Supervisor.clearly_beats(self, rival: Controller, holder: Controller) -> Bool {
  @is_clearly_lower(@score_of(rival), @score_of(holder))
}

spec fn Supervisor.is_clearly_lower(self, score: F64, other: F64) -> Bool {
  score < other and score <= other - @selector.rules.margin
}

internal spec fn Supervisor.side_reached_by(self, output: F64) -> Side? {
  if output <= @output_limits().low { return :low }
  if output >= @output_limits().high { :high } else { none }
}

// The limit at which a spell paused the latest sample, or none if it didn't.
internal spec fn Supervisor.paused_at(self) -> Side? {
  if @spell.age >= @averaging_time - @spell.age { @spell.side } else { none }
}

// Whether a sample at the same limit has lengthened the spell by a period, and any other has
// started afresh.
spec fn Supervisor.has_timed_spell(self, earlier: Supervisor, applied: F64) -> Bool {
  side = @side_reached_by(applied)
  goes_on = side is not none and side == earlier.spell.side
  @spell == Spell { side, age: if goes_on { earlier.spell.age + @period } else { 0s } }
}

// Whether every mean and every score is as it was, and so is who is ruled out.
spec fn Supervisor.has_scores_of(self, earlier: Supervisor) -> Bool {
  require @candidates.size == earlier.candidates.size

  identical(@boards, earlier.boards)
    and identical(@fallback_trial.mean_target, earlier.fallback_trial.mean_target)
    and every index, trial in earlier.trials {
      identical(@trials[index].mean_target, trial.mean_target)
    }
}

// Whether a sample has ruled candidates out for a score over the limit, and for nothing else.
spec fn Supervisor.has_ruled_out_by_score(self, earlier: Supervisor) -> Bool {
  require @boards.size == earlier.boards.size, @candidates.size == earlier.candidates.size

  limit = @selector.rules.score_limit
  every index, was_out in earlier.boards[@band()].is_out {
    @ruled_out()[index] == (was_out or @score_of(:candidate(index)) > limit)
  }
}

// Whether everyone who is ruled out in a band was already out there.
internal spec fn Supervisor.has_nobody_out_since(self, earlier: Supervisor) -> Bool {
  @boards.size == earlier.boards.size
    and @candidates.size == earlier.candidates.size
    and every band, board in @boards {
      every index, is_out in board.is_out {
        if is_out { earlier.boards[band].is_out[index] }
      }
    }
}

// Whether this candidate is out in this band, with nothing else changed on any scoreboard.
spec fn Supervisor.has_only_put_out(self, earlier: Supervisor, band: Int, index: Int) -> Bool {
  require 0 <= band < @boards.size, @boards.size == earlier.boards.size
  require @candidates.size == earlier.candidates.size

  (before, after) = (earlier.boards[band], @boards[band])
  identical(after.cards, before.cards)
    and identical(after.fallback_card, before.fallback_card)
    and @has_other_bands_of(earlier, band)
    and every other, was_out in before.is_out { after.is_out[other] == (was_out or other == index) }
}

// Whether these are the scoreboards that resetting one candidate in one band should leave.
spec fn Supervisor.is_reset_of(self, earlier: Supervisor, band: Int, index: Int) -> Bool {
  require 0 <= band < @boards.size, @boards.size == earlier.boards.size
  require 0 <= index < @candidates.size, @candidates.size == earlier.candidates.size

  (before, after) = (earlier.boards[band], @boards[band])
  limit = @selector.rules.score_limit

  // It lets that candidate in and cuts its score, and touches no other candidate and no history.
  changes_one_candidate = every other, card in before.cards {
    after.is_out[other] == (before.is_out[other] and other != index)
      and after.cards[other].has_history_of(card)
      and after.cards[other].score
        == if other == index { min(card.score, limit) } else { card.score }
  }

  // If it lets a candidate back in, it cuts the fallback's score too.
  cuts_fallback = after.fallback_card.has_history_of(before.fallback_card)
    and if before.is_out[index] {
      after.fallback_card.score == min(before.fallback_card.score, limit)
    }

  // It gives nobody a margin over the fallback that they didn't already have.
  gives_no_margin = every other, card in before.cards {
    if @is_clearly_lower(after.cards[other].score, after.fallback_card.score) {
      @is_clearly_lower(card.score, before.fallback_card.score)
    }
  }

  changes_one_candidate and cuts_fallback and gives_no_margin and @has_other_bands_of(earlier, band)
}
