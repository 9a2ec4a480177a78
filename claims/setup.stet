// What the claims say about a new supervisor.
part of supervisor

// Whether it has the gains and the settings that it was given.
spec fn Supervisor.is_set_up_with(
  self,
  candidates: [Gains],
  fallback: Gains,
  settings: Settings,
) -> Bool {
  identical(@candidates, candidates)
    and identical(@fallback, fallback)
    and @selector.rules.minimum_stay == settings.minimum_stay
    and @selector.rules.margin == settings.margin
    and @selector.rules.score_limit == settings.score_limit
    and @yardstick.limits == settings.output_limits
    and @sensor_range == settings.sensor_range
    and @period == settings.period
    and @averaging_time == settings.averaging_time
    and identical(@bands.boundaries, settings.boundaries)
    and @bands.deadband == settings.deadband
    and @bands.settling_time == (settings.settling_time else settings.averaging_time)
    and @band_count() == settings.boundaries.size + 1
}

// Whether the first controller is in charge, no time has passed, and every band has scores of zero
// and nobody ruled out.
spec fn Supervisor.has_learned_nothing(self) -> Bool {
  @in_charge() == if @candidates.is_empty() { Controller.fallback } else { :candidate(0) }
    and @stay() == 0s
    and @spell == Spell { side: none, age: 0s }
    and not @ruled_out().has(true)
    and every board in @boards {
      board.fallback_card.score == 0.0
        and not board.is_out.has(true)
        and every card in board.cards { card.score == 0.0 }
    }
}

// Whether the start's load has picked the first band, which isn't a change, and the first command
// will carry on from the start's output.
spec fn Supervisor.carries_on_from(self, start: Sample) -> Bool {
  @visit.age is none
    and @integral_term() == @within_limits(start.applied)
    and @inherited_error() == 0.0
    and not @is_repeating()
    and not @has_pending_command()
    and @last_output() == @within_limits(start.applied)
    and if start.load is some(load) { @band_holds(load) }
}
