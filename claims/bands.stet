// What the claims say about bands of load.
part of supervisor

// Whether the load is between the present band's boundaries.
spec fn Supervisor.band_holds(self, load: F64) -> Bool {
  (lower, upper) = @band_ends()
  lower <= load < upper
}

spec fn Supervisor.leaves_band(self, load: F64) -> Bool {
  (lower, upper) = @band_ends()
  load >= upper + @bands.deadband or load < lower - @bands.deadband
}

spec fn Supervisor.band_ends(self) -> (F64, F64) {
  lower = @bands.boundaries.get(@band() - 1) else (-F64.infinity())
  upper = @bands.boundaries.get(@band()) else F64.infinity()
  (lower, upper)
}

// Whether the latest sample was paused by a change of band.
spec fn Supervisor.is_settling(self) -> Bool {
  @visit.age is some(age) and age < @bands.settling_time
}

// Whether every band but this one has the same means, scores and ruled-out candidates as before.
spec fn Supervisor.has_other_bands_of(self, earlier: Supervisor, band: Int) -> Bool {
  @boards.size == earlier.boards.size
    and every other, board in earlier.boards { other == band or identical(@boards[other], board) }
}

// Whether a load that clears the deadband has moved to the band that holds it, and begun settling
// again. Any other load, or a broken or missing one, stays in its band and counts toward settling.
spec fn Supervisor.has_followed_load(self, earlier: Supervisor, reported: F64?) -> Bool {
  if reported is some(load) and load.abs() <= 1e100 and earlier.leaves_band(load) {
    return @band() != earlier.band() and @band_holds(load) and @visit.age == 0s
  }

  @band() == earlier.band()
    and if earlier.visit.age is some(age) {
      @visit.age == age + @period
    } else {
      @visit.age is none
    }
}
