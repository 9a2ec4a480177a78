// Divides the load into bands, and follows the process from one to another.

// Bands are numbered from 0, lowest first. Band n is between boundaries n - 1 and n.
pub data Bands { boundaries: List<F64>, deadband: F64, settling_time: Duration }

// A run of samples in one band. Its age is a period for each sample before the latest one. The
// first visit has no age, since the start isn't a change of band.
pub data Visit { band: Size, age: Duration? = none }

// A load on a boundary is in the higher band.
pub fn Bands.holding(self, load: F64) -> Size {
  claim result <= @boundaries.size
  claim result == 0 or @boundaries[result - 1] <= load
  claim result == @boundaries.size or not (@boundaries[result] <= load)

  @boundaries.partition_point(boundary => boundary <= load)
}

pub fn Visit.after(self, load: F64?, bands: Bands, period: Duration) -> Visit {
  require @band <= bands.boundaries.size

  claim result.band <= bands.boundaries.size

  if load is some(value) and bands.is_clear_of(@band, value) {
    return Visit { band: bands.holding(value), age: 0s }
  }

  Visit { ..self, age: @age.map(age => age + period) }
}

// Whether the latest sample goes unscored. A change of load upsets any controller, so the samples
// that follow it don't show who suits the new band.
pub fn Visit.pauses_scoring(self, settling_time: Duration) -> Bool {
  @age is some(age) and age < settling_time
}

// The deadband keeps a noisy load near a boundary from changing band at every sample.
fn Bands.is_clear_of(self, band: Size, load: F64) -> Bool {
  require band <= @boundaries.size

  is_above = band < @boundaries.size and load >= @boundaries[band] + @deadband
  is_below = band > 0 and load < @boundaries[band - 1] - @deadband
  is_above or is_below
}
