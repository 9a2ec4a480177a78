// Divides the load into bands, and follows the process from one to another.

// Bands are numbered from 0, lowest first. Band n is between boundaries n - 1 and n.
pub data Bands { boundaries: List<F64>, deadband: F64 }

// A run of samples in one band.
pub data Visit { band: Size }

// A load on a boundary is in the higher band.
pub fn Bands.holding(self, load: F64) -> Size {
  @boundaries.partition_point(boundary => boundary <= load)
}

pub fn Visit.after(self, load: F64?, bands: Bands) -> Visit {
  require @band <= bands.boundaries.size

  if load is some(value) and bands.is_clear_of(@band, value) {
    return Visit { band: bands.holding(value) }
  }

  self
}

// The deadband keeps a noisy load near a boundary from changing band at every sample.
fn Bands.is_clear_of(self, band: Size, load: F64) -> Bool {
  require band <= @boundaries.size

  is_above = band < @boundaries.size and load >= @boundaries[band] + @deadband
  is_below = band > 0 and load < @boundaries[band - 1] - @deadband
  is_above or is_below
}
