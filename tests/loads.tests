// Gives the supervisor loads, and checks which band they leave it in.
import supervisor { Sample, Settings, Supervisor }
import ./rig { banded, candidates, cautious, usual }

pub fn at(load: F64?) -> Sample { Sample { applied: 60.0, measurement: 45.0, load } }

pub fn starting_at(load: F64?, settings: Settings = banded) -> Supervisor {
  Supervisor(candidates, cautious, settings, at(load))
}

fn bands_after(edit bank: Supervisor, loads: [F64?]) -> List<Int> {
  loads.map(load => {
    _ = bank.observe(at(load))
    bank.band()
  })
}

test "the start's load picks the first band, which is the higher one on a boundary" {
  (load, band) = each((-1e100, 0), (3.99, 0), (4.0, 1), (7.99, 1), (8.0, 2), (1e100, 2))
  bank = starting_at(load)
  expect bank.band_count() == 3 and bank.band() == band
}

test "a load has to clear the deadband to change band" {
  var bank = starting_at(4.0)
  expect bands_after(edit bank, [3.75, 3.7, 4.2, 4.25, none, 8.25, 0.0, 8.0])
    == [1, 0, 0, 1, 1, 2, 0, 2]
}

test "a deadband may be wider than a band" {
  var bank = starting_at(0.0, Settings { ..banded, deadband: 5.0 })
  expect bands_after(edit bank, [8.9, 9.0, 3.0, 2.9]) == [0, 2, 2, 0]
}

test "with no deadband, a load on a boundary is in the higher band from either side" {
  var bank = starting_at(0.0, Settings { ..usual, boundaries: [4.0, 8.0] })
  expect bands_after(edit bank, [4.0, 4.0, 9.0, 8.0, 7.99]) == [1, 1, 2, 2, 1]
}

test "a load of 4.1 clears a boundary of 4 by a deadband of 0.1, and one of 3.9 doesn't" {
  var bank = starting_at(0.0, Settings { ..banded, deadband: 0.1 })
  expect bands_after(edit bank, [4.1, 3.9]) == [1, 1]
}

test "with no boundaries there's one band, whatever the load" {
  var bank = starting_at(each(none, some(5.0)), usual)
  expect bank.band_count() == 1
  expect bands_after(edit bank, [-1e100, none, 1e100]) == [0, 0, 0]
}

test "boundaries have to be finite and strictly rising" {
  (nan, infinity) = (F64.nan(), F64.infinity())
  lists: List<List<F64>> = [
    [4.0, 4.0],
    [8.0, 4.0],
    [1.0, 3.0, 2.0],
    [infinity],
    [-infinity, 4.0],
    [nan],
  ]
  for boundaries in lists {
    expect starting_at(4.0, Settings { ..banded, boundaries }) fails :bad_setting(:boundaries)
  }
}

test "the deadband has to be finite, and zero or more" {
  deadband = each(-1.0, F64.nan(), F64.infinity())
  expect starting_at(4.0, Settings { ..banded, deadband }) fails :bad_setting(:deadband)
}

test "a start needs a load if there are boundaries" { expect starting_at(none) fails :bad_start }
