// Cuts a profile: the ground at each sample of a request, with the total climb and descent.
import ./grid { Grid, Ground, Height, Index, Terrain, no_other_cells_matter }
import ./request { Request }
import ./route { Station }
import ./totals { Totals, are_totals, net_rise, total_rise }
import ./units { Noise, Point }

// A slip in the spacing mustn't exhaust the memory of a service that takes minutes to restart.
pub const max_samples = 1_000_000

// Cells are looked up for this many samples at a time.
const batch_size = 4096

pub data Sample { station: Station, ground: Ground }

pub type Profile {
  pub readonly samples: List<Sample>,
  pub readonly noise: Noise,
  pub readonly climb: Int,
  pub readonly descent: Int,
}
  claim are_totals(@climb, @descent, heights_of(@samples), @noise)
  claim if @noise == 0 { @climb == total_rise(heights_of(@samples)) }
  claim 0 <= @climb <= total_rise(heights_of(@samples)) and @descent >= 0
  claim @climb - @descent == net_rise(heights_of(@samples))

spec fn heights_of(samples: [Sample]) -> [Height] { samples.map(sample => sample.ground.height) }

fn Profile.new(take samples: List<Sample>, noise: Noise) -> Profile {
  claim result.samples == samples and result.noise == noise

  Totals { climb, descent } = Totals(samples.map(sample => sample.ground.height), noise)
  Profile { samples, noise, climb, descent }
}

pub type CutError = too_many_samples(i128) | no_ground(Point)

// Returns each cell that counts toward the samples at these stations, once.
fn cells_for(stations: [Station], grid: Grid) -> List<Index> {
  claim every station in stations {
    every cell in grid.cells_that_matter(station.point) { result.has(cell) }
  }

  var cells = Set<Index>()
  for index, station in stations {
    invariant every earlier in stations[..index] {
      every cell in grid.cells_that_matter(earlier.point) { cells.has(cell) }
    }

    needed = grid.cells_needed(station.point)
    spec before = cells
    for at, cell in needed {
      invariant every kept in before { cells.has(kept) }
      invariant every done in needed[..at] { cells.has(done) }

      cells.add(cell)
    }
  }

  cells.keys()
}

// This only exists because a claim can't name the calls of a parameter.
fn fetch<E>(cells: [Index], look_up: fn([Index]) -> Terrain fails E) -> Terrain { look_up(cells) }

// Says that every look-up so far has agreed with this terrain.
spec fn was_fetched_from(terrain: Terrain) -> Bool {
  every fetch(cells, _) returned found {
    every cell in cells { found.get(cell) == terrain.get(cell) }
  }
}

// `look_up` returns the ground of each of the given cells that has any.
pub fn cut<E>(
  request: Request,
  grid: Grid,
  noise: Noise,
  look_up: fn([Index]) -> Terrain fails E,
) -> Profile {
  claim if succeeds { result.noise == noise }
  claim if succeeds {
    result.samples.map(sample => sample.station) == request.route.stations(request.spacing)
  }

  // Each sample has the ground that the whole terrain gives its point, however it's cut into
  // batches.
  claim if succeeds {
    every terrain: Terrain {
      if was_fetched_from(terrain) {
        every sample in result.samples {
          grid.is_ground_at(sample.station.point, terrain, sample.ground)
        }
      }
    }
  }

  // A request is only refused for a reason.
  claim if fails {
    request.route.station_count(request.spacing) > max_samples
      or fetch failed _
      or every terrain: Terrain {
        if was_fetched_from(terrain) {
          any station in request.route.stations(request.spacing) {
            not grid.has_ground(station.point, terrain)
          }
        }
      }
  }

  count = request.route.station_count(request.spacing)
  if count > max_samples { fail CutError.too_many_samples(count) }

  stations = request.route.stations(request.spacing)
  var samples = List<Sample>(), cells = Terrain()
  for index, station in stations {
    // `cells` is right for the rest of this batch.
    invariant every terrain: Terrain {
      if was_fetched_from(terrain) {
        every at in index..min(index.round_up(batch_size), stations.size) {
          every cell in grid.cells_that_matter(stations[at].point) {
            cells.get(cell) == terrain.get(cell)
          }
        }
      }
    }

    // Each sample so far has its point's ground.
    invariant every terrain: Terrain {
      if was_fetched_from(terrain) {
        every sample in samples {
          grid.is_ground_at(sample.station.point, terrain, sample.ground)
        }
      }
    }

    if index % batch_size == 0 {
      cells = fetch(cells_for(stations[index..].first_items(batch_size), grid), look_up)
    }

    point = station.point

    // Without this step, the next takes a long search.
    prove every terrain: Terrain {
      if was_fetched_from(terrain) {
        every cell in grid.cells_that_matter(point) { cells.get(cell) == terrain.get(cell) }
      }
    }

    prove every terrain: Terrain {
      if was_fetched_from(terrain) {
        grid.has_ground(point, terrain) == grid.has_ground(point, cells) and every ground: Ground {
          grid.is_ground_at(point, terrain, ground) == grid.is_ground_at(point, cells, ground)
        }
      }
    } by {
      no_other_cells_matter(grid, point, cells, terrain)
    }

    ground = grid.ground_at(point, cells) else fail CutError.no_ground(point)
    samples.push(Sample { station, ground })
  }

  Profile(samples, noise)
}
