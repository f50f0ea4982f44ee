// Cuts a profile: the ground at each sample of a line, with the total climb and descent.
import ./grid { Grid, Ground, Index }
import ./line { Distance, Line, are_spaced }
import ./request { Request }
import ./units { Point }

// A slip in the spacing mustn't exhaust the memory of a service that takes minutes to restart.
pub const max_samples = 1_000_000

// Cells are looked up for this many samples at a time.
const batch_size = 4096

pub data Sample { distance: Distance, point: Point, ground: Ground }

pub type Profile {
  pub readonly samples: List<Sample> = [],
  pub readonly climb: Int = 0,
  pub readonly descent: Int = 0,
}
  claim @climb == total_rise(@samples)
  claim @climb >= 0 and @descent >= 0
  claim @climb - @descent == net_rise(@samples)

spec fn total_rise(samples: [Sample]) -> Int {
  if samples.size < 2 { return 0 }
  last = samples.size - 1
  total_rise(samples[..last])
    + max(samples[last].ground.height - samples[last - 1].ground.height, 0)
}

spec fn net_rise(samples: [Sample]) -> Int {
  if samples.is_empty() { return 0 }
  samples[samples.size - 1].ground.height - samples[0].ground.height
}

fn Profile.add(edit self, sample: Sample) {
  claim @samples == old @samples + [sample]

  if @samples.last() is some(previous) {
    rise = sample.ground.height - previous.ground.height
    if rise > 0 { @climb += rise } else { @descent -= rise }
  }

  @samples.push(sample)
}

pub type CutError = too_many_samples(Int) | no_ground(Point)

// Returns each cell that counts toward the samples at these distances, once.
fn cells_for(line: Line, distances: [Distance], grid: Grid) -> List<Index> {
  var cells = Set<Index>()
  for distance in distances {
    for share in grid.shares(line.point_at(distance)) { cells.add(share.cell) }
  }

  cells.keys()
}

// `look_up` returns the ground of each of the given cells that has any.
pub fn cut<E>(
  request: Request,
  grid: Grid,
  look_up: fn([Index]) -> Map<Index, Ground> fails E,
) -> Profile {
  claim if succeeds {
    are_spaced(
      result.samples.map(sample => sample.distance),
      request.spacing,
      Line(request.start, request.end).length,
    )
  }

  claim if succeeds {
    every sample in result.samples {
      sample.point == Line(request.start, request.end).point_at(sample.distance)
    }
  }

  line = Line(request.start, request.end)
  count = line.sample_count(request.spacing)
  if count > max_samples { fail CutError.too_many_samples(count) }

  distances = line.distances(request.spacing)
  var profile = Profile {}, cells = Map<Index, Ground>()
  for index, distance in distances {
    invariant profile.samples.size == index
    invariant every at, sample in profile.samples {
      sample.distance == distances[at] and sample.point == line.point_at(sample.distance)
    }

    if index % batch_size == 0 {
      cells = look_up(cells_for(line, distances[index..].first_items(batch_size), grid))
    }

    point = line.point_at(distance)
    ground = grid.ground_at(point, cells) else fail CutError.no_ground(point)
    profile.add(Sample { distance, point, ground })
  }

  profile
}
