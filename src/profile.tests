import ./route { Route }

const metre_grid = Grid { origin: Point { x: 0, y: 0 }, cell_size: 1000 }

// Cuts eastward along one row of cells that have these heights.
fn cut_row(heights: [Height], length: Int, spacing: Int) -> Profile {
  request = Request { route: Route([Point { x: 0, y: 0 }, Point { x: length, y: 0 }]), spacing }
  cut(request, metre_grid, 0, cells => {
    Map.of_pairs(cells.filter_map(cell => {
      (cell, Ground { height: try heights.get(cell.column), is_filled: false })
    }))
  })
}

fn Profile.heights(self) -> List<Height> { @samples.map(sample => sample.ground.height) }

test "climb and descent are added up separately" {
  profile = cut_row([10, 30, -10, 0], length: 3000, spacing: 700)
  expect profile.samples.map(sample => sample.station.distance) == [0, 700, 1400, 2100, 2800, 3000]
  expect profile.heights() == [10, 24, 14, -9, -2, 0]
  expect profile.climb == 23 and profile.descent == 33
}

test "samples on the cells' centres give their heights" (first: Height, rest: List<Height>) {
  heights = [first] + rest
  expect cut_row(heights, length: 1000 * rest.size, spacing: 1000).heights() == heights
}

test "a profile continues across batches" {
  heights = List<Height>.filled_by(2 * batch_size + 2, column => column % 7)
  expect cut_row(heights, length: 1000 * (heights.size - 1), spacing: 1000).heights() == heights
}

test "the first sample with no ground is named" {
  expect cut_row([1, 2], length: 5000, spacing: 500) fails :no_ground(Point { x: 2000, y: 0 })
}

test "one sample over the limit is refused" {
  expect cut_row([1], length: 1_000_000, spacing: 1) fails :too_many_samples(1_000_001)
}

test "the samples at waypoints count toward the limit" {
  waypoints = [0, 1, 1_999_998].map(x => Point { x, y: 0 })
  expect cut(
    Request { route: Route(waypoints), spacing: 2 },
    metre_grid,
    0,
    _ => Terrain(),
  ) fails :too_many_samples(1_000_001)
}
