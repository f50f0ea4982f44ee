const grid = Grid { origin: Point { x: 100, y: -100 }, cell_size: 10 }

// Four cells, of which the north-east one is filled.
fn square() -> Map<Index, Ground> {
  Map.of_pairs([
    (Index { column: 0, row: 0 }, Ground { height: 0, is_filled: false }),
    (Index { column: 1, row: 0 }, Ground { height: 100, is_filled: false }),
    (Index { column: 0, row: 1 }, Ground { height: -200, is_filled: false }),
    (Index { column: 1, row: 1 }, Ground { height: 1000, is_filled: true }),
  ])
}

fn ground(x: Coordinate, y: Coordinate) -> Ground? { grid.interpolate(Point { x, y }, square()) }

test "a cell's centre has that cell's height" {
  expect ground(100, -90) == Ground { height: -200, is_filled: false }
  expect ground(110, -90) == Ground { height: 1000, is_filled: true }
}

test "a filled cell only marks the points that it counts toward" {
  expect ground(103, -100) == Ground { height: 30, is_filled: false }
  expect ground(103, -99) == Ground { height: 43, is_filled: true }
}

test "the ground reaches the outer border of the cells, and no further" {
  expect ground(95, -105) == Ground { height: 0, is_filled: false }
  expect ground(104, -105) == Ground { height: 40, is_filled: false }
  expect ground(each(94, 116), -100) is none
  expect ground(100, each(-106, -84)) is none
}

test "an overhang has the ground of the border beside it, and no other point changes" {
  wider = Grid { ..grid, overhang: Overhang { east: true, south: true } }
  x = each(93..=118)
  y = each(-108..=-83)
  expected = ground(if x == 116 { 115 } else { x }, if y == -106 { -105 } else { y })
  expect wider.ground_at(Point { x, y }, square()) == expected
}

type Small = Int where -1000 <= it <= 1000

test "a plane is reproduced exactly" (x: Small, y: Small, east_slope: Small, north_slope: Small) {
  point = Point { x, y }
  cells = Map.of(grid.shares(point), share => {
    height = (100 + 10 * share.cell.column) * east_slope + (10 * share.cell.row - 100) * north_slope
    (share.cell, Ground { height, is_filled: false })
  })

  expect grid.interpolate(point, cells)?.height == x * east_slope + y * north_slope
}

test "level ground stays level on any grid" (any_grid: Grid, point: Point, level: Ground) {
  cells = Map.of(any_grid.shares(point), share => (share.cell, level))
  expect any_grid.interpolate(point, cells) == level
}
