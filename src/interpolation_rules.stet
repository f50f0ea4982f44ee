// Says what interpolation should give, as a step toward ground_rules.stet. None of this runs, and
// none of it calls the code that it judges.
part of grid

// Returns how far the point is from the cell's centre, east or west, and north or south.
spec fn Grid.gaps(self, cell: Index, point: Point) -> (Int, Int) {
  east = point.x - @origin.x - cell.column * @cell_size
  north = point.y - @origin.y - cell.row * @cell_size
  (east.abs(), north.abs())
}

spec fn Grid.counts_toward(self, cell: Index, point: Point) -> Bool {
  (east, north) = @gaps(cell, point)
  max(east, north) < @cell_size
}

spec fn Grid.holds(self, cell: Index, point: Point) -> Bool {
  (east, north) = @gaps(cell, point)
  2 * max(east, north) <= @cell_size
}

spec fn Grid.weight(self, cell: Index, point: Point) -> Int {
  (east, north) = @gaps(cell, point)
  (@cell_size - east) * (@cell_size - north)
}

spec fn Grid.cells_around(self, point: Point) -> [Index] {
  claim every cell: Index { result.has(cell) == @counts_toward(cell, point) }
  claim result.size <= 4

  column = (point.x - @origin.x).floor_div(@cell_size)
  row = (point.y - @origin.y).floor_div(@cell_size)
  [
    Index { column, row },
    Index { column, row: row + 1 },
    Index { column: column + 1, row },
    Index { column: column + 1, row: row + 1 },
  ].filter(cell => @counts_toward(cell, point))
}

spec fn Grid.is_in_a_cell(self, point: Point, terrain: Terrain) -> Bool {
  any cell in @cells_around(point) { terrain.has(cell) and @holds(cell, point) }
}

spec fn Grid.total_weight(self, cells: [Index], point: Point, terrain: Terrain) -> Int {
  cells.sum(cell => if terrain.has(cell) { @weight(cell, point) } else { 0 })
}

spec fn Grid.weighted_heights(self, cells: [Index], point: Point, terrain: Terrain) -> Int {
  cells.sum(cell => @weight(cell, point) * (terrain.get(cell)?.height else 0))
}

// Says that the height is the weighted mean of the cells around the point, to the nearest
// millimetre, and is marked as filled exactly when one of them is.
spec fn Grid.is_interpolation(self, point: Point, terrain: Terrain, ground: Ground) -> Bool {
  cells = @cells_around(point)
  weight = @total_weight(cells, point, terrain)
  total = @weighted_heights(cells, point, terrain)
  @is_in_a_cell(point, terrain)
    and is_nearest_ratio(ground.height, total, weight)
    and ground.is_filled == cells.any(cell => terrain.get(cell)?.is_filled == true)
}

// Says that `rounded` is total / weight to the nearest whole number, with halves rounded up.
spec fn is_nearest_ratio(rounded: Int, total: Int, weight: Int) -> Bool {
  -weight < 2 * (rounded * weight - total) <= weight
}

// Cells that are a whole cell or more from a point make no difference there.
pub proof fn interpolation_ignores_far_cells(
  grid: Grid,
  point: Point,
  one: Terrain,
  other: Terrain,
) {
  require every cell in grid.cells_around(point) { one.get(cell) == other.get(cell) }
  claim grid.is_in_a_cell(point, one) == grid.is_in_a_cell(point, other)
  claim every ground: Ground {
    grid.is_interpolation(point, one, ground) == grid.is_interpolation(point, other, ground)
  }
}

proof fn a_point_has_one_interpolation(
  grid: Grid,
  point: Point,
  terrain: Terrain,
  a: Ground,
  b: Ground,
) {
  require grid.is_interpolation(point, terrain, a) and grid.is_interpolation(point, terrain, b)
  claim a == b
}

// Says that the point is on the column or the row numbered `seam`, and that the two terrains agree
// all along it.
spec fn Grid.is_on_agreed_seam(
  self,
  point: Point,
  seam: Int,
  one: Terrain,
  other: Terrain,
) -> Bool {
  (point.x == @origin.x + seam * @cell_size
      and every cell: Index { cell.column != seam or one.get(cell) == other.get(cell) })
    or (point.y == @origin.y + seam * @cell_size
      and every cell: Index { cell.row != seam or one.get(cell) == other.get(cell) })
}

// Unlike `a_seam_has_one_ground`, this holds however small the cells are.
pub proof fn a_seam_has_one_interpolation(
  grid: Grid,
  point: Point,
  seam: Int,
  one: Terrain,
  other: Terrain,
) {
  require grid.is_on_agreed_seam(point, seam, one, other)
  claim grid.is_in_a_cell(point, one) == grid.is_in_a_cell(point, other)
  claim every a: Ground, b: Ground {
    if grid.is_interpolation(point, one, a) and grid.is_interpolation(point, other, b) { a == b }
  }

  interpolation_ignores_far_cells(grid, point, one, other)
  prove every a: Ground, b: Ground {
    if grid.is_interpolation(point, one, a) and grid.is_interpolation(point, one, b) { a == b }
  } by {
    a_point_has_one_interpolation(grid, point, one, a, b)
  }
}

proof fn weighted_heights_are_between(
  grid: Grid,
  cells: [Index],
  point: Point,
  terrain: Terrain,
  low: Int,
  high: Int,
) {
  require every cell in cells { grid.counts_toward(cell, point) }
  require every cell in cells {
    if terrain.get(cell) is some(near) { low <= near.height <= high }
  }

  claim low * grid.total_weight(cells, point, terrain)
    <= grid.weighted_heights(cells, point, terrain)
    <= high * grid.total_weight(cells, point, terrain)

  if cells.last() is some(last) {
    prove grid.weight(last, point) > 0
    weighted_heights_are_between(grid, cells[..cells.size - 1], point, terrain, low, high)
  }
}
