// Says what the ground at a point should be, and proves what follows from that. None of this runs,
// and it calls none of the code but `stand_ins`, which the lemmas on borders judge.
part of grid

// Returns how far the point is from the cell's centre, east or west, and north or south.
pub spec fn Grid.gaps(self, cell: Index, point: Point) -> (Int, Int) {
  east = point.x - @origin.x - cell.column * @cell_size
  north = point.y - @origin.y - cell.row * @cell_size
  (east.abs(), north.abs())
}

pub spec fn Grid.counts_toward(self, cell: Index, point: Point) -> Bool {
  (east, north) = @gaps(cell, point)
  max(east, north) < @cell_size
}

pub spec fn Grid.holds(self, cell: Index, point: Point) -> Bool {
  (east, north) = @gaps(cell, point)
  2 * max(east, north) <= @cell_size
}

spec fn Axis.holds(self, number: Int, at: Int) -> Bool {
  2 * (at - @origin - number * @cell_size).abs() <= @cell_size
}

spec fn reach(cell_size: Int, overhangs: Bool) -> Int {
  cell_size / 2 + if overhangs { 1 } else { 0 }
}

spec fn Axis.covers(self, number: Int, at: Int) -> Bool {
  offset = at - @origin - number * @cell_size
  -reach(@cell_size, @overhangs_below) <= offset <= reach(@cell_size, @overhangs_above)
}

// Says that the point is in the cell, on its border, or where a point on its border may round to.
pub spec fn Grid.covers(self, cell: Index, point: Point) -> Bool {
  east = point.x - @origin.x - cell.column * @cell_size
  north = point.y - @origin.y - cell.row * @cell_size
  -reach(@cell_size, @overhang.west) <= east <= reach(@cell_size, @overhang.east)
    and -reach(@cell_size, @overhang.south) <= north <= reach(@cell_size, @overhang.north)
}

pub spec fn Grid.weight(self, cell: Index, point: Point) -> Int {
  (east, north) = @gaps(cell, point)
  (@cell_size - east) * (@cell_size - north)
}

pub spec fn Grid.cells_around(self, point: Point) -> [Index] {
  claim every cell: Index { result.has(cell) == @counts_toward(cell, point) }
  claim result.size <= 4

  column = (point.x - @origin.x).floor_div(@cell_size)
  row = (point.y - @origin.y).floor_div(@cell_size)
  [
    Index { column, row },
    Index { column, row: row + 1 },
    Index { column: column + 1, row },
    Index { column: column + 1, row: row + 1 },
  ].filter(cell => @counts_toward(cell, point))
}

pub spec fn Grid.has_ground(self, point: Point, terrain: Terrain) -> Bool {
  any cell in @cells_around(point) { terrain.has(cell) and @holds(cell, point) }
}

pub spec fn Grid.total_weight(self, cells: [Index], point: Point, terrain: Terrain) -> Int {
  cells.sum(cell => if terrain.has(cell) { @weight(cell, point) } else { 0 })
}

pub spec fn Grid.weighted_heights(self, cells: [Index], point: Point, terrain: Terrain) -> Int {
  cells.sum(cell => @weight(cell, point) * (terrain.get(cell)?.height else 0))
}

// Says that the height is the weighted mean of the cells around the point, to the nearest
// millimetre, and is marked as filled exactly when one of them is.
pub spec fn Grid.is_ground_at(self, point: Point, terrain: Terrain, ground: Ground) -> Bool {
  cells = @cells_around(point)
  weight = @total_weight(cells, point, terrain)
  total = @weighted_heights(cells, point, terrain)
  @has_ground(point, terrain)
    and is_nearest_ratio(ground.height, total, weight)
    and ground.is_filled == cells.any(cell => terrain.get(cell)?.is_filled == true)
}

// Returns the point that gives this one its ground.
pub spec fn Grid.footing(self, point: Point, terrain: Terrain) -> Point {
  @stand_ins(point).first_where(stand_in => @has_ground(stand_in, terrain)) else point
}

pub spec fn Grid.has_ground_near(self, point: Point, terrain: Terrain) -> Bool {
  @has_ground(@footing(point, terrain), terrain)
}

pub spec fn Grid.is_ground_near(self, point: Point, terrain: Terrain, ground: Ground) -> Bool {
  @is_ground_at(@footing(point, terrain), terrain, ground)
}

pub spec fn Grid.cells_near(self, point: Point) -> [Index] {
  @stand_ins(point).flat_map(stand_in => @cells_around(stand_in))
}

// Says that `rounded` is total / weight to the nearest whole number, with halves rounded up.
pub spec fn is_nearest_ratio(rounded: Int, total: Int, weight: Int) -> Bool {
  -weight < 2 * (rounded * weight - total) <= weight
}

// Cells that are a whole cell or more from a point make no difference to its ground.
pub proof fn far_cells_dont_matter(grid: Grid, point: Point, one: Terrain, other: Terrain) {
  require every cell in grid.cells_around(point) { one.get(cell) == other.get(cell) }
  claim grid.has_ground(point, one) == grid.has_ground(point, other)
  claim every ground: Ground {
    grid.is_ground_at(point, one, ground) == grid.is_ground_at(point, other, ground)
  }
}

// Nor do those that are that far from all its stand-ins.
pub proof fn only_near_cells_matter(grid: Grid, point: Point, one: Terrain, other: Terrain) {
  require every cell in grid.cells_near(point) { one.get(cell) == other.get(cell) }
  claim grid.has_ground_near(point, one) == grid.has_ground_near(point, other)
  claim every ground: Ground {
    grid.is_ground_near(point, one, ground) == grid.is_ground_near(point, other, ground)
  }

  prove every stand_in in grid.stand_ins(point) {
    grid.has_ground(stand_in, one) == grid.has_ground(stand_in, other)
  } by {
    far_cells_dont_matter(grid, stand_in, one, other)
  }

  prove grid.footing(point, one) == grid.footing(point, other)

  far_cells_dont_matter(grid, grid.footing(point, one), one, other)
}

// A point has ground if a cell that has any covers it, short of the limit on coordinates.
pub proof fn a_border_has_ground(grid: Grid, point: Point, terrain: Terrain, cell: Index) {
  require terrain.has(cell) and grid.covers(cell, point)
  require max(point.x.abs(), point.y.abs()) < max_coordinate
  claim grid.has_ground_near(point, terrain)

  xs = grid.columns().stand_ins(point.x)
  ys = grid.rows().stand_ins(point.y)
  x = xs.first_where(place => grid.columns().holds(cell.column, place)) else point.x
  y = ys.first_where(place => grid.rows().holds(cell.row, place)) else point.y
  inside = Point { x, y }
  prove grid.stand_ins(point).has(inside)
  prove grid.holds(cell, inside)
  prove grid.has_ground(inside, terrain)
}

// No other point has ground. A point only takes another's if it has none itself, and then from a
// millimetre away in either direction.
pub proof fn ground_ends_at_the_border(grid: Grid, point: Point, terrain: Terrain) {
  spec footing = grid.footing(point, terrain)
  claim if grid.has_ground_near(point, terrain) {
    any cell in grid.cells_around(footing) { terrain.has(cell) and grid.covers(cell, point) }
  }

  claim if grid.has_ground(point, terrain) { footing == point }
  claim (footing.x - point.x).abs() <= 1 and (footing.y - point.y).abs() <= 1

  prove grid.stand_ins(point).has(footing)
  prove grid.columns().stand_ins(point.x).has(footing.x)
  prove grid.rows().stand_ins(point.y).has(footing.y)
}

// A point has one height and one mark, so it can't matter which line or batch it's sampled in.
pub proof fn a_point_has_one_ground(
  grid: Grid,
  point: Point,
  terrain: Terrain,
  a: Ground,
  b: Ground,
) {
  require grid.is_ground_at(point, terrain, a) and grid.is_ground_at(point, terrain, b)
  claim a == b
}

// Two tiles that agree on a column or a row give the same ground all along it, whatever else they
// hold.
pub proof fn a_seam_has_one_ground(
  grid: Grid,
  point: Point,
  seam: Int,
  one: Terrain,
  other: Terrain,
) {
  require (point.x == grid.origin.x + seam * grid.cell_size
      and every cell: Index { cell.column != seam or one.get(cell) == other.get(cell) })
    or (point.y == grid.origin.y + seam * grid.cell_size
      and every cell: Index { cell.row != seam or one.get(cell) == other.get(cell) })
  claim grid.has_ground(point, one) == grid.has_ground(point, other)
  claim every a: Ground, b: Ground {
    if grid.is_ground_at(point, one, a) and grid.is_ground_at(point, other, b) { a == b }
  }

  far_cells_dont_matter(grid, point, one, other)
  prove every a: Ground, b: Ground {
    if grid.is_ground_at(point, one, a) and grid.is_ground_at(point, one, b) { a == b }
  } by {
    a_point_has_one_ground(grid, point, one, a, b)
  }
}

// A point on such a seam has its stand-ins there too, unless a cell is so small that its overhang
// reaches the next one's centre.
pub proof fn stand_ins_keep_to_a_seam(grid: Grid, point: Point, seam: Int, stand_in: Point) {
  require grid.cell_size > 2 and grid.stand_ins(point).has(stand_in)
  claim if point.x == grid.origin.x + seam * grid.cell_size { stand_in.x == point.x }
  claim if point.y == grid.origin.y + seam * grid.cell_size { stand_in.y == point.y }
}

// Sampling digs no pit and raises no bump between the cells.
pub proof fn ground_stays_between_its_cells(
  grid: Grid,
  point: Point,
  terrain: Terrain,
  ground: Ground,
  low: Int,
  high: Int,
) {
  require grid.is_ground_at(point, terrain, ground)
  require every cell in grid.cells_around(point) {
    if terrain.get(cell) is some(near) { low <= near.height <= high }
  }

  claim low <= ground.height <= high

  weighted_heights_are_between(grid, grid.cells_around(point), point, terrain, low, high)
}

proof fn weighted_heights_are_between(
  grid: Grid,
  cells: [Index],
  point: Point,
  terrain: Terrain,
  low: Int,
  high: Int,
) {
  require every cell in cells { grid.counts_toward(cell, point) }
  require every cell in cells {
    if terrain.get(cell) is some(near) { low <= near.height <= high }
  }

  claim low * grid.total_weight(cells, point, terrain)
    <= grid.weighted_heights(cells, point, terrain)
    <= high * grid.total_weight(cells, point, terrain)

  if cells.last() is some(last) {
    prove grid.weight(last, point) > 0
    weighted_heights_are_between(grid, cells[..cells.size - 1], point, terrain, low, high)
  }
}
