// Says what a sample's ground should be, and proves what follows from that. `cut` promises
// `is_ground_at` of every sample. None of this runs, and it calls none of the code but `stand_ins`,
// which the lemmas on borders judge.
part of grid

spec fn Axis.holds(self, number: Int, at: Int) -> Bool {
  2 * (at - @origin - number * @cell_size).abs() <= @cell_size
}

spec fn reach(cell_size: Int, overhangs: Bool) -> Int {
  cell_size / 2 + if overhangs { 1 } else { 0 }
}

spec fn Axis.covers(self, number: Int, at: Int) -> Bool {
  offset = at - @origin - number * @cell_size
  -reach(@cell_size, @overhangs_below) <= offset <= reach(@cell_size, @overhangs_above)
}

// Says that the point is in the cell, on its border, or where a point on its border may round to.
pub spec fn Grid.covers(self, cell: Index, point: Point) -> Bool {
  east = point.x - @origin.x - cell.column * @cell_size
  north = point.y - @origin.y - cell.row * @cell_size
  -reach(@cell_size, @overhang.west) <= east <= reach(@cell_size, @overhang.east)
    and -reach(@cell_size, @overhang.south) <= north <= reach(@cell_size, @overhang.north)
}

// Returns where this point's ground is interpolated. `ground_ends_at_the_border` shows that it's
// the point itself if that's in a cell, and never more than a millimetre off in either direction.
spec fn Grid.footing(self, point: Point, terrain: Terrain) -> Point {
  @stand_ins(point).first_where(stand_in => @is_in_a_cell(stand_in, terrain)) else point
}

pub spec fn Grid.has_ground(self, point: Point, terrain: Terrain) -> Bool {
  @is_in_a_cell(@footing(point, terrain), terrain)
}

pub spec fn Grid.is_ground_at(self, point: Point, terrain: Terrain, ground: Ground) -> Bool {
  @is_interpolation(@footing(point, terrain), terrain, ground)
}

pub spec fn Grid.cells_that_matter(self, point: Point) -> [Index] {
  @stand_ins(point).flat_map(stand_in => @cells_around(stand_in))
}

// A point's ground is the same in any part of the region that has the cells that matter to it.
pub proof fn no_other_cells_matter(grid: Grid, point: Point, one: Terrain, other: Terrain) {
  require every cell in grid.cells_that_matter(point) { one.get(cell) == other.get(cell) }
  claim grid.has_ground(point, one) == grid.has_ground(point, other)
  claim every ground: Ground {
    grid.is_ground_at(point, one, ground) == grid.is_ground_at(point, other, ground)
  }

  prove every stand_in in grid.stand_ins(point) {
    grid.is_in_a_cell(stand_in, one) == grid.is_in_a_cell(stand_in, other)
  } by {
    interpolation_ignores_far_cells(grid, stand_in, one, other)
  }

  prove grid.footing(point, one) == grid.footing(point, other)

  interpolation_ignores_far_cells(grid, grid.footing(point, one), one, other)
}

// A point has ground if a cell that has any covers it, short of the limit on coordinates.
pub proof fn a_border_has_ground(grid: Grid, point: Point, terrain: Terrain, cell: Index) {
  require terrain.has(cell) and grid.covers(cell, point)
  require max(point.x.abs(), point.y.abs()) < max_coordinate
  claim grid.has_ground(point, terrain)

  xs = grid.columns().stand_ins(point.x)
  ys = grid.rows().stand_ins(point.y)
  x = xs.first_where(place => grid.columns().holds(cell.column, place)) else point.x
  y = ys.first_where(place => grid.rows().holds(cell.row, place)) else point.y
  inside = Point { x, y }
  prove grid.stand_ins(point).has(inside)
  prove grid.holds(cell, inside)
  prove grid.is_in_a_cell(inside, terrain)
}

// No other point has ground. A point only takes another's if it has none itself, and then from a
// millimetre away in either direction.
pub proof fn ground_ends_at_the_border(grid: Grid, point: Point, terrain: Terrain) {
  spec footing = grid.footing(point, terrain)
  claim if grid.has_ground(point, terrain) {
    any cell in grid.cells_around(footing) { terrain.has(cell) and grid.covers(cell, point) }
  }

  claim if grid.is_in_a_cell(point, terrain) { footing == point }
  claim (footing.x - point.x).abs() <= 1 and (footing.y - point.y).abs() <= 1

  prove grid.stand_ins(point).has(footing)
  prove grid.columns().stand_ins(point.x).has(footing.x)
  prove grid.rows().stand_ins(point.y).has(footing.y)
}

// A point has one height and one mark, so it can't matter which line or batch it's sampled in.
pub proof fn a_point_has_one_ground(
  grid: Grid,
  point: Point,
  terrain: Terrain,
  a: Ground,
  b: Ground,
) {
  require grid.is_ground_at(point, terrain, a) and grid.is_ground_at(point, terrain, b)
  claim a == b
}

// Two tiles that agree on a column or a row give the same ground all along it, whatever else they
// hold.
pub proof fn a_seam_has_one_ground(
  grid: Grid,
  point: Point,
  seam: Int,
  one: Terrain,
  other: Terrain,
) {
  require grid.cell_size > 2 and grid.is_on_agreed_seam(point, seam, one, other)
  claim grid.has_ground(point, one) == grid.has_ground(point, other)
  claim every a: Ground, b: Ground {
    if grid.is_ground_at(point, one, a) and grid.is_ground_at(point, other, b) { a == b }
  }

  prove every stand_in in grid.stand_ins(point) {
    grid.is_on_agreed_seam(stand_in, seam, one, other)
      and grid.is_in_a_cell(stand_in, one) == grid.is_in_a_cell(stand_in, other)
  } by {
    stand_ins_keep_to_a_seam(grid, point, seam, stand_in)
    a_seam_has_one_interpolation(grid, stand_in, seam, one, other)
  }

  prove grid.footing(point, one) == grid.footing(point, other)

  a_seam_has_one_interpolation(grid, grid.footing(point, one), seam, one, other)
}

// A point on such a seam has its stand-ins there too, unless a cell is so small that its overhang
// reaches the next one's centre.
pub proof fn stand_ins_keep_to_a_seam(grid: Grid, point: Point, seam: Int, stand_in: Point) {
  require grid.cell_size > 2 and grid.stand_ins(point).has(stand_in)
  claim if point.x == grid.origin.x + seam * grid.cell_size { stand_in.x == point.x }
  claim if point.y == grid.origin.y + seam * grid.cell_size { stand_in.y == point.y }
}

// Sampling digs no pit and raises no bump between the cells.
pub proof fn ground_stays_between_its_cells(
  grid: Grid,
  point: Point,
  terrain: Terrain,
  ground: Ground,
  low: Int,
  high: Int,
) {
  spec footing = grid.footing(point, terrain)

  require grid.is_ground_at(point, terrain, ground)
  require every cell in grid.cells_around(footing) {
    if terrain.get(cell) is some(near) { low <= near.height <= high }
  }

  claim low <= ground.height <= high

  weighted_heights_are_between(grid, grid.cells_around(footing), footing, terrain, low, high)
}
