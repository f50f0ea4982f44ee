// Works out the ground at a point from the cells around it. All tiles lie on one grid, and nothing
// here knows which tile a cell came from, so a point on a seam can only have one height.
part ground_rules, interpolation, interpolation_rules

import ./units { Coordinate, Point, max_coordinate }

// A thousand kilometres. Anything beyond that is a damaged number, and not a height.
const max_height = 1_000_000_000

pub type Height = Int where -max_height <= it <= max_height
pub type CellSize = Int where 1 <= it <= max_coordinate
type Weight = i128 where 1 <= it <= i128(max_coordinate) * max_coordinate

// Centres and points are both rounded, so a point on a cell's border can end up more than half a
// cell from its centre, by a millimetre at most. These are the sides on which that can happen.
pub data Overhang {
  west: Bool = false,
  east: Bool = false,
  south: Bool = false,
  north: Bool = false,
}

// The origin is the centre of the cell in column 0 and row 0. Columns run east, and rows north.
pub data Grid { origin: Point, cell_size: CellSize, overhang: Overhang = Overhang {} }
pub data Index { column: Int, row: Int }
pub data Ground { height: Height, is_filled: Bool }

// The ground of each cell that has any, in all or part of the region.
pub type Terrain = Map<Index, Ground>

// Gives a sample its ground, by interpolating at the first of the point's stand-ins that's in a
// cell. That's the point itself, unless rounding has put it just past a border.
pub fn Grid.ground_at(self, point: Point, cells: Terrain) -> Ground? {
  claim (result is not none) == @has_ground(point, cells)
  claim if result is some(ground) { @is_ground_at(point, cells, ground) }

  // Nearly every point is in a cell, and needs no list.
  if @interpolate(point, cells) is some(ground) { return ground }
  for stand_in in @stand_ins(point) {
    if @interpolate(stand_in, cells) is some(ground) { return ground }
  }

  none
}

// Returns the cells that `ground_at` may ask about. Some may be there twice.
pub fn Grid.cells_needed(self, point: Point) -> List<Index> {
  claim result == @cells_that_matter(point)

  @stand_ins(point).flat_map(stand_in => @shares(stand_in).map(share => share.cell))
}

// The grid's columns or its rows, and whether their lower and upper borders overhang.
data Axis { origin: Coordinate, cell_size: CellSize, overhangs_below: Bool, overhangs_above: Bool }

fn Grid.columns(self) -> Axis {
  Axis {
    origin: @origin.x,
    cell_size: @cell_size,
    overhangs_below: @overhang.west,
    overhangs_above: @overhang.east,
  }
}

fn Grid.rows(self) -> Axis {
  Axis {
    origin: @origin.y,
    cell_size: @cell_size,
    overhangs_below: @overhang.south,
    overhangs_above: @overhang.north,
  }
}

fn Axis.stand_ins(self, at: Coordinate) -> List<Coordinate> {
  claim result.first() == at
  claim every place in result { (place - at).abs() <= 1 }
  claim every place in result, number: Int {
    if at == @origin + number * @cell_size and @cell_size > 2 { place == at }
  }

  // A column or a row covers a place exactly when it holds one of that place's stand-ins.
  claim every place in result, number: Int {
    if @holds(number, place) { @covers(number, at) }
  }

  claim every number: Int {
    if @covers(number, at) and at.abs() < max_coordinate {
      any place in result { @holds(number, place) }
    }
  }

  var places: List<Coordinate> = [at]
  if @overhangs_above and (at - 1 - @origin).floor_mod(@cell_size) == @cell_size / 2 {
    if Coordinate.of(at - 1) is some(inside) { places.push(inside) }
  }

  if @overhangs_below and (@origin - at - 1).floor_mod(@cell_size) == @cell_size / 2 {
    if Coordinate.of(at + 1) is some(inside) { places.push(inside) }
  }

  places
}

// Returns the point itself and then, for each cell that overhangs it, the nearest point in that
// cell.
fn Grid.stand_ins(self, point: Point) -> List<Point> {
  claim result.first() == point
  claim every other: Point {
    result.has(other)
      == (@columns().stand_ins(point.x).has(other.x) and @rows().stand_ins(point.y).has(other.y))
  }

  ys = @rows().stand_ins(point.y)
  @columns().stand_ins(point.x).flat_map(x => ys.map(y => Point { x, y }))
}
