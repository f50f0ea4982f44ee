// Works out the ground at a point from the cells around it. All tiles lie on one grid, and nothing
// here knows which tile a cell came from, so a point on a seam can only have one height.
part ground_rules

import ./units { Coordinate, Point, max_coordinate }

// A thousand kilometres. Anything beyond that is a damaged number, and not a height.
const max_height = 1_000_000_000

pub type Height = Int where -max_height <= it <= max_height
pub type CellSize = Int where 1 <= it <= max_coordinate
type Weight = i128 where 1 <= it <= i128(max_coordinate) * max_coordinate

// Centres and points are both rounded, so a point on a cell's border can end up more than half a
// cell from its centre, by a millimetre at most. These are the sides on which that can happen.
pub data Overhang {
  west: Bool = false,
  east: Bool = false,
  south: Bool = false,
  north: Bool = false,
}

// The origin is the centre of the cell in column 0 and row 0. Columns run east, and rows north.
pub data Grid { origin: Point, cell_size: CellSize, overhang: Overhang = Overhang {} }
pub data Index { column: Int, row: Int }
pub data Ground { height: Height, is_filled: Bool }

// The ground of each cell that has any, in all or part of the region.
pub type Terrain = Map<Index, Ground>

// A column or a row whose centre is less than one cell away. Its nearness is the cell size less
// that distance.
data Lane { number: Int, nearness: CellSize }

// A cell's part in the height of a point.
pub data Share { cell: Index, weight: Weight, holds_point: Bool }

fn lanes_near(at: Coordinate, origin: Coordinate, cell_size: CellSize) -> List<Lane> {
  claim result.sum(lane => lane.nearness) == cell_size
  claim every lane in result {
    lane.nearness == cell_size - (at - origin - lane.number * cell_size).abs()
  }

  number = (at - origin).floor_div(cell_size)
  past = (at - origin).floor_mod(cell_size)
  before = Lane { number, nearness: cell_size - past }
  if past == 0 { [before] } else { [before, Lane { number: number + 1, nearness: past }] }
}

// Returns the cells that count toward a point, with their bilinear weights.
pub fn Grid.shares(self, point: Point) -> List<Share> {
  claim result.sum(share => share.weight) == @cell_size * @cell_size
  claim result.map(share => share.cell) == @cells_around(point)
  claim every share in result {
    share.weight == @weight(share.cell, point) and share.holds_point == @holds(share.cell, point)
  }

  // A point on a row or a column of cell centres, such as an edge that two tiles share, takes
  // nothing from the cells on either side of it.
  claim every share in result, column: Int {
    if point.x == @origin.x + column * @cell_size { share.cell.column == column }
  }

  claim every share in result, row: Int {
    if point.y == @origin.y + row * @cell_size { share.cell.row == row }
  }

  var shares = List<Share>()
  for column in lanes_near(point.x, @origin.x, @cell_size) {
    for row in lanes_near(point.y, @origin.y, @cell_size) {
      shares.push(Share {
        cell: Index { column: column.number, row: row.number },
        weight: i128(column.nearness) * row.nearness,
        holds_point: 2 * min(column.nearness, row.nearness) >= @cell_size,
      })
    }
  }

  shares
}

data Part { weight: Weight, ground: Ground }

// Returns the weighted mean, to the nearest millimetre.
fn blend(parts: [Part]) -> Ground {
  require 1 <= parts.size <= 4
  claim result.is_filled == parts.any(part => part.ground.is_filled)
  claim is_nearest_ratio(
    result.height,
    parts.sum(part => part.weight * part.ground.height),
    parts.sum(part => part.weight),
  )

  // Sampling adds no dip or bump of its own.
  claim parts.any(part => part.ground.height <= result.height)
  claim parts.any(part => part.ground.height >= result.height)

  var total: i128 = 0, weight: i128 = 0
  for part in parts {
    total += part.weight * part.ground.height
    weight += part.weight
  }

  Ground {
    height: Int((2 * total + weight).floor_div(2 * weight)),
    is_filled: parts.any(part => part.ground.is_filled),
  }
}

// Returns none if the point isn't inside or on the border of one of these cells. In the outer half
// of a cell at the region's edge, the height comes from just the cells that exist.
pub fn Grid.ground_at(self, point: Point, cells: Terrain) -> Ground? {
  claim (result is not none) == @has_ground(point, cells)
  claim if result is some(ground) { @is_ground_at(point, cells, ground) }

  shares = @shares(point)
  if not shares.any(share => share.holds_point and cells.has(share.cell)) { return none }
  parts =
    shares.filter_map(share => Part { weight: share.weight, ground: try cells.get(share.cell) })

  spec around = @cells_around(point)
  prove parts.sum(part => part.weight)
    == shares.sum(share => if cells.has(share.cell) { share.weight } else { 0 })
  prove parts.sum(part => part.weight * part.ground.height)
    == shares.sum(share => share.weight * (cells.get(share.cell)?.height else 0))
  prove parts.any(part => part.ground.is_filled)
    == shares.any(share => cells.get(share.cell)?.is_filled == true)
  prove parts.sum(part => part.weight)
    == around.sum(cell => if cells.has(cell) { @weight(cell, point) } else { 0 })
  prove parts.sum(part => part.weight * part.ground.height)
    == around.sum(cell => @weight(cell, point) * (cells.get(cell)?.height else 0))
  prove parts.any(part => part.ground.is_filled)
    == around.any(cell => cells.get(cell)?.is_filled == true)
  blend(parts)
}

// The grid's columns or its rows, and whether their lower and upper borders overhang.
data Axis { origin: Coordinate, cell_size: CellSize, overhangs_below: Bool, overhangs_above: Bool }

fn Grid.columns(self) -> Axis {
  Axis {
    origin: @origin.x,
    cell_size: @cell_size,
    overhangs_below: @overhang.west,
    overhangs_above: @overhang.east,
  }
}

fn Grid.rows(self) -> Axis {
  Axis {
    origin: @origin.y,
    cell_size: @cell_size,
    overhangs_below: @overhang.south,
    overhangs_above: @overhang.north,
  }
}

fn Axis.stand_ins(self, at: Coordinate) -> List<Coordinate> {
  claim result.first() == at
  claim every place in result { (place - at).abs() <= 1 }
  claim every place in result, number: Int {
    if at == @origin + number * @cell_size and @cell_size > 2 { place == at }
  }

  // A column or a row covers a place exactly when it holds one of that place's stand-ins.
  claim every place in result, number: Int {
    if @holds(number, place) { @covers(number, at) }
  }

  claim every number: Int {
    if @covers(number, at) and at.abs() < max_coordinate {
      any place in result { @holds(number, place) }
    }
  }

  var places: List<Coordinate> = [at]
  if @overhangs_above and (at - 1 - @origin).floor_mod(@cell_size) == @cell_size / 2 {
    if Coordinate.of(at - 1) is some(inside) { places.push(inside) }
  }

  if @overhangs_below and (@origin - at - 1).floor_mod(@cell_size) == @cell_size / 2 {
    if Coordinate.of(at + 1) is some(inside) { places.push(inside) }
  }

  places
}

// Returns the point itself and then, for each cell that overhangs it, the nearest point in that
// cell.
pub fn Grid.stand_ins(self, point: Point) -> List<Point> {
  claim result.first() == point
  claim every other: Point {
    result.has(other)
      == (@columns().stand_ins(point.x).has(other.x) and @rows().stand_ins(point.y).has(other.y))
  }

  ys = @rows().stand_ins(point.y)
  @columns().stand_ins(point.x).flat_map(x => ys.map(y => Point { x, y }))
}

// Returns the cells that `ground_near` may ask about. Some may be there twice.
pub fn Grid.cells_needed(self, point: Point) -> List<Index> {
  claim result == @cells_near(point)

  @stand_ins(point).flat_map(stand_in => @shares(stand_in).map(share => share.cell))
}

// Returns the ground of the point's first stand-in that has any.
pub fn Grid.ground_near(self, point: Point, cells: Terrain) -> Ground? {
  claim (result is not none) == @has_ground_near(point, cells)
  claim if result is some(ground) { @is_ground_near(point, cells, ground) }

  // Nearly every point has ground of its own, and needs no list.
  if @ground_at(point, cells) is some(ground) { return ground }
  for stand_in in @stand_ins(point) {
    if @ground_at(stand_in, cells) is some(ground) { return ground }
  }

  none
}
