// Works out the ground at a point from the cells around it. All tiles lie on one grid, and nothing
// here knows which tile a cell came from, so a point on a seam can only have one height.
import ./units { Coordinate, Point, max_coordinate }

// A thousand kilometres. Anything beyond that is a damaged number, and not a height.
const max_height = 1_000_000_000

pub type Height = Int where -max_height <= it <= max_height
pub type CellSize = Int where 1 <= it <= max_coordinate
type Weight = i128 where 1 <= it <= i128(max_coordinate) * max_coordinate

// The origin is the centre of the cell in column 0 and row 0. Columns run east, and rows north.
pub data Grid { origin: Point, cell_size: CellSize }
pub data Index { column: Int, row: Int }
pub data Ground { height: Height, is_filled: Bool }

// A column or a row whose centre is less than one cell away. Its nearness is the cell size less
// that distance.
data Lane { number: Int, nearness: CellSize }

// A cell's part in the height of a point.
pub data Share { cell: Index, weight: Weight, holds_point: Bool }

fn lanes_near(at: Coordinate, origin: Coordinate, cell_size: CellSize) -> List<Lane> {
  claim result.sum(lane => lane.nearness) == cell_size
  claim every lane in result {
    lane.nearness == cell_size - (at - origin - lane.number * cell_size).abs()
  }

  number = (at - origin).floor_div(cell_size)
  past = (at - origin).floor_mod(cell_size)
  before = Lane { number, nearness: cell_size - past }
  if past == 0 { [before] } else { [before, Lane { number: number + 1, nearness: past }] }
}

// Returns the cells that count toward a point, with their bilinear weights.
pub fn Grid.shares(self, point: Point) -> List<Share> {
  claim result.sum(share => share.weight) == @cell_size * @cell_size

  // A point on a row or a column of cell centres, such as an edge that two tiles share, takes
  // nothing from the cells on either side of it.
  claim every share in result, column: Int {
    if point.x == @origin.x + column * @cell_size { share.cell.column == column }
  }

  claim every share in result, row: Int {
    if point.y == @origin.y + row * @cell_size { share.cell.row == row }
  }

  var shares = List<Share>()
  for column in lanes_near(point.x, @origin.x, @cell_size) {
    for row in lanes_near(point.y, @origin.y, @cell_size) {
      shares.push(Share {
        cell: Index { column: column.number, row: row.number },
        weight: i128(column.nearness) * row.nearness,
        holds_point: 2 * min(column.nearness, row.nearness) >= @cell_size,
      })
    }
  }

  shares
}

data Part { weight: Weight, ground: Ground }

// Returns the weighted mean, to the nearest millimetre.
fn blend(parts: [Part]) -> Ground {
  require 1 <= parts.size <= 4
  claim result.is_filled == parts.any(part => part.ground.is_filled)

  // Sampling adds no dip or bump of its own.
  claim parts.any(part => part.ground.height <= result.height)
  claim parts.any(part => part.ground.height >= result.height)

  var total: i128 = 0, weight: i128 = 0
  for part in parts {
    total += part.weight * part.ground.height
    weight += part.weight
  }

  Ground {
    height: Int((2 * total + weight).floor_div(2 * weight)),
    is_filled: parts.any(part => part.ground.is_filled),
  }
}

// Returns none if the point isn't inside or on the border of one of these cells. In the outer half
// of a cell at the region's edge, the height comes from just the cells that exist.
pub fn Grid.ground_at(self, point: Point, cells: Map<Index, Ground>) -> Ground? {
  shares = @shares(point)
  if not shares.any(share => share.holds_point and cells.has(share.cell)) { return none }
  blend(shares.filter_map(share => Part {
    weight: share.weight,
    ground: try cells.get(share.cell),
  }))
}
