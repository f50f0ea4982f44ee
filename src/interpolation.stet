// Interpolates between the centres of the cells around a point. Nothing here knows of overhangs.
part of grid

// A column or a row whose centre is less than one cell away. Its nearness is the cell size less
// that distance.
data Lane { number: Int, nearness: CellSize }

// A cell's part in the height of a point.
data Share { cell: Index, weight: Weight, holds_point: Bool }

fn lanes_near(at: Coordinate, origin: Coordinate, cell_size: CellSize) -> List<Lane> {
  claim result.sum(lane => lane.nearness) == cell_size
  claim every lane in result {
    lane.nearness == cell_size - (at - origin - lane.number * cell_size).abs()
  }

  number = (at - origin).floor_div(cell_size)
  past = (at - origin).floor_mod(cell_size)
  before = Lane { number, nearness: cell_size - past }
  if past == 0 { [before] } else { [before, Lane { number: number + 1, nearness: past }] }
}

// Returns the cells that count toward a point, with their bilinear weights.
fn Grid.shares(self, point: Point) -> List<Share> {
  claim result.sum(share => share.weight) == @cell_size * @cell_size
  claim result.map(share => share.cell) == @cells_around(point)
  claim every share in result {
    share.weight == @weight(share.cell, point) and share.holds_point == @holds(share.cell, point)
  }

  // A point on a row or a column of cell centres, such as an edge that two tiles share, takes
  // nothing from the cells on either side of it.
  claim every share in result, column: Int {
    if point.x == @origin.x + column * @cell_size { share.cell.column == column }
  }

  claim every share in result, row: Int {
    if point.y == @origin.y + row * @cell_size { share.cell.row == row }
  }

  var shares = List<Share>()
  for column in lanes_near(point.x, @origin.x, @cell_size) {
    for row in lanes_near(point.y, @origin.y, @cell_size) {
      shares.push(Share {
        cell: Index { column: column.number, row: row.number },
        weight: i128(column.nearness) * row.nearness,
        holds_point: 2 * min(column.nearness, row.nearness) >= @cell_size,
      })
    }
  }

  shares
}

data Part { weight: Weight, ground: Ground }

// Returns the weighted mean, to the nearest millimetre.
fn blend(parts: [Part]) -> Ground {
  require 1 <= parts.size <= 4
  claim result.is_filled == parts.any(part => part.ground.is_filled)
  claim is_nearest_ratio(
    result.height,
    parts.sum(part => part.weight * part.ground.height),
    parts.sum(part => part.weight),
  )

  // Sampling adds no dip or bump of its own.
  claim parts.any(part => part.ground.height <= result.height)
  claim parts.any(part => part.ground.height >= result.height)

  var total: i128 = 0, weight: i128 = 0
  for part in parts {
    total += part.weight * part.ground.height
    weight += part.weight
  }

  Ground {
    height: Int((2 * total + weight).floor_div(2 * weight)),
    is_filled: parts.any(part => part.ground.is_filled),
  }
}

// Returns none if the point isn't inside or on the border of one of these cells. In the outer half
// of a cell at the region's edge, the height comes from just the cells that exist.
fn Grid.interpolate(self, point: Point, cells: Terrain) -> Ground? {
  claim (result is not none) == @is_in_a_cell(point, cells)
  claim if result is some(ground) { @is_interpolation(point, cells, ground) }

  shares = @shares(point)
  if not shares.any(share => share.holds_point and cells.has(share.cell)) { return none }
  parts =
    shares.filter_map(share => Part { weight: share.weight, ground: try cells.get(share.cell) })

  spec around = @cells_around(point)
  prove parts.sum(part => part.weight)
    == shares.sum(share => if cells.has(share.cell) { share.weight } else { 0 })
  prove parts.sum(part => part.weight * part.ground.height)
    == shares.sum(share => share.weight * (cells.get(share.cell)?.height else 0))
  prove parts.any(part => part.ground.is_filled)
    == shares.any(share => cells.get(share.cell)?.is_filled == true)
  prove parts.sum(part => part.weight)
    == around.sum(cell => if cells.has(cell) { @weight(cell, point) } else { 0 })
  prove parts.sum(part => part.weight * part.ground.height)
    == around.sum(cell => @weight(cell, point) * (cells.get(cell)?.height else 0))
  prove parts.any(part => part.ground.is_filled)
    == around.any(cell => cells.get(cell)?.is_filled == true)
  blend(parts)
}
