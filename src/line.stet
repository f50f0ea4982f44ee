// Measures a straight line, and finds the points along it.
import ./units { Coordinate, Point, max_coordinate }

// This is more than the diagonal of the whole map.
const max_length = 3 * max_coordinate

pub type Distance = Int where 0 <= it <= max_length

pub type Line { pub readonly start: Point, pub readonly end: Point, pub readonly length: Distance }
  // The length is right to the nearest millimetre.
  claim is_nearest_root(@length, squared_distance(@start, @end))
  claim if @length == 0 { @start == @end }

spec fn squared_distance(a: Point, b: Point) -> Int {
  (b.x - a.x) * (b.x - a.x) + (b.y - a.y) * (b.y - a.y)
}

// Says that root - 1/2 < √square < root + 1/2.
spec fn is_nearest_root(root: Int, square: Int) -> Bool {
  (root == 0 or (2 * root - 1) * (2 * root - 1) < 4 * square)
    and 4 * square < (2 * root + 1) * (2 * root + 1)
}

fn nearest_root(square: i128) -> Distance {
  require 0 <= square <= i128(max_length) * max_length
  claim is_nearest_root(result, square)

  var low: Distance = 0, high: Distance = max_length
  while low < high {
    middle = (low + high) / 2
    if square <= i128(middle) * (middle + 1) { high = middle } else { low = middle + 1 }
  }

  low
}

pub fn Line.new(start: Point, end: Point) -> Line {
  claim result.start == start and result.end == end

  east = i128(end.x - start.x)
  north = i128(end.y - start.y)
  Line { start, end, length: nearest_root(east * east + north * north) }
}

// Returns the point at this distance from the start, to the nearest millimetre.
pub fn Line.point_at(self, distance: Distance) -> Point {
  require distance <= @length
  claim @is_point_at(distance, result)

  if @length == 0 { return @start }
  Point {
    x: part_way(@start.x, @end.x, distance, @length),
    y: part_way(@start.y, @end.y, distance, @length),
  }
}

pub spec fn Line.is_point_at(self, distance: Int, point: Point) -> Bool {
  (distance != 0 or point == @start)
    and (distance != @length or point == @end)
    and is_part_way(point.x, @start.x, @end.x, distance, @length)
    and is_part_way(point.y, @start.y, @end.y, distance, @length)
}

// Says that `at` is within half a millimetre of from + (to - from) * part / whole.
spec fn is_part_way(at: Int, from: Int, to: Int, part: Int, whole: Int) -> Bool {
  -whole <= 2 * ((at - from) * whole - (to - from) * part) <= whole
}

fn part_way(from: Coordinate, to: Coordinate, part: Distance, whole: Distance) -> Coordinate {
  require part <= whole and whole >= 1
  claim is_part_way(result, from, to, part, whole)
  claim if part == 0 { result == from }
  claim if part == whole { result == to }

  from + Int((2 * i128(to - from) * part + whole).floor_div(2 * whole))
}
