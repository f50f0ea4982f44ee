import ./units { Coordinate, max_coordinate }

const origin = Point { x: 0, y: 0 }

fn distances(waypoints: Waypoints, spacing: Spacing) -> List<Int> {
  Route(waypoints).stations(spacing).map(station => station.distance)
}

// Returns the distance and the number of each station that's on a waypoint.
fn numbered(waypoints: Waypoints, spacing: Spacing) -> List<(Int, Int)> {
  Route(waypoints).stations(spacing).filter_map(station => (station.distance, try station.waypoint))
}

fn along_x(xs: [Coordinate]) -> Waypoints { xs.map(x => Point { x, y: 0 }) }

test "samples fall at each multiple of the spacing, and at the end" {
  expect distances([origin, Point { x: 3000, y: -4000 }], 2000) == [0, 2000, 4000, 5000]
}

test "an end that's on a multiple isn't sampled twice" {
  expect distances([origin, Point { x: 0, y: 300 }], 100) == [0, 100, 200, 300]
}

test "a spacing that's longer than the line leaves just the endpoints" {
  expect distances([origin, Point { x: 7, y: 0 }], each(8, Int.max_value())) == [0, 7]
}

test "a line of no length has one sample" { expect distances([origin, origin], 5) == [0] }

test "the spacing runs on round a corner" {
  expect Route([origin, Point { x: 15, y: 0 }, Point { x: 15, y: 10 }]).stations(10) == [
    Station { distance: 0, point: origin, waypoint: 1 },
    Station { distance: 10, point: Point { x: 10, y: 0 }, waypoint: none },
    Station { distance: 15, point: Point { x: 15, y: 0 }, waypoint: 2 },
    Station { distance: 20, point: Point { x: 15, y: 5 }, waypoint: none },
    Station { distance: 25, point: Point { x: 15, y: 10 }, waypoint: 3 },
  ]
}

test "each leg's length is rounded by itself" {
  diagonal: Waypoints = [origin, Point { x: 1, y: 1 }, Point { x: 2, y: 2 }]
  expect distances(diagonal, 10) == [0, 1, 2]
}

test "a sample on several waypoints has the first one's number" {
  waypoints = along_x([0, 0, 20, 20, 20, 0, 0])
  expect distances(waypoints, 10) == [0, 10, 20, 30, 40]
  expect numbered(waypoints, 10) == [(0, 1), (20, 3), (40, 6)]
}

type Near = Int where -4 <= it <= 4
type Short = Int where 1 <= it <= 9

test "stations match a walk by the millimetre" (moves: List<Near>, last: Near, spacing: Short) {
  var xs: List<Coordinate> = [0], walked = 0
  var expected: List<Station> = [Station { distance: 0, point: origin, waypoint: 1 }]
  for move in moves + [last] {
    start = xs[xs.size - 1]
    xs.push(start + move)
    for gone in 1..=move.abs() {
      walked += 1
      waypoint: Int? = if gone == move.abs() { xs.size } else { none }
      point = Point { x: start + gone * move.sign(), y: 0 }
      if walked % spacing == 0 or waypoint is not none {
        expected.push(Station { distance: walked, point, waypoint })
      }
    }
  }

  expect Route(along_x(xs)).stations(spacing) == expected
  expect Route(along_x(xs)).station_count(spacing) == expected.size
}

test "100,000 of the longest legs are counted and placed exactly" {
  far = max_coordinate
  waypoints =
    along_x(List<Coordinate>.filled_by(100_001, at => if at % 2 == 0 { far } else { -far }))
  expect Route(waypoints).station_count(1) == 200_000 * far + 1
  expect distances(waypoints, Int.max_value()).last() == 200_000 * far
}
