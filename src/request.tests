test "a request is read in millimetres" {
  expect parse(" 1 -2.5\t3e2  4.00061 0.25") == Request {
    route: Route([Point { x: 1000, y: -2500 }, Point { x: 300_000, y: 4001 }]),
    spacing: 250,
  }
}

test "any request reads back as it was written" (start: Point, end: Point, spacing: Spacing) {
  numbers = [start.x, start.y, end.x, end.y, spacing].map(length => "{units.metres(length)}")
  expect parse(numbers.join(" ")) == Request { route: Route([start, end]), spacing }
}

test "a request has five numbers" {
  expect parse(each("", "1 2 3 4", "1 2 3 4 5 6", "1,2,3,4,5")) fails :wrong_shape
}

test "a coordinate is a number on the map" {
  word = each("east", "nan", "inf", "1e300", "1000000000.001", "-1000000000.001")
  expect parse("0 0 {word} 0 1") fails :bad_coordinate
}

test "a spacing is positive, and is never rounded" {
  expect parse("0 0 1 1 {each("0", "-1", "0.0005", "0.3333", "wide")}") fails :bad_spacing
}

test "a trail is read in millimetres, and its limit in tenths of a percent" {
  waypoints = [Point { x: 0, y: 1000 }, Point { x: -2500, y: 3001 }, Point { x: 400_000, y: 5000 }]
  expect parse(" trail\t0.25 12.5 0 1  -2.5 3.00061 4e2 5")
    == Request { route: Route(waypoints), spacing: 250, kind: :trail(125) }
}

test "any trail reads back" (
  start: Point,
  end: Point,
  more: List<Point>,
  spacing: Spacing,
  limit: Limit,
) {
  waypoints = [start] + more + [end]
  points = waypoints.map(point => "{units.metres(point.x)} {units.metres(point.y)}")
  expect parse("trail {units.metres(spacing)} {Percent.units(limit)} {points.join(" ")}")
    == Request { route: Route(waypoints), spacing, kind: :trail(limit) }
}

test "a trail has two or more whole waypoints, whatever else is wrong" {
  numbers = each("", "1", "1 1", "1 1 0 0", "1 1 0 0 5", "x x x x x x x", "0 -1 0 0 1 1 2 2 3")
  expect parse("trail {numbers}") fails :wrong_trail_shape
}

test "a trail's leftmost bad number is named" {
  expect parse("trail 0.0005 -1 x 0 10 0") fails :bad_spacing
  expect parse("trail 10 -1 x 0 10 0") fails :bad_limit
  expect parse(
    "trail 10 10 {each("x 0 1 0 2 0", "0 0 1 1e300 2 0", "0 0 1 0 2 nan")}"
  ) fails :bad_coordinate
}

test "a limit is from 0 to 1000, and is never rounded" {
  expect parse(
    "trail 1 {each("-0.1", "1000.1", "8.25", "10%", "nan", "1e99")} 0 0 1 1"
  ) fails :bad_limit
  (word, limit) = each(("0", 0), ("1000", 10_000), ("8.50", 85), ("1e1", 100))
  expect parse("trail 1 {word} 0 0 1 1").kind == :trail(limit)
}

test "only the word trail begins a trail" {
  expect parse("{each("Trail", "trails", "0 trail")} 1 1 0 0 1 1") fails :wrong_shape
  expect parse("Trail 0 1 1 1") fails :bad_coordinate
}
