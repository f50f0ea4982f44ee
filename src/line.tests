const origin = Point { x: 0, y: 0 }

test "a point is found by its distance from the start" {
  expect Line(origin, Point { x: 3000, y: -4000 }).point_at(2000) == Point { x: 1200, y: -1600 }
}

test "the longest line is measured exactly" {
  far = max_coordinate
  line = Line(Point { x: -far, y: -far }, Point { x: far, y: far })
  expect line.length == 2_828_427_124_746
  expect line.point_at(line.length / 2) == origin
}

test "a point stays between the endpoints" (start: Point, end: Point, distance: Distance) {
  line = Line(start, end)
  point = line.point_at(distance % (line.length + 1))
  expect min(start.x, end.x) <= point.x <= max(start.x, end.x)
  expect min(start.y, end.y) <= point.y <= max(start.y, end.y)
}
