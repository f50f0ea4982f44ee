const origin = Point { x: 0, y: 0 }

test "samples fall at each multiple of the spacing, and at the end" {
  line = Line(origin, Point { x: 3000, y: -4000 })
  expect line.distances(2000) == [0, 2000, 4000, 5000]
  expect line.point_at(2000) == Point { x: 1200, y: -1600 }
}

test "an end that's on a multiple isn't sampled twice" {
  expect Line(origin, Point { x: 0, y: 300 }).distances(100) == [0, 100, 200, 300]
}

test "a spacing that's longer than the line leaves just the endpoints" {
  expect Line(origin, Point { x: 7, y: 0 }).distances(each(8, Int.max_value())) == [0, 7]
}

test "a line of no length has one sample" { expect Line(origin, origin).distances(5) == [0] }

test "the longest line is measured exactly" {
  far = max_coordinate
  line = Line(Point { x: -far, y: -far }, Point { x: far, y: far })
  expect line.length == 2_828_427_124_746
  expect line.point_at(line.length / 2) == origin
}

test "a point stays between the endpoints" (start: Point, end: Point, distance: Distance) {
  line = Line(start, end)
  point = line.point_at(distance % (line.length + 1))
  expect min(start.x, end.x) <= point.x <= max(start.x, end.x)
  expect min(start.y, end.y) <= point.y <= max(start.y, end.y)
}
