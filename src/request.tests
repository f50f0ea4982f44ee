test "a request is read in millimetres" {
  expect parse(" 1 -2.5\t3e2  4.00061 0.25") == Request {
    route: Route([Point { x: 1000, y: -2500 }, Point { x: 300_000, y: 4001 }]),
    spacing: 250,
  }
}

test "any request reads back as it was written" (start: Point, end: Point, spacing: Spacing) {
  numbers = [start.x, start.y, end.x, end.y, spacing].map(length => "{units.metres(length)}")
  expect parse(numbers.join(" ")) == Request { route: Route([start, end]), spacing }
}

test "a request has five numbers" {
  expect parse(each("", "1 2 3 4", "1 2 3 4 5 6", "1,2,3,4,5")) fails :wrong_shape
}

test "a coordinate is a number on the map" {
  word = each("east", "nan", "inf", "1e300", "1000000000.001", "-1000000000.001")
  expect parse("0 0 {word} 0 1") fails :bad_coordinate
}

test "a spacing is positive, and is never rounded" {
  expect parse("0 0 1 1 {each("0", "-1", "0.0005", "0.3333", "wide")}") fails :bad_spacing
}
