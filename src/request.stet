// Reads a request, which is a line of the form "X1 Y1 X2 Y2 SPACING" or
// "trail SPACING LIMIT X1 Y1 X2 Y2 ...". The limit is in percent, and the rest in metres.
import ./route { Route }
import ./units { Coordinate, Limit, Metres, Percent, Point, Spacing }

pub type Kind = line | trail(Limit)
pub data Request { route: Route, spacing: Spacing, kind: Kind = :line }

pub table BadRequest | message: Str {
  wrong_shape        | "expected five numbers: X1 Y1 X2 Y2 SPACING"
  wrong_trail_shape  | "expected: trail SPACING LIMIT X1 Y1 X2 Y2 ..."
  bad_coordinate     | "a coordinate must be a number from -1000000000 to 1000000000"
  bad_spacing        | "the spacing must be a positive number with at most three decimals"
  bad_limit          | "the limit must be a number from 0 to 1000 with at most one decimal"
}

// Coordinates are often pasted from a map with many decimals, so they're rounded.
fn parse_coordinate(word: [u8]) -> Coordinate? {
  Coordinate.of(try units.to_millimetres(try word.to_float()))
}

fn parse_point(x: [u8], y: [u8]) -> Point? {
  Point { x: try parse_coordinate(x), y: try parse_coordinate(y) }
}

// A spacing is never rounded, since the samples have to fall at exactly that distance.
fn parse_spacing(word: [u8]) -> Spacing? { Spacing.of((try Metres.read(try word.utf8())).units) }

fn parse_limit(word: [u8]) -> Limit? { Limit.of((try Percent.read(try word.utf8())).units) }

// Takes the words after "trail", and fails for the leftmost bad one.
fn parse_trail(numbers: [[u8]]) -> Request {
  if numbers.size < 6 or numbers.size % 2 == 1 { fail BadRequest.wrong_trail_shape }
  spacing = parse_spacing(numbers[0]) else fail BadRequest.bad_spacing
  limit = parse_limit(numbers[1]) else fail BadRequest.bad_limit
  var waypoints = List<Point>()
  for at in 2..numbers.size by 2 {
    waypoints.push(parse_point(numbers[at], numbers[at + 1]) else fail BadRequest.bad_coordinate)
  }

  Request { route: Route(waypoints), spacing, kind: :trail(limit) }
}

pub fn parse(line: [u8]) -> Request {
  words = line.words().list()
  if words is ["trail", ..] { return parse_trail(words[1..]) }

  [x1, y1, x2, y2, spacing] = words else fail BadRequest.wrong_shape
  start = parse_point(x1, y1) else fail BadRequest.bad_coordinate
  end = parse_point(x2, y2) else fail BadRequest.bad_coordinate
  Request {
    route: Route([start, end]),
    spacing: parse_spacing(spacing) else fail BadRequest.bad_spacing,
  }
}
