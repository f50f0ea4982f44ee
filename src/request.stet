// Reads a request, which is a line of the form "X1 Y1 X2 Y2 SPACING", all in metres.
import ./route { Route }
import ./units { Coordinate, Metres, Point, Spacing }

pub data Request { route: Route, spacing: Spacing }

pub table BadRequest | message: Str {
  wrong_shape        | "expected five numbers: X1 Y1 X2 Y2 SPACING"
  bad_coordinate     | "a coordinate must be a number from -1000000000 to 1000000000"
  bad_spacing        | "the spacing must be a positive number with at most three decimals"
}

// Coordinates are often pasted from a map with many decimals, so they're rounded.
fn parse_coordinate(word: [u8]) -> Coordinate? {
  Coordinate.of(try units.to_millimetres(try word.to_float()))
}

fn parse_point(x: [u8], y: [u8]) -> Point? {
  Point { x: try parse_coordinate(x), y: try parse_coordinate(y) }
}

// A spacing is never rounded, since the samples have to fall at exactly that distance.
fn parse_spacing(word: [u8]) -> Spacing? { Spacing.of((try Metres.read(try word.utf8())).units) }

pub fn parse(line: [u8]) -> Request {
  [x1, y1, x2, y2, spacing] = line.words().list() else fail BadRequest.wrong_shape
  start = parse_point(x1, y1) else fail BadRequest.bad_coordinate
  end = parse_point(x2, y2) else fail BadRequest.bad_coordinate
  Request {
    route: Route([start, end]),
    spacing: parse_spacing(spacing) else fail BadRequest.bad_spacing,
  }
}
