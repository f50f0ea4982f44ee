// Every length is a whole number of millimetres, so that distances and totals are exact.

// A million kilometres, which is far beyond any map projection.
pub const max_coordinate = 1_000_000_000_000

pub type Coordinate = Int where -max_coordinate <= it <= max_coordinate
pub type Spacing = Int where it >= 1
pub type Noise = Int where 0 <= it <= 1_000_000  // the smallest rise or fall that counts

// A grade is a whole number of tenths of a percent, so it's compared as it's shown.
pub type Grade = Int
pub type Limit = Int where 0 <= it <= 10_000  // the steepest grade that a trail may have

pub data Point { x: Coordinate, y: Coordinate }

// The form in which people read and write a length.
pub type Metres = Decimal(3)

pub fn metres(millimetres: Int) -> Metres { Metres.units(millimetres) }

// The form in which people read and write a grade.
pub type Percent = Decimal(1)

// Rounds to the nearest millimetre. Returns none if the number isn't finite, or is too large.
pub fn to_millimetres(length: F64) -> Int? { Metres.from_float(length, :half_even)?.units }

expect "{metres(-1500)}" == "-1.500"
expect to_millimetres(0.29) == 290 and to_millimetres(-1.2346) == -1235
expect to_millimetres(F64.infinity()) is none
