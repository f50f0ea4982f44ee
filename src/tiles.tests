const measured = Cell { height: 5.0, is_filled: false, is_void: false, floor: none }
const filled = Cell { height: 5.0, is_filled: true, is_void: true, floor: 5.0 }

test "a cell has to be finite, match the void mask and not be below its rim" {
  expect is_sound(measured) and is_sound(filled)
  expect not is_sound(Cell { ..measured, height: each(F64.infinity(), F64.nan()) })
  expect not is_sound(Cell { ..measured, is_void: true })
  expect not is_sound(Cell { ..filled, is_void: false })
  expect not is_sound(Cell { ..filled, floor: 5.001 })
  expect not is_sound(Cell { ..filled, floor: none })
}

test "a height has to be within 1,000 km of zero, once it's rounded" {
  expect is_sound(Cell { ..measured, height: each(-1e6, 5e-324, 1e6, 1_000_000.000_000_1) })
  expect not is_sound(Cell { ..measured, height: each(-1_000_000.001, 1_000_000.001, -3.4e38) })
}

test "the highest and lowest sound cells have a height in millimetres" {
  sign = each(-1.0, 1.0)
  cell = Cell { ..measured, height: sign * F64.from_bits(height_limit.bits() - 1) }
  expect is_sound(cell) and cell.millimetres() is not none
}
