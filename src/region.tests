import sim

const void_cell = Index { column: 4, row: 2 }
const unmarked = Cell { height: 50.0, is_filled: false, is_void: true, floor: none }

test "an unsound answer is thrown away, and the module is asked again" {
  region = Region.load(grants.readable("testdata/valley"))
  sim.allow_panics(1)
  Tiles.cells.answer_next([unmarked])
  expect region.look_up([void_cell])[void_cell] == Ground { height: 103_000, is_filled: true }
}

test "a module that keeps giving unsound answers is given up on" {
  region = Region.load(grants.readable("testdata/valley"))
  sim.allow_panics(3)
  for _ in 0..3 { Tiles.cells.answer_next([unmarked]) }
  expect region.look_up([void_cell]) fails tiles.Unavailable { .. }
}

test "a height that no ground has is thrown away, and doesn't end the program" {
  region = Region.load(grants.readable("testdata/valley"))
  sim.allow_panics(1)
  height = each(-3.4e38, -1_000_000.001, 1_000_000.001, 1e17)
  Tiles.cells.answer_next([Cell { height, is_filled: false, is_void: false, floor: none }])
  expect region.look_up([void_cell])[void_cell] == Ground { height: 103_000, is_filled: true }
}
