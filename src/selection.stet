// Chooses the tiles that make up the region, and warns of those that are left out or look wrong.
import grants
import system
import ./grid { Grid, Overhang }
import ./recovery { despite_crashes }
import ./tiles { FileName, TileFile, Tiles, Unavailable }
import ./units { Point, metres }

pub data Selection { grid: Grid, files: List<TileFile> }

fn leave_out(name: FileName, reason: Str) {
  Log.line("profile: left out {name.utf8_lossy()}: {system.unquoted_line(reason)}")
}

fn warn_may_be_cut(name: FileName) {
  shown = name.utf8_lossy()
  Log.line("profile: {shown} doesn't end with a line break, so its last height may be cut off")
}

fn warn_may_be_hole(name: FileName, height: F64) {
  shown = name.utf8_lossy()
  rounded = units.to_millimetres(height) else panic("the port's claim has checked the height")
  Log.line("profile: {shown} has a height of {metres(rounded)}, which may be an undeclared hole")
}

// Two tiles give the same result exactly when their cells line up.
fn alignment(grid: Grid) -> Grid {
  x = grid.origin.x.floor_mod(grid.cell_size)
  y = grid.origin.y.floor_mod(grid.cell_size)
  Grid { origin: Point { x, y }, cell_size: grid.cell_size }
}

// Returns the grid that most tiles are on, so that one stray tile can't displace the region. A tie
// goes to the first.
fn commonest_grid(files: [TileFile]) -> Grid? {
  var counts = Map<Grid, Int>()
  for file in files { counts.increment(alignment(file.grid)) }
  counts.entry_list().min_by(entry => -entry.value)?.key
}

// Tiles that line up may still differ by part of a millimetre, and each one's borders have ground.
fn widest_overhang(files: [TileFile]) -> Overhang {
  Overhang {
    west: files.any(file => file.grid.overhang.west),
    east: files.any(file => file.grid.overhang.east),
    south: files.any(file => file.grid.overhang.south),
    north: files.any(file => file.grid.overhang.north),
  }
}

fn readable_tiles(folder: grants.Readable) -> List<TileFile> {
  var files = List<TileFile>()
  for name in despite_crashes(() => Tiles.list_names(folder)) {
    file = despite_crashes(() => Tiles.inspect(folder, name)) catch e {
      leave_out(name, e.reason)
      continue
    }

    files.push(file)
  }

  files
}

pub fn choose_tiles(folder: grants.Readable) -> Selection {
  readable = readable_tiles(folder)
  aligned = commonest_grid(readable)
    else fail Unavailable { reason: "the folder has no usable .asc tiles" }

  var files = List<TileFile>()
  for file in readable {
    if alignment(file.grid) == aligned {
      if not file.ends_in_white_space { warn_may_be_cut(file.name) }
      if file.unlikely_height is some(height) { warn_may_be_hole(file.name, height) }
      files.push(file)
    } else {
      leave_out(file.name, "its cells don't line up with the other tiles'")
    }
  }

  Selection { grid: Grid { ..aligned, overhang: widest_overhang(files) }, files }
}
