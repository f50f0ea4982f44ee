// Chooses the tiles that make up the region, has the Python module load them, and asks it for
// cells.
import grants
import reopen
import system
import tasks
import ./grid { Grid, Ground, Height, Index }
import ./tiles { Cell, FileName, TileFile, TileSet, Tiles, Unavailable }
import ./units { Point }

// A crash may be bad luck, and so may a second one during the reload. A third is taken as final.
const max_attempts = 3

pub type Region { pub readonly grid: Grid, pub readonly tile_count: Size, tiles: TileSet }

// Makes a call to the module again if it crashes, or gives an answer that breaks the port's claims.
fn despite_crashes<R: Copy + Owned>(call: concurrent fn() -> R fails Unavailable) -> R {
  for _ in 0..max_attempts {
    return tasks.isolated(call) catch tasks.StopReport(_) { continue }
  }

  fail Unavailable { reason: "the Python module crashed {max_attempts} times in a row" }
}

fn leave_out(name: FileName, reason: Str) {
  Log.line("profile: left out {name.utf8_lossy()}: {system.unquoted_line(reason)}")
}

// Two tiles give the same result exactly when their cells line up.
fn alignment(grid: Grid) -> Grid {
  x = grid.origin.x.floor_mod(grid.cell_size)
  y = grid.origin.y.floor_mod(grid.cell_size)
  Grid { origin: Point { x, y }, cell_size: grid.cell_size }
}

// Returns the grid that most tiles are on, so that one stray tile can't displace the region. A tie
// goes to the first.
fn commonest_grid(files: [TileFile]) -> Grid? {
  var counts = Map<Grid, Int>()
  for file in files { counts.increment(alignment(file.grid)) }
  counts.entry_list().min_by(entry => -entry.value)?.key
}

fn readable_tiles(folder: grants.Readable) -> List<TileFile> {
  var files = List<TileFile>()
  for name in despite_crashes(() => Tiles.list_names(folder)) {
    file = despite_crashes(() => Tiles.inspect(folder, name)) catch e {
      leave_out(name, e.reason)
      continue
    }

    files.push(file)
  }

  files
}

// A tile that can't be used is reported and left out. A reload reads just the tiles chosen here.
pub fn Region.load(folder: grants.Readable) -> Region {
  readable = readable_tiles(folder)
  grid = commonest_grid(readable)
    else fail Unavailable { reason: "the folder has no usable .asc tiles" }

  var files = List<TileFile>()
  for file in readable {
    if alignment(file.grid) == grid {
      files.push(file)
    } else {
      leave_out(file.name, "its cells don't line up with the other tiles'")
    }
  }

  tiles = reopen.after_crash(() => TileSet.open(folder, grid, files))
  despite_crashes(() => tiles.load())
  Region { grid, tile_count: files.size, tiles }
}

fn ground_of(cell: Cell) -> Ground {
  height = cell.millimetres() else panic("the port's claim has checked the height")
  Ground { height, is_filled: cell.is_filled }
}

// Returns the ground of each of these cells that has any.
pub fn Region.look_up(self, indexes: [Index]) -> Map<Index, Ground> {
  var grounds = Map<Index, Ground>()
  for at, found in despite_crashes(() => @tiles.cells(indexes)) {
    if found is some(cell) { grounds[indexes[at]] = ground_of(cell) }
  }

  grounds
}
