// Chooses the tiles that make up the region, has the Python module load them, and asks it for
// cells.
import grants
import system
import ./grid { Grid, Ground, Height, Index }
import ./tiles { Cell, FileName, TileSet, Tiles, Unavailable }
import ./units { Point }

pub type Region { pub readonly grid: Grid, pub readonly tile_count: Size, tiles: TileSet }

data Candidate { name: FileName, grid: Grid }

fn leave_out(name: FileName, reason: Str) {
  Log.line("profile: left out {name.utf8_lossy()}: {system.unquoted_line(reason)}")
}

// Two tiles give the same result exactly when their cells line up.
fn alignment(grid: Grid) -> Grid {
  x = grid.origin.x.floor_mod(grid.cell_size)
  y = grid.origin.y.floor_mod(grid.cell_size)
  Grid { origin: Point { x, y }, cell_size: grid.cell_size }
}

// Returns the grid that most tiles are on, so that one stray tile can't displace the region. A tie
// goes to the first.
fn commonest_grid(candidates: [Candidate]) -> Grid? {
  var counts = Map<Grid, Int>()
  for candidate in candidates { counts.increment(candidate.grid) }
  counts.entry_list().min_by(entry => -entry.value)?.key
}

fn readable_tiles(folder: grants.Readable) -> List<Candidate> {
  var candidates = List<Candidate>()
  for name in Tiles.list_names(folder) {
    grid = Tiles.inspect(folder, name) catch e {
      leave_out(name, e.reason)
      continue
    }

    candidates.push(Candidate { name, grid: alignment(grid) })
  }

  candidates
}

// A tile that can't be used is reported and left out.
pub fn Region.load(folder: grants.Readable) -> Region {
  candidates = readable_tiles(folder)
  grid = commonest_grid(candidates)
    else fail Unavailable { reason: "the folder has no usable .asc tiles" }

  var names = List<FileName>()
  for candidate in candidates {
    if candidate.grid == grid {
      names.push(candidate.name)
    } else {
      leave_out(candidate.name, "its cells don't line up with the other tiles'")
    }
  }

  tiles = TileSet.open(folder, grid, names)
  Region { grid, tile_count: names.size, tiles }
}

fn ground_of(cell: Cell) -> Ground {
  height = units.to_millimetres(cell.height) else panic("the module refuses impossible heights")
  Ground { height, is_filled: cell.is_filled }
}

// Returns the ground of each of these cells that has any.
pub fn Region.look_up(self, indexes: [Index]) -> Map<Index, Ground> {
  var grounds = Map<Index, Ground>()
  for at, found in @tiles.cells(indexes) {
    if found is some(cell) { grounds[indexes[at]] = ground_of(cell) }
  }

  grounds
}
