// Chooses the tiles that make up the region, has the Python module load them, and asks it for
// cells.
import codec
import grants
import reopen
import sha256
import system
import tasks
import ./grid { Grid, Ground, Height, Index, Overhang, Terrain }
import ./tiles { Cell, FileName, NotLoaded, Reread, TileFile, TileSet, Tiles, Unavailable }
import ./units { Point, metres }

// A crash may be bad luck, and so may a second one during the reload. A third is taken as final.
const max_attempts = 3

pub type Region {
  pub readonly grid: Grid,
  pub readonly files: List<TileFile>,
  folder: grants.Readable,
  tiles: TileSet,
}

// Makes a call to the module again if it crashes, or gives an answer that breaks the port's claims.
fn despite_crashes<R: Copy + Owned>(call: concurrent fn() -> R fails Unavailable) -> R {
  for _ in 0..max_attempts {
    return tasks.isolated(call) catch tasks.StopReport(_) { continue }
  }

  // The module is always started from where the program first was.
  tasks.isolated(() => Tiles.ping()) catch tasks.StopReport(_) {
    advice = "A folder may have moved, such as the program's own. Put it back, or restart"
    fail Unavailable { reason: "the Python module can't be started. {advice}" }
  }

  fail Unavailable { reason: "the Python module crashed {max_attempts} times in a row" }
}

fn leave_out(name: FileName, reason: Str) {
  Log.line("profile: left out {name.utf8_lossy()}: {system.unquoted_line(reason)}")
}

fn warn_may_be_cut(name: FileName) {
  shown = name.utf8_lossy()
  Log.line("profile: {shown} doesn't end with a line break, so its last height may be cut off")
}

fn warn_may_be_hole(name: FileName, height: F64) {
  shown = name.utf8_lossy()
  rounded = units.to_millimetres(height) else panic("the port's claim has checked the height")
  Log.line("profile: {shown} has a height of {metres(rounded)}, which may be an undeclared hole")
}

// Two tiles give the same result exactly when their cells line up.
fn alignment(grid: Grid) -> Grid {
  x = grid.origin.x.floor_mod(grid.cell_size)
  y = grid.origin.y.floor_mod(grid.cell_size)
  Grid { origin: Point { x, y }, cell_size: grid.cell_size }
}

// Returns the grid that most tiles are on, so that one stray tile can't displace the region. A tie
// goes to the first.
fn commonest_grid(files: [TileFile]) -> Grid? {
  var counts = Map<Grid, Int>()
  for file in files { counts.increment(alignment(file.grid)) }
  counts.entry_list().min_by(entry => -entry.value)?.key
}

// Tiles that line up may still differ by part of a millimetre, and each one's borders have ground.
fn widest_overhang(files: [TileFile]) -> Overhang {
  Overhang {
    west: files.any(file => file.grid.overhang.west),
    east: files.any(file => file.grid.overhang.east),
    south: files.any(file => file.grid.overhang.south),
    north: files.any(file => file.grid.overhang.north),
  }
}

fn readable_tiles(folder: grants.Readable) -> List<TileFile> {
  var files = List<TileFile>()
  for name in despite_crashes(() => Tiles.list_names(folder)) {
    file = despite_crashes(() => Tiles.inspect(folder, name)) catch e {
      leave_out(name, e.reason)
      continue
    }

    files.push(file)
  }

  files
}

// The module's sandbox only allows the place that the folder's path led to at the start. This
// program's own limits follow the path, so it can pass on a tile that's now elsewhere. The module
// gets only bytes that it has already seen.
fn reread(folder: grants.Readable, file: TileFile) -> Reread {
  bytes = folder.read(system.decode_file_name(file.name)) catch _ { return :unreadable }
  if codec.hex(sha256.sha256(bytes)) == file.digest { :same(bytes) } else { :changed }
}

fn Region.load_tiles(self) {
  match @tiles.load(at => reread(@folder, @files[at])) {
    :ok => {}
    :failed(problem) => fail problem
    // `despite_crashes` takes this as a crash, and tries again.
    :timed_out | :canceled | :malformed => panic("the Python module didn't answer")
  }
}

// A tile that can't be used is reported and left out. A reload reads just the tiles chosen here.
pub fn Region.load(take folder: grants.Readable) -> Region {
  readable = readable_tiles(folder)
  aligned = commonest_grid(readable)
    else fail Unavailable { reason: "the folder has no usable .asc tiles" }

  var files = List<TileFile>()
  for file in readable {
    if alignment(file.grid) == aligned {
      if not file.ends_in_white_space { warn_may_be_cut(file.name) }
      if file.unlikely_height is some(height) { warn_may_be_hole(file.name, height) }
      files.push(file)
    } else {
      leave_out(file.name, "its cells don't line up with the other tiles'")
    }
  }

  grid = Grid { ..aligned, overhang: widest_overhang(files) }
  tiles = reopen.after_crash(() => TileSet.open(folder, grid, files))
  region = Region { grid, files, folder, tiles }
  despite_crashes(() => region.load_tiles())
  region
}

fn Region.cells(self, indexes: [Index]) -> List<Cell?> {
  @tiles.cells(indexes) catch NotLoaded(_) {
    @load_tiles()
    @tiles.cells(indexes) catch NotLoaded(_) { panic("the Python module has crashed again") }
  }
}

fn ground_of(cell: Cell) -> Ground {
  height = cell.millimetres() else panic("the port's claim has checked the height")
  Ground { height, is_filled: cell.is_filled }
}

spec fn describes(answer: Cell?, ground: Ground?) -> Bool {
  cell = answer else return ground is none
  ground is some(known) and cell.millimetres() == known.height and cell.is_void == known.is_filled
}

// Says that each answer that the module has given so far describes this terrain. A call that
// crashed has no answer.
spec fn module_holds(terrain: Terrain) -> Bool {
  every Tiles.cells(_, indexes) returned cells {
    cells.size == indexes.size
      and every at, index in indexes { describes(cells[at], terrain.get(index)) }
  }
}

// Says that these cells have just the ground that the module gave them, and are marked as filled
// exactly where its mask has a void.
pub spec fn matches_module(found: Terrain, indexes: [Index]) -> Bool {
  every terrain: Terrain {
    if module_holds(terrain) {
      every index in indexes { found.get(index) == terrain.get(index) }
    }
  }
}

// Returns the ground of each of these cells that has any.
pub fn Region.look_up(self, indexes: [Index]) -> Terrain {
  claim if succeeds { matches_module(result, indexes) }

  cells = despite_crashes(() => @cells(indexes))
  prove cells.size == indexes.size

  var grounds = Terrain()
  for at, found in cells {
    invariant every terrain: Terrain {
      if module_holds(terrain) {
        (every index, ground in grounds { terrain.get(index) == ground })
          and every index in indexes[..at] { grounds.has(index) == terrain.has(index) }
      }
    }

    if found is some(cell) { grounds[indexes[at]] = ground_of(cell) }
  }

  grounds
}
