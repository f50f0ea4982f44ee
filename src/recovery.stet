// Survives the Python module's crashes.
//
// A call that crashes is made again, which starts a new process. `reopen` gives that an empty
// TileSet, which answers `NotLoaded`. So the tiles that were chosen at the start are loaded into
// it, if they haven't changed, and it's asked once more.
import codec
import grants
import reopen
import sha256
import system
import tasks
import ./grid { Grid, Index }
import ./tiles { Cell, LostTile, NotLoaded, Reread, TileFile, TileSet, Tiles, Unavailable }

// A crash may be bad luck, and so may a second one during the reload. A third is taken as final.
const max_attempts = 3

const folder_hint = "A folder may have moved"
const advice = "Put it back, or restart"

// Makes a call to the module again if it crashes, or gives an answer that breaks the port's claims.
pub fn despite_crashes<R: Copy + Owned>(call: concurrent fn() -> R fails Unavailable) -> R {
  for _ in 0..max_attempts {
    return tasks.isolated(call) catch tasks.StopReport(_) { continue }
  }

  fail Unavailable { reason: diagnose_crashes() }
}

// The module is always started from where the program first was. So if it can't even do nothing,
// that folder has probably moved.
fn diagnose_crashes() -> Text {
  tasks.isolated(() => Tiles.ping()) catch tasks.StopReport(_) {
    return "the Python module can't be started. {folder_hint}, such as the program's own. {advice}"
  }

  "the Python module crashed {max_attempts} times in a row"
}

// The tiles in the module's memory, with what it takes to load them again.
pub type LoadedTiles { folder: grants.Readable, files: List<TileFile>, handle: TileSet }

pub fn LoadedTiles.new(
  take folder: grants.Readable,
  grid: Grid,
  take files: List<TileFile>,
) -> LoadedTiles {
  handle = reopen.after_crash(() => TileSet.open(folder, grid, files))
  loaded = LoadedTiles { folder, files, handle }
  despite_crashes(() => loaded.load())
  loaded
}

pub fn LoadedTiles.cells(self, indexes: [Index]) -> List<Cell?> {
  despite_crashes(() => {
    @handle.cells(indexes) catch NotLoaded(_) {
      @load()
      @handle.cells(indexes) catch NotLoaded(_) { panic("the Python module has crashed again") }
    }
  })
}

fn LoadedTiles.load(self) {
  match @handle.load(at => reread(@folder, @files[at])) {
    :ok => {}
    :failed(lost) => fail Unavailable { reason: explain(lost) }
    // `despite_crashes` takes this as a crash, and tries again.
    :timed_out | :canceled | :malformed => panic("the Python module didn't answer")
  }
}

fn explain(lost: LostTile) -> Text {
  why = match lost.loss {
    :changed => "it has changed since the start. {advice}"
    :file_unreadable(error) => "{error}"
    :folder_unreadable(error) => "{error}. {folder_hint}. {advice}"
  }

  "can't load {lost.quoted_name}: {why}"
}

// The module's sandbox only allows the place that the folder's path led to at the start. This
// program's own limits follow the path, so it can pass on a tile that's now elsewhere. The module
// gets only bytes that it has already seen.
fn reread(folder: grants.Readable, file: TileFile) -> Reread {
  bytes = folder.read(system.decode_file_name(file.name)) catch _ { return :unreadable }
  if codec.hex(sha256.sha256(bytes)) == file.digest { :same(bytes) } else { :changed }
}
