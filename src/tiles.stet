// The way in to the old Python module, legacy/demtiles. tiles.py answers the port.
import glue
import grants
import ./grid { Grid, Height, Index }
import ./units

// A file's name needn't be UTF-8.
pub type FileName = List<u8>

// A tile as it was when it was inspected. The grid's origin is its south-west cell.
pub data TileFile {
  name: FileName,
  digest: Text,
  grid: Grid,
  ends_in_white_space: Bool,  // without that, nothing shows that its last height is whole
  unlikely_height: F64?,      // the first that's below -500 m or above 9,000 m
}

// Heights here are in metres.
pub data Cell {
  height: F64,
  is_filled: Bool,
  is_void: Bool,  // whether the survey had nodata here
  floor: F64?,    // the lowest height on the rim of a filled cell's void
}

pub data Unavailable { reason: Text }

pub data NotLoaded {}

// What's at a tile's path now. Its bytes are only given if they match its digest.
pub type Reread = same(List<u8>) | changed | unreadable

// Why a tile can't be loaded as it was at the start. A Text is the error from reading its file.
pub type Loss = changed | file_unreadable(Text) | folder_unreadable(Text)
pub data LostTile { quoted_name: Text, loss: Loss }

// The joined and filled tiles, which stay in the module's memory.
pub foreign type TileSet

pub port Tiles {
  // Does nothing, so it only fails if the module can't be started.
  ping() readonly

  list_names(folder: grants.Readable) readonly -> List<FileName> fails Unavailable

  // Reads a whole tile without keeping it, so a malformed one crashes the module here, where the
  // crash has a name and costs no reload.
  inspect(folder: grants.Readable, name: FileName) readonly -> TileFile fails Unavailable
    guarded claim if succeeds and result.unlikely_height is some(height) {
      height.abs() < height_limit
    }

  // This only notes what to load. A crash in the call that makes a handle can't be caught, so the
  // minutes of work are left to `load`.
  TileSet.open(folder: grants.Readable, grid: Grid, files: [TileFile]) -> TileSet

  // Fails if a file no longer matches its digest, since the answers would then differ. It calls
  // `reread` with the position in `files` of each one that the module can't read itself.
  TileSet.load(self, reread: fn(Int) -> Reread fails glue.Stopped) readonly within forever
    -> ok | failed(LostTile)

  // Gives none for a cell that's in no tile, or in a void that has no rim.
  TileSet.cells(self, indexes: [Index]) readonly -> List<Cell?> fails NotLoaded
    guarded claim if succeeds { result.size == indexes.size }
    guarded claim if succeeds {
      every cell in result {
        if cell is some(found) { is_sound(found) }
      }
    }
}

// Returns none if the height isn't finite, or is one that no ground has.
pub fn Cell.millimetres(self) -> Height? { Height.of(try units.to_millimetres(@height)) }

// Anything nearer to zero rounds to a Height. Comparing with this is much quicker than rounding.
const height_limit = 1_000_000.000_5

fn is_sound(cell: Cell) -> Bool {
  cell.height.abs() < height_limit
    and cell.is_filled == cell.is_void
    and (not cell.is_filled or (cell.floor is some(floor) and cell.height >= floor))
}
