// The way in to the old Python module, legacy/demtiles.py. tiles.py answers the port.
import grants
import ./grid { Grid, Index }

// A file's name needn't be UTF-8.
pub type FileName = List<u8>

// Heights here are in metres.
pub data Cell {
  height: F64,
  is_filled: Bool,
  is_void: Bool,  // whether the survey had nodata here
  floor: F64?,    // the lowest height on the rim of a filled cell's void
}

pub data Unavailable { reason: Text }

// The joined and filled tiles, which stay in the module's memory.
pub foreign type TileSet

pub port Tiles {
  list_names(folder: grants.Readable) readonly -> List<FileName> fails Unavailable

  // Reads a whole tile, and returns the grid whose origin is its south-west cell.
  inspect(folder: grants.Readable, name: FileName) readonly -> Grid fails Unavailable

  TileSet.open(folder: grants.Readable, grid: Grid, names: [FileName]) -> TileSet fails Unavailable

  // Gives none for a cell that's in no tile, or in a void that has no rim.
  TileSet.cells(self, indexes: [Index]) readonly -> List<Cell?>
    guarded claim result.size == indexes.size
    guarded claim every cell in result {
      if cell is some(found) { is_sound(found) }
    }
}

fn is_sound(cell: Cell) -> Bool {
  cell.height.is_finite()
    and cell.is_filled == cell.is_void
    and (not cell.is_filled or (cell.floor is some(floor) and cell.height >= floor))
}
