// The loaded region, and what the Python module's answers say of its ground.
import grants
import ./grid { Grid, Ground, Index, Terrain }
import ./recovery { LoadedTiles }
import ./selection { Selection }
import ./tiles { Cell, Tiles }

pub type Region { pub readonly grid: Grid, pub readonly tile_count: Int, tiles: LoadedTiles }

pub fn Region.load(take folder: grants.Readable) -> Region {
  Selection { grid, files } = selection.choose_tiles(folder)
  Region { grid, tile_count: files.size, tiles: LoadedTiles(folder, grid, files) }
}

fn ground_of(cell: Cell) -> Ground {
  height = cell.millimetres() else panic("the port's claim has checked the height")
  Ground { height, is_filled: cell.is_filled }
}

spec fn describes(answer: Cell?, ground: Ground?) -> Bool {
  cell = answer else return ground is none
  ground is some(known) and cell.millimetres() == known.height and cell.is_void == known.is_filled
}

// Says that each answer that the module has given so far describes this terrain. A call that
// crashed has no answer.
spec fn module_holds(terrain: Terrain) -> Bool {
  every Tiles.cells(_, indexes) returned cells {
    cells.size == indexes.size
      and every at, index in indexes { describes(cells[at], terrain.get(index)) }
  }
}

// Says that these cells have just the ground that the module gave them, and are marked as filled
// exactly where its mask has a void.
pub spec fn matches_module(found: Terrain, indexes: [Index]) -> Bool {
  every terrain: Terrain {
    if module_holds(terrain) {
      every index in indexes { found.get(index) == terrain.get(index) }
    }
  }
}

// Returns the ground of each of these cells that has any.
pub fn Region.look_up(self, indexes: [Index]) -> Terrain {
  claim if succeeds { matches_module(result, indexes) }

  cells = @tiles.cells(indexes)
  prove cells.size == indexes.size

  var grounds = Terrain()
  for at, found in cells {
    invariant every terrain: Terrain {
      if module_holds(terrain) {
        (every index, ground in grounds { terrain.get(index) == ground })
          and every index in indexes[..at] { grounds.has(index) == terrain.has(index) }
      }
    }

    if found is some(cell) { grounds[indexes[at]] = ground_of(cell) }
  }

  grounds
}
