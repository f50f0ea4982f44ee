# Notes

## Open questions
- **How low may filled ground be?** SPEC.md opens with "never sits below any neighbor", but its rule is "never lower than the lowest valid cell on its void's rim". Taken literally, the first would raise a void on a hillside to the height of its top edge, and would dam every valley. The program follows the rule, and reads the opening as "never below all of its neighbors".
- **Is the rim rule enough?** It doesn't rule out pits by itself: a fill can obey it and still have a hollow inside, or dam a stream. So "filling never creates a pit" is kept as a rule of its own.
- **May a fill be the wall of a real pond?** Today it may not. The survey can't tell a real bank from a dam that the fill made up, and SPEC.md forbids new pits. So where a void cuts through the bank of a real pond or sinkhole, the fill has a notch one cell wide, down to the rim on the pond's side. Keeping such banks would need a depth above which a dip counts as real.
- **What if a tile's file changes before a reload?** The old answers can't be had from the folder then. The program refuses to answer until the file or its whole folder is put back, and doesn't answer from different ground.
- **Should a module that hangs be restarted?** Today the program waits for it forever, though killing the module's process gets the answer. No tile is known to hang it. A time limit would have to be longer than the slowest honest load, and SPEC.md gives none.
- **Should a tile have to end with a line break?** Today it needn't, so a file that's cut off inside its very last number is accepted, and that one cell is wrong: -9999 can become a measured -999 m. Requiring one would catch that, but would leave out whole tiles that were written without it.
- **What format are the tiles?** SPEC.md doesn't say. They're ESRI ASCII grids, in metres.

## Rules that must always hold
1. A filled cell is never lower than the lowest measured cell on its void's rim.
2. Filling never creates a pit, either in the void or beside it, and never deepens one that the survey has.
3. Samples fall at exactly the spacing that I asked for, plus the two endpoints.
4. A point on a seam has one height, whichever tile I come from.
5. Total climb minus total descent is the last height minus the first.
6. After a crash, I get the answers that I would have got without it, and never different ones.
7. A height is marked as filled exactly when a filled cell went into it.

## Other rules
- Voids, rims and drainage all count diagonal neighbors.
- Water that a fill would dam gets a channel through the fill. Water can leave at any edge of the region, even a valley's upstream end or a missing tile, so a fill may still stand across a valley whose water gets out there without rising above the void's rim. Measured ground is never changed, so a void's lowest rim cell can still be a low point.
- Nodata at the region's edge, such as the sea, is filled like any other void. A void that touches no measured cell has no ground.
- Where tiles share a cell, it gets the mean of their readings, and is a void only if none of them measured it.
- The region's grid is the one that most tiles are on. A tie goes to the first tile by name.
- A tile's position is rounded to the millimetre. Its cellsize has to be a whole number of millimetres, and its heights within 1,000 km of zero. Nodata is -9999 unless its header says otherwise.
- Hidden files and subfolders aren't read. A tile that's a link to a file of yours outside the folder is left out.
- The ground reaches the outer border of the outermost cells. If any sample has no ground, the whole request is refused.
- Endpoints are rounded to the millimetre, and must be within 1,000,000 km of zero. A spacing that isn't a whole number of millimetres is refused.
- Distance is horizontal. Climb and descent count only what the samples show.
- A line of no length has one sample. A blank request gets no answer.
- A call to the module is tried three times. After three crashes the request is refused, or at the start the tile is left out, and the next request tries again.
- The request that follows a crash waits for the reload. Tiles that were added or mended since the start need a restart.
