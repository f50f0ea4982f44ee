# Notes

## Rules that must always hold
1. A filled cell is never lower than the lowest measured cell on its void's rim. This stands over SPEC.md's opening, "never sits below any neighbor", so a fill may be lower than some of its neighbors.
2. Filling never creates a pit, either in the void or beside it, and never deepens one that the survey has. This is a rule of its own, which the first doesn't imply.
3. A fill has no notch where the water on every side runs downhill from the rim and has another way out. That holds where voids tie, too: if such water needs a notch, just one of them gets it.
4. A height is marked as filled exactly when a filled cell went into it.
5. A possible height that isn't the nodata value is never taken for a hole.
6. The same ground gives the same heights, however its tiles are named or cut, so a point on a seam has one height, whichever tile I come from. A byte order mark, or a shorter spelling of nodata as README.md describes, changes no answer either.
7. Samples fall at exactly the spacing that I asked for, plus the two endpoints and any waypoints between them, and no distance gets two. The spacing never restarts or drifts at a waypoint, and no waypoint is skipped.
8. A trail of two waypoints has the distances, positions, heights, filled marks, climb and descent of the plain request.
9. Every steep step of a trail is in exactly one reported stretch, and no other step is in any.
10. Total climb minus total descent is the last height minus the first, with or without `--noise`.
11. `--noise` changes nothing but the climb and the descent, and never makes either larger.
12. After a crash, I get the answers that I would have got without it, and never different ones. Where that would take more access, I'm told that a folder may have moved, and putting it back restores the answers.
13. The module can read none of my files but those in the tiles' folder, where that was at the start.

## Other rules

### Tiles
- Hidden files and subfolders aren't read. A tile that's a link to a file of yours outside the folder is left out.
- A tile's position is rounded to the millimetre, and its cellsize has to be a whole number of millimetres. Nodata is -9999 unless its header says otherwise.
- The region's grid is the one that most tiles are on. A tie goes to the first tile by name.
- A cell that tiles share is a void only if none of them measured it.
- A height is held to the limits of -500 m and 9,000 m before it's rounded, or averaged with another tile's. A tile that may also be cut off gets both warnings.
- A point that's a millimetre or more outside the outermost cells' border has no ground, once it has been rounded. Where tiles line up only once they're rounded, the ground reaches as far past each cell's centre as it does in any of them.

### Fills
- Voids, rims and drainage all count diagonal neighbors.
- A void at the region's edge is filled like any other. One that touches no measured cell has no ground.
- A channel goes down to the height of the rim on the pond's side. A void that needs no channel isn't lowered at all.
- Where either of two voids would do for a notch, the one whose rim cell is further west gets it, or else the one further south.
- Water doesn't count as running downhill from a rim cell that has no lower measured neighbor, as on level ground. Such a cell gets a way through each void that it touches, even if its water could leave otherwise.
- Water can leave at any edge of the region, even a valley's upstream end or a missing tile, so a fill may still stand across a valley whose water gets out there without rising above the void's rim. Measured ground is never changed, so a void's lowest rim cell can still be a low point.

### Requests
- A blank request gets no answer. A request is a trail only if its first word is `trail`, in lower case.
- Endpoints and waypoints are rounded to the millimetre, and must be within 1,000,000 km of zero.
- A spacing has to be a whole number of millimetres. It's judged by its value and never rounded, as a limit and a noise are. So for a limit, 8.50 and 1e1 will do, and 8.25 won't. A bad noise stops the command before it loads any tiles.
- If any sample has no ground, the whole request is refused. A trail is refused for the first of these: too few numbers or half a waypoint, the leftmost bad number, too many samples, and the first sample with no ground.

### Answers
- Distance is horizontal, and along a trail it runs on from each leg's rounded length. A line or a trail of no length has one sample.
- Climb and descent count only what the samples show. Filled samples and those at waypoints are like any others.
- With `--noise`, the first rise that counts begins at the lowest sample so far, and the first fall at the highest, which needn't be the profile's first.
- A grade is never -0.0. Grades are compared as rounded, so a step that shows as exactly the limit isn't steep.

### Crashes
- A call to the module is tried three times. After three crashes the request is refused, or at the start the tile is left out, and the next request tries again.
- The request that follows a crash waits for the reload. Tiles that were added or mended since the start need a restart.
