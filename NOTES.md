# Notes

## Open question
**Should a rim cell that has no lower measured neighbor, and touches two voids, get a way through just one?** For now it gets one through each. Rule 10 covers only water that runs downhill over measured ground, so such a cell is treated like level ground, whose notches stay. In test/test_notches.py's `TIE`, raising the pond's 15 to 50 leaves such a cell at 20 m, and the ridge beside it is notched although the other fill is lower.

## Rules that must always hold
1. A filled cell is never lower than the lowest measured cell on its void's rim. This stands over SPEC.md's opening, "never sits below any neighbor", so a fill may be lower than some of its neighbors.
2. Filling never creates a pit, either in the void or beside it, and never deepens one that the survey has. This is a rule of its own, which the first doesn't imply.
3. Samples fall at exactly the spacing that I asked for, plus the two endpoints and any waypoints between them, and no distance gets two. The spacing never restarts or drifts at a waypoint, and no waypoint is skipped.
4. A point on a seam has one height, whichever tile I come from.
5. Total climb minus total descent is the last height minus the first, with or without `--noise`.
6. After a crash, I get the answers that I would have got without it, and never different ones. Where that would take more access, I'm told that a folder may have moved, and putting it back restores the answers.
7. A height is marked as filled exactly when a filled cell went into it.
8. A byte order mark, or a shorter spelling of nodata as README.md describes, changes no answer, before or after a crash.
9. A possible height that isn't the nodata value is never taken for a hole.
10. A fill has no notch where the water on every side runs downhill from the rim and has another way out. That holds where voids tie, too: if a notch is needed, just one of them gets it.
11. Every steep step of a trail is in exactly one reported stretch, and no other step is in any.
12. A trail of two waypoints has the distances, positions, heights, filled marks, climb and descent of the plain request.
13. `--noise` never makes the climb or the descent larger.
14. `--noise` changes only those two totals. Samples, marks, grades, lowest, highest, steep stretches and refusals don't depend on it.
15. Without `--noise`, or with `--noise 0`, every rise and fall from one sample to the next counts.
16. The same ground gives the same heights, however its tiles are named or cut.
17. The module can read none of my files but those in the tiles' folder, where that was at the start.

## Other rules
- Voids, rims and drainage all count diagonal neighbors.
- A fill may not be the wall of a pond, real or not. Water that a fill would dam gets a channel through it, down to the rim on the pond's side. A void that needs no channel isn't lowered at all.
- Where either of two voids would do for a notch, the one whose rim cell is further west gets it, or else the one further south.
- Water doesn't count as running downhill from a rim cell that has no lower measured neighbor, as on level ground. Such a cell gets a way through each void that it touches, even if its water could leave otherwise.
- Water can leave at any edge of the region, even a valley's upstream end or a missing tile, so a fill may still stand across a valley whose water gets out there without rising above the void's rim. Measured ground is never changed, so a void's lowest rim cell can still be a low point.
- Nodata at the region's edge, such as the sea, is filled like any other void. A void that touches no measured cell has no ground.
- Where tiles share a cell, it gets the mean of their readings, and is a void only if none of them measured it.
- The region's grid is the one that most tiles are on. A tie goes to the first tile by name.
- Tiles are ESRI ASCII grids, in metres.
- A tile's position is rounded to the millimetre. Its cellsize has to be a whole number of millimetres, and its heights within 1,000 km of zero. Nodata is -9999 unless its header says otherwise.
- A height is held to the limits of -500 m and 9,000 m before it's rounded, or averaged with another tile's. A tile that may also be cut off gets both warnings.
- Hidden files and subfolders aren't read. A tile that's a link to a file of yours outside the folder is left out.
- The ground reaches the outer border of the outermost cells, whatever the cellsize. A point that's a millimetre or more outside has none, once it has been rounded. If any sample has no ground, the whole request is refused.
- Where tiles line up only once they're rounded, the ground reaches as far past each cell's centre as it does in any of them.
- Endpoints and waypoints are rounded to the millimetre, and must be within 1,000,000 km of zero. A spacing that isn't a whole number of millimetres is refused.
- Distance is horizontal. Climb and descent count only what the samples show.
- With `--noise`, a rise or a fall counts if it's at least that large, and then in full, between its lowest and highest samples. It goes on until the ground turns back from its furthest sample by the noise or more. Filled samples and those at waypoints are like any others.
- The first rise that counts begins at the lowest sample so far, and the first fall at the highest, which needn't be the profile's first.
- The noise is from 0 to 1000 m, with at most three decimals. It's judged by its value and never rounded, so 0.5000 and 1e-3 will do, and 0.0005 won't. Anything else stops the command with exit code 2, before it loads any tiles.
- A line or a trail of no length has one sample. A blank request gets no answer.
- A request is a trail only if its first word is `trail`, in lower case.
- Each leg of a trail has its length and positions rounded as a line's are, and distance runs on from those rounded lengths. Waypoints are numbered from 1, and a sample on several has the first one's number.
- A trail's steps run between the multiples of the spacing, and waypoints don't cut them. A last step that's shorter than half the spacing joins the step before, if there is one.
- A grade is rounded to one decimal, halves away from zero, and is never -0.0. Grades are compared as rounded, so a step that shows as exactly the limit isn't steep.
- A steep stretch is a whole run of steep steps that all climb or all descend, and its grade is from end to end.
- A tie for lowest, highest or steepest goes to the first. Such a line, or a stretch's, is marked as filled if any of its samples is, including its ends and waypoints.
- A limit is from 0 to 1000, with at most one decimal. Like a spacing, it's judged by its value and never rounded, so 8.50 and 1e1 will do, and 8.25 won't.
- A trail is refused for the first of these: too few numbers or half a waypoint, the leftmost bad number, too many samples counting those at waypoints, and the first sample with no ground.
- A call to the module is tried three times. After three crashes the request is refused, or at the start the tile is left out, and the next request tries again.
- A module that hangs gets no time limit.
- If any byte of a tile's file has changed by the time of a reload, requests are refused until the file or its whole folder is put back.
- The request that follows a crash waits for the reload. Tiles that were added or mended since the start need a restart.
