# Elevation tile profile cutter
This command shows how the ground rises and falls along a line or a trail. It's for trail planners and hydrologists whose elevation data is a folder of square tiles, with holes where the survey missed the ground. It fills the holes, lists the height at regular distances, marks each height that comes from a fill, and adds up the climb and the descent.

An old Python module, legacy/demtiles, reads and fills the tiles. That can take minutes, so the command loads them once, and then answers as many requests as you send.

## Cutting a profile
You need a folder of tiles. A tile is a square ESRI ASCII grid whose name ends in .asc, with positions and heights in metres. There are two small ones in testdata/valley.

Build the command with `stet build`, which needs Python 3.11 or later and a C compiler. That makes tmp/main, and a folder named tmp/main.foreign that has to stay beside it.

Run it as `tmp/main FOLDER`, and write one request on each line of standard input. The request `X1 Y1 X2 Y2 SPACING` asks for a straight line, in metres and in the tiles' coordinates. This one crosses the valley from (0, 20) to (80, 20), with a sample every 15 m.

    $ echo 0 20 80 20 15 | tmp/main testdata/valley
    profile: ready, with 2 of the folder's tiles
         distance            x            y       height
            0.000        0.000       20.000      118.000
           15.000       15.000       20.000      112.000
           30.000       30.000       20.000      106.553 filled
           45.000       45.000       20.000      104.000 filled
           60.000       60.000       20.000      108.000
           75.000       75.000       20.000      112.500
           80.000       80.000       20.000      114.000
    climb 10.000 descent 14.000

Each request is answered at once, so you can type them or keep a pipe open. An answer ends with its `climb` line, or is one line that begins with `error:`. With `--json`, each answer is one line, and a refusal is `{"error":"…"}`.

    $ echo 40 10 40 20 25 | tmp/main --json testdata/valley 2> /dev/null
    {"samples":[{"distance":0.000,"x":40.000,"y":10.000,"height":101.000,"filled":false},{"distance":10.000,"x":40.000,"y":20.000,"height":103.000,"filled":true}],"climb":2.000,"descent":0.000}

The "ready" line, warnings and crash reports go to standard error. The exit code is 0, or 1 if a request was refused, 2 if it couldn't start, and 3 if input or output failed.

## Tiles and their holes
Neighboring tiles may share their edge cells, as those in testdata/valley do, or just touch. A tile may begin with a UTF-8 byte order mark. One that's malformed, crashes the module or doesn't line up with the others is named on standard error and left out. Heights are interpolated between the cells' centres, and the ground reaches the outer border of the outermost cells.

A tile marks its holes with a nodata value. A possible height, which is one within 1,000 km of zero, is a hole only if it equals the tile's nodata value. A value that's further out is also a hole if it's within 0.1% of a finite nodata value, so -3.4028235e+38 will do for -3.4028234663852886e+38. Any other impossible height leaves the tile out.

Holes that touch make a *void*, and the measured cells around it are its *rim*. A void is filled from its rim, across seams, and then shaped so that water still drains through it. A fill is never the wall of a pond, even a real one, so **a path along a bank can show a notch among its filled samples.** It counts toward the climb and the descent like any other dip. A short channel is one cell wide. Where one runs fairly straight for about a dozen cells or more, it's a trough with a level floor and sloping banks, up to 18 cells across.

## Trails
`trail SPACING LIMIT X1 Y1 X2 Y2 …` follows two or more waypoints. LIMIT is the steepest grade that you accept, in percent, from 0 to 1000 with at most one decimal.

    $ echo trail 20 25 0 20 30 20 30 40 60 40 | tmp/main testdata/valley 2> /dev/null
         distance            x            y       height        grade
            0.000        0.000       20.000      118.000            - waypoint 1
           20.000       20.000       20.000      110.000        -40.0
           30.000       30.000       20.000      106.553            - filled waypoint 2
           40.000       30.000       30.000      107.000        -15.0
           50.000       30.000       40.000      108.000            - waypoint 3
           60.000       40.000       40.000      104.500        -12.5
           80.000       60.000       40.000      110.000         27.5 waypoint 4
    lowest 104.500 at 60.000
    highest 118.000 at 0.000
    steepest -40.0 from 0.000 to 20.000
    steep -40.0 from 0.000 to 20.000
    steep 27.5 from 60.000 to 80.000
    climb 6.947 descent 14.947

A sample falls at each multiple of the spacing from the trail's start, and at each waypoint.

The multiples cut the trail into steps, and a last step that's shorter than half the spacing joins the one before. The sample that ends a step shows its grade. `steepest` is the steepest step, up or down. Each `steep` line is a whole run of steps that all climb, or all descend, by more than the limit, with its grade from end to end. A `lowest`, `highest`, `steepest` or `steep` line ends with `filled` if any of its samples is filled, so check those on foot.

With `--json`, a missing grade, waypoint or steepest step is `null`.

    $ echo trail 25 10 40 10 40 20 | tmp/main --json testdata/valley 2> /dev/null
    {"samples":[{"distance":0.000,"x":40.000,"y":10.000,"height":101.000,"filled":false,"grade":null,"waypoint":1},{"distance":10.000,"x":40.000,"y":20.000,"height":103.000,"filled":true,"grade":20.0,"waypoint":2}],"lowest":{"height":101.000,"at":0.000,"filled":false},"highest":{"height":103.000,"at":10.000,"filled":true},"steepest":{"grade":20.0,"from":0.000,"to":10.000,"filled":true},"steep":[{"grade":20.0,"from":0.000,"to":10.000,"filled":true}],"climb":2.000,"descent":0.000}

## Survey noise
`--noise METRES` leaves small wiggles out of the climb and the descent, for every line and trail in the run. It changes nothing else, and never makes either total larger. METRES is from 0 to 1000, with at most three decimals. The default is 0, which counts every rise and fall.

    $ echo 0 0 60 0 10 | tmp/main --noise 1 testdata/wiggles 2> /dev/null
         distance            x            y       height
            0.000        0.000        0.000      100.000
           10.000       10.000        0.000      100.600
           20.000       20.000        0.000      100.300
           30.000       30.000        0.000      103.000
           40.000       40.000        0.000      102.200
           50.000       50.000        0.000      102.500
           60.000       60.000        0.000      101.000
    climb 3.000 descent 2.000

A rise or a fall counts if it's at least METRES, and then in full, between its lowest and highest samples. A rise goes on until the ground drops METRES or more below its highest sample, and a fall until the ground gets that far above its lowest.

**Climb minus descent is still the last height minus the first.** So what the ground gains or loses before the first rise or fall that counts, and after the last, is taken together and added to one total. That's less than twice METRES. With `--noise 1`, the heights 100, 103 and 102.6 have a climb of 3 and a descent of 0.4, and 100 and 100.4 have a climb of 0.4.

## When the module crashes
The command restarts the module, reloads the tiles and gives the answers that it would have given anyway. A reload checks each file's SHA-256 against the one from the start. If a tile has changed, requests are refused until you put the file or its whole folder back.

The tiles are reloaded through the path that you gave. So you get the same answers if you move their folder and leave a link, point a link at an identical copy, or rename the working folder while FOLDER is a relative path.

The module runs in a sandbox. It can read the tiles' folder, its own code and the system's programs and libraries, such as all of /usr. It can't read your other files, or change any. The sandbox isn't widened when the folder moves: the command reads each tile that the module can't, and passes it on only if it's unchanged.

## Limits

### Size and speed
- A request may have up to 1,000,000 samples, which take a second or two. The samples at waypoints count toward that, and waypoints have no limit of their own. A trail of 100,000 waypoints with that many samples takes about two seconds and 300 to 400 MB.
- A region of 25 million cells with scattered voids loads in about two minutes. It takes 600 MB if it's cut into many tiles, but **peaks at 2.7 GB as a single tile.**
- Large voids, such as the sea, cost much more. They take about 50 seconds and 450 MB for each million cells.

### Running
- The module has no time limit, so if it hangs, the command waits forever. **End the Python process with `kill -9`,** since a plain `kill` doesn't end it. That counts as a crash, and the call is tried again.
- A folder whose name isn't UTF-8, or has a line break, can't be read. The reason that's given is misleading: "No such file or directory" or "Permission denied". Rename the folder.
- If FOLDER no longer leads to the tiles, or the program's own folder has moved, requests after a crash are refused. The error says that a folder may have moved. Put it back, which restores the answers, or restart. A link won't do in place of the program's own folder.

### Faulty tiles
- A tile with too few or too many heights prints crash reports, and is left out as having crashed the module. Nothing tells you that its count is wrong.
- Overlapping tiles are averaged without warning, however far they disagree.
- A hole that the header doesn't declare, such as a -32768, can't be told from ground. A tile with a measured height below -500 m or above 9,000 m gets a warning that gives the first such height in its file. An undeclared hole within those limits, such as a 0, gets none.
- A file that's cut off inside its last number looks whole, so -9999 can become a measured height of -999 m. A tile whose last byte isn't white space gets a warning.

Each of those two warnings is printed once, at the start. The tile is still used, and the exit code doesn't change.

    profile: a.asc has a height of -32768.000, which may be an undeclared hole
    profile: b.asc doesn't end with a line break, so its last height may be cut off

### Answers that can mislead
- Sea that's written as nodata is filled as land.
- A spacing as fine as 1 cm can invent steep stretches, since heights are rounded to the millimetre. At that spacing, an even slope of 5% shows steps of 0% and 10%.
- A fill is a guess, so **a line down a stream can still show some false climb.**

These figures for false climb are for a spacing of 1 m, in a straight valley at any angle to the grid, with 1 m cells, sides of 30%, a floor that falls 2% and a round hole 20 to 100 m across.

| The line | The most that it climbs |
|-|-|
| Down the stream, where the fill has a channel | a twentieth of the hole's width, and usually about a hundredth or less. It's a tenth if the stream only clips the hole |
| Alongside the stream | a tenth of the hole's width |
| Down the stream, where its water can leave by the region's edge just upstream, so the fill has no channel | a tenth of the hole's width |

There can be more in a steeper valley, along a channel that's too short or winding to get a trough, or where the hole reaches the region's edge. At an edge, a sixth of the hole's width has been seen.

## What's proved and what's only tested
`stet prove --thorough` checks the proofs, and `stet test --thorough --scripts` runs the tests.

### Proved
These are proved of every profile that's cut:
- It has a sample at each multiple of the spacing from its start, and at each waypoint or endpoint. It has no others, and no distance gets two. A sample on several waypoints has the first one's number. Each leg's length and each position are rounded to the millimetre.
- Each height is the bilinear mean of those cells around its point that have ground, to the nearest millimetre, and so lies between their lowest and highest. It's marked as filled exactly when the module says that one of them was a void.
- A point has ground just where a cell does, out to its border. Rounding can put a border a millimetre further from its cell's centre, and a point there that has no ground of its own takes the height and mark of a point a millimetre in. Finding the sides on which that happens is only tested, and the proof leaves out a point that's exactly 1,000,000 km from zero.
- A point has one height and one mark, whichever line it's on. On a row or column of cell centres, such as a shared edge, they depend on no cell to either side, if the cells are larger than 2 mm.
- Climb minus descent is the last height minus the first, whatever the noise.
- With a noise of 0, the climb is the sum of all its rises. No other noise gives a larger climb or descent.
- The climb is the sum of the rises that count, and the descent of the falls, as [Survey noise](#survey-noise) describes them. To make up for wiggles at the profile's ends, one of the two may be larger than that, by less than twice the noise.
- The answer's rows and totals are the profile's.

These are proved of every trail:
- Its steps run from its start to its end, and are cut at just those multiples of the spacing that are half a spacing or more from the end.
- Every steep step is in exactly one stretch, and no other step is in any. Stretches are in order, and each is a whole run of steps that are steep the same way.
- Each grade is from end to end, to the nearest tenth of a percent with halves away from zero. A step or a stretch is marked as filled exactly when one of its samples is.
- `lowest` and `highest` are its lowest and highest samples, and `steepest` is its steepest step. A tie goes to the first.
- The answer has just these grades, stretches and extremes.

It's also proved that a request that has been read is only refused if it has too many samples, a sample has no ground, or the module doesn't deliver its cells.

The proofs start from a request and a noise that have been read, and end before the answer is turned into text. They don't cover the Python module, so nothing about how voids are filled is proved. They trust its cells, once rounded to the millimetre, and suppose that it always says the same of a cell. Given that, a crash part-way through a request can't change a height.

### Checked on every call to the module
Each height is finite and within 1,000 km of zero, a cell is marked as filled exactly where the module's mask has a void, and a filled cell isn't below the lowest rim height that the module reports for it. An answer that fails counts as a crash. The mask and the rim height are the module's own word, so this wouldn't catch a module that's wrong about those too, or one that wrongly says a cell has no ground.

### Only tested
- Everything in Python is only tested. That includes reading tiles, giving a shared cell one height, and filling voids. On thousands of random regions, the tests check that a fill stays within its rim's heights, makes no pit, has no needless notch and doesn't depend on how the tiles are cut. They hold 160 valleys to the figures for false climb.
- That the same answers come back after a crash is tested by killing the real module, and by moving and damaging its folder.
- The sandbox is tested by having the module try to read and change files.
- That a trail of two waypoints matches the plain request, and that `--noise` changes only the two totals, are tested on random requests.
- Reading options and requests, choosing the tiles, rounding the module's heights to millimetres, and writing the table and the JSON are only tested.
