# Elevation tile profile cutter
Cuts ground profiles along lines across a folder of elevation tiles. An old Python module, legacy/demtiles.py, reads the tiles and fills their voids. This command keeps it loaded between requests, in a sandbox where the only files of yours that it can read are the tiles' folder, and reloads it if it crashes.

## Running it
Build it with `stet build`, which needs Python 3.11 or later and a C compiler. Keep tmp/main.foreign beside the program.

Each line of standard input is a request, `X1 Y1 X2 Y2 SPACING`, in metres and in the tiles' coordinates. Each gets its answer at once, so you can type them or keep a pipe open.

    $ echo 0 20 80 20 15 | tmp/main testdata/valley
    profile: ready, with 2 of the folder's tiles
         distance            x            y       height
            0.000        0.000       20.000      118.000
           15.000       15.000       20.000      112.000
           30.000       30.000       20.000      106.553 filled
           45.000       45.000       20.000      104.000 filled
           60.000       60.000       20.000      108.000
           75.000       75.000       20.000      112.500
           80.000       80.000       20.000      114.000
    climb 10.000 descent 14.000

An answer ends with its `climb` line, or is one line that begins with `error:`. With `--json`, each answer is one line, and a refusal is `{"error":"…"}`.

    $ echo 40 10 40 20 25 | tmp/main --json testdata/valley 2> /dev/null
    {"samples":[{"distance":0.000,"x":40.000,"y":10.000,"height":101.000,"filled":false},{"distance":10.000,"x":40.000,"y":20.000,"height":103.000,"filled":true}],"climb":2.000,"descent":0.000}

The "ready" line, warnings and crash reports go to standard error. The exit code is 0, or 1 if a request was refused, 2 if it couldn't start, and 3 if input or output failed.

A request may have up to 1,000,000 samples, which take a second or two. A region of 25 million cells loads in about 35 seconds and takes 350 MB.

## Tiles
A tile is a square ESRI ASCII grid whose name ends in .asc, with positions and heights in metres. Neighbors may share their edge cells, as those in testdata/valley do, or just touch. A tile that's malformed, crashes the module or doesn't line up with the others is named on standard error and left out.

Heights are interpolated between the cells' centres. A void is filled from its rim, across seams, and then shaped so that water still drains through it.

## How far it's checked
**Proved,** of every profile that's cut:
- Its samples start at one endpoint and end at the other, and their distances are exact multiples of the spacing, apart from the last. The line's length and each position are rounded to the millimetre.
- Its climb is the sum of its rises, and climb minus descent is the last height minus the first.

Two things are proved about interpolation. A point on a row or column of cell centres, such as a shared edge, draws on no cells to either side. And a blend of cells lies between their lowest and highest, and is marked as filled exactly when one of them is.

**Checked on every call** to the Python module: each height is finite, a cell is marked as filled exactly when the survey had nodata there, and a filled cell isn't below the lowest rim height that the module reports for it. A reload checks each file's SHA-256 against the one from the start.

**Only tested:** everything in Python, which includes finding the rim, leaving no pits and giving a seam's cells one height. So are reading requests, the interpolation's weights, fetching the right cells, printing, and getting the same answers after a crash, for which the tests kill the real module.
