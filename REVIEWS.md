# Reviews

## 2027-01-07, of 4c00adb
Two bugs, both about the folder's path. Neither gives a wrong height.

### Bugs
**1. After a crash, unchanged tiles are refused if the folder's path now leads to another place.**

    cp -r testdata/valley tiles
    tmp/main tiles                          # keep it running, and ask: 0 20 80 20 15
    mv tiles moved && ln -s moved tiles     # in another shell, as when moving to a larger disk

Ask again, which still works. Then kill the Python module's process with signal 9, and ask once more.

- The right answer is the same profile, ending in `climb 10.000 descent 14.000`. SPEC.md and rule 6 say that the answers after a crash match those without it. NOTES.md only allows a refusal once a file has changed, and here every byte is the same, under the path that was given. A fresh `tmp/main tiles` gives that profile.
- The program answers that request, and each later one, with `error: can't load 'east.asc': Permission denied`. No file's permissions have changed. It takes undoing the move, or a restart.

Two other changes before the crash give the same error:
- FOLDER is a link, `current`, and is pointed at an identical copy: `cp -r v1 v2; ln -sfn v2 current`.
- It's started in `job` with the FOLDER `tiles`, and `job` is then renamed.

**2. Minor: a folder whose name isn't UTF-8 is said not to exist.**

    cp -r testdata/valley $'H\xf6hen'       # Latin-1, as from an old archive
    echo 0 20 80 20 15 | tmp/main $'H\xf6hen'

- The right answer is that same profile, since the folder is there and readable, and nothing limits its name. At the least, the message should give the true reason.
- The program exits with code 2 and `profile: the folder can't be read: No such file or directory`. A folder with a line break in its name fails too, with `Permission denied`.

### For the owner to decide
These follow from README.md or NOTES.md, so they aren't counted as bugs. Each was tried, and could hurt a user.

- **With `--noise`, small wiggles at the ends still reach the totals.** This is the open question in NOTES.md, where the ticket and rule 5 clash. With `--noise 1`, the heights 100, 99.1, 105 and 104.1 give `descent 1.800`, although no fall reaches 1 m. It's common: with that noise, it touched 1,181 of 1,500 random requests on rough ground.
- **A hole that the header doesn't declare is taken for ground, with no warning.** In a tile with no NODATA_value, the row `100 -32768 100` gives an unmarked height of -32768 and `climb 32868.000`.
- **Overlapping tiles are averaged with no warning, however far they disagree.** A tile at 100 m, with a copy in feet left in the folder, gives unmarked heights of 214.
- **A tile that's cut off inside its last number is still used.** A last -9999 became an unmarked -999 m, with `descent 1099.000` and exit code 0. The only sign is the line on standard error at the start.
- **The needless notch under Known faults is still there.** The ridge is at 20 m, where its mirror image is at 41.819 m, so the climb across it is 30 m and not 8.181 m.
- **The sea is filled as land.** Off a 30 m cliff at the region's edge, the profile goes on at 30 m, marked as filled.
- **A very fine spacing invents steep stretches,** since grades come from heights that are rounded to the millimetre. On an even 5% slope, `trail 0.01 8 0 0 2 0` reports stretches of `steep 10.0`.
- **A module that hangs stops every answer,** with no message. Killing it brought back the right answer.

### Tried, with nothing wrong
- Options and requests: 33 forms of `--noise`, both ends of its range, a byte order mark, CRLF, tabs, bytes that aren't UTF-8, huge spacings, trails of no length, and points on and just past the region's border.
- Noise: 1,500 random lines and trails at seven noises, against a separate model with NOTES.md's rule for the ends. Nothing but the totals changed, and neither grew.
- Fills: about 3,700 random tiles with patches hidden, run through the module alone. No fill held a hollow, or made water stand deeper than on the true ground.
- Folders: links, pipes, loops, empty files and subfolders named .asc, odd folder names, and 40 tiles that crash the module among good ones.
- Crashes: 30 in a row, a replaced folder or parent folder, a file in the folder's place, and a reload of 95 seconds in the middle of a session.
- Sizes: 1,000,000 samples and one more, 1,000,000 waypoints (13 s), 22,500 tiles (5 s), and 19 shapes of void, whose time grew about in step with their size. The slowest, such as scattered islands, took 80 to 100 s for a million cells on a busy machine, where README.md says about 50.

## 2027-01-07, second review, of 7088cb9
This looked where the first didn't. It found three more bugs, of which the first gives a wrong climb. The code hasn't changed, so the two above still stand.

### Bugs
**1. A profile down a stream becomes a sawtooth where it crosses a round void, and its climb is many times too large.**

This is a straight valley whose floor falls evenly by 2%, with a hole 40 m across.

    mkdir vee; python3 - > vee/a.asc <<'E'
    print("ncols 51 nrows 51 xllcenter 0 yllcenter 0 cellsize 1")
    for y in range(-25, 26):
        print(*[-9999 if x*x + y*y <= 400 else round(100 + .3*abs(y) - .02*x, 2) for x in range(-25, 26)])
    E
    echo 0 25 50 25 1 | tmp/main vee

- The right answer is a climb near 0, as on the true ground, and as the program gives when the void is square. At worst it's the 3.4 m over the top of the fill. A parallel line 3 m to the side climbs 2.720 m.
- The program gives `climb 35.854 descent 36.854`, on a line of 50 m. The heights go `103.787 100.420 103.797 100.420 103.822 100.420`, in twelve slots that are 1.4 to 3.4 m deep. `--noise 1` changes nothing, and `trail 1 10 0 25 50 25` reports 26 steep stretches, with grades of up to 340%.
- A hole 20 m across gives a climb of 8 m, and one of 100 m gives 201 m. It also happens with 10 cm of survey noise, and in valleys at 10°, 27° and 45° to the grid, where the 40 m hole adds 5 to 10 m.
- The samples are marked as filled, and rule 2 holds, since water can leave each slot diagonally. It's counted because no owner would want this answer. README.md warns only of a notch on a path along a bank, and not of a row of them down the stream itself.

**2. Minor: the east and north borders are refused if the cell size is an odd number of millimetres.**

    mkdir fine; echo 'ncols 2 nrows 2 xllcorner 0 yllcorner 0 cellsize 0.125 5 5 5 5' > fine/a.asc
    echo 0 0 0.25 0.25 1 | tmp/main fine

- The right answer is two samples at 5 m. NOTES.md says that the ground reaches the outer border of the outermost cells, and every number here is a whole millimetre. From corner to corner works with a cellsize of 0.126 or 0.25.
- The program says `error: there's no elevation data at 0.250 0.250`. Cellsizes of 0.025, 0.625 and 3.125 fail in the same way.

**3. Minor: after a crash, every request is refused if the program's own folder has been renamed.** This is like the first review's bug 1, but here the tiles' path doesn't change.

Copy tmp/main and tmp/main.foreign to `one`, and start `one/main testdata/valley`. Run `mv one two`, and ask `0 20 80 20 15`, which still works. Then kill the module's process with signal 9, and ask again.

- The right answer is the same profile, by rule 6. No tile has changed, and main.foreign is still beside the program, as README.md asks.
- The program says `error: the Python module crashed 3 times in a row`. Undoing the move brings the answers back.

### For the owner to decide
- **Level ground beside a ridge gets it a needless notch.** Take a tile of 5 by 5 cells at 50 m, whose middle row is `20 20 -9999 10 9`. The void fills to 20 m, although the water can leave westward across the level. With 19.999 for the first 20, it fills to 39.749 m. The row `20 -9999 10 9 8` gets the notch too, although its 20 is on the region's edge. Rule 10 covers only water that runs downhill, and Known faults lists neither. Tiles in whole metres have much level ground.
- **Renaming tiles can change a filled height.** The known fault's tie can depend on the order of their names. With that fault's ground cut into four tiles, from y = 61 to 66, the ridge is at 20 m or 41.819 m, depending only on the names. The same ground in one tile and in four gave different fills in 22 of 300 random regions, mostly those with many voids.
- **A plain `kill` doesn't end the module.** README.md gives killing it as the way out of a hang. Whether idle or loading, it outlives signal 15, with no message, so it takes `kill -9`. Using that on its parent, which `ps` shows as a second `main`, ends the command at the next request, with the undocumented exit code 101.
- **Memory can be far above README.md's 600 MB for 25 million cells.** As one tile of 5,000 by 5,000, they peak at 2.7 GB, against 350 MB as 25 tiles. A stray copy of a tile of 4 million cells makes the module hold 1.1 GB, against 86 MB.
- **Nodata that's written as a 32-bit float can be taken for ground, with no warning.** With `NODATA_value -9999.9`, a cell of -9999.900390625 next to one of 100 gives `descent 10099.900`. Rule 9 asks for this.

### Tried, with nothing wrong
- Streams: closed and full outputs, a closed input, a folder as input, a last request with no line break, and piping the program into itself.
- Starting: an empty environment, other locales, a link to the program, and folders named `.`, `-x`, `~` or `link/../tiles`.
- Tiles: UTF-16, bare CR, decimal commas, trailing zero bytes or Ctrl-Z, two tiles in one file, and escape codes in a name. Each was read rightly, or named and left out. 600 tiles that crash the module took 42 s.
- Crashes: 300 kills at random moments of a reload all gave the right answer. So did 300 around the start, except those that came while Python was itself starting, which exit with code 2 and say why. Stopping the command during a load leaves no process behind.
- Long runs: memory stayed level over 120,000 requests, and memory and open files over 600 crashes. A trail of nearly a million samples, each among different cells, took 4.5 s.
