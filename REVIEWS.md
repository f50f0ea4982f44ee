# Reviews

## 2027-01-07, of 4c00adb
Two bugs, both about the folder's path. Neither gives a wrong height.

### Bugs
**1. After a crash, unchanged tiles are refused if the folder's path now leads to another place.**

    cp -r testdata/valley tiles
    tmp/main tiles                          # keep it running, and ask: 0 20 80 20 15
    mv tiles moved && ln -s moved tiles     # in another shell, as when moving to a larger disk

Ask again, which still works. Then kill the Python module's process with signal 9, and ask once more.

- The right answer is the same profile, ending in `climb 10.000 descent 14.000`. SPEC.md and rule 6 say that the answers after a crash match those without it. NOTES.md only allows a refusal once a file has changed, and here every byte is the same, under the path that was given. A fresh `tmp/main tiles` gives that profile.
- The program answers that request, and each later one, with `error: can't load 'east.asc': Permission denied`. No file's permissions have changed. It takes undoing the move, or a restart.

Two other changes before the crash give the same error:
- FOLDER is a link, `current`, and is pointed at an identical copy: `cp -r v1 v2; ln -sfn v2 current`.
- It's started in `job` with the FOLDER `tiles`, and `job` is then renamed.

**2. Minor: a folder whose name isn't UTF-8 is said not to exist.**

    cp -r testdata/valley $'H\xf6hen'       # Latin-1, as from an old archive
    echo 0 20 80 20 15 | tmp/main $'H\xf6hen'

- The right answer is that same profile, since the folder is there and readable, and nothing limits its name. At the least, the message should give the true reason.
- The program exits with code 2 and `profile: the folder can't be read: No such file or directory`. A folder with a line break in its name fails too, with `Permission denied`.

### For the owner to decide
These follow from README.md or NOTES.md, so they aren't counted as bugs. Each was tried, and could hurt a user.

- **With `--noise`, small wiggles at the ends still reach the totals.** This is the open question in NOTES.md, where the ticket and rule 5 clash. With `--noise 1`, the heights 100, 99.1, 105 and 104.1 give `descent 1.800`, although no fall reaches 1 m. It's common: with that noise, it touched 1,181 of 1,500 random requests on rough ground.
- **A hole that the header doesn't declare is taken for ground, with no warning.** In a tile with no NODATA_value, the row `100 -32768 100` gives an unmarked height of -32768 and `climb 32868.000`.
- **Overlapping tiles are averaged with no warning, however far they disagree.** A tile at 100 m, with a copy in feet left in the folder, gives unmarked heights of 214.
- **A tile that's cut off inside its last number is still used.** A last -9999 became an unmarked -999 m, with `descent 1099.000` and exit code 0. The only sign is the line on standard error at the start.
- **The needless notch under Known faults is still there.** The ridge is at 20 m, where its mirror image is at 41.819 m, so the climb across it is 30 m and not 8.181 m.
- **The sea is filled as land.** Off a 30 m cliff at the region's edge, the profile goes on at 30 m, marked as filled.
- **A very fine spacing invents steep stretches,** since grades come from heights that are rounded to the millimetre. On an even 5% slope, `trail 0.01 8 0 0 2 0` reports stretches of `steep 10.0`.
- **A module that hangs stops every answer,** with no message. Killing it brought back the right answer.

### Tried, with nothing wrong
- Options and requests: 33 forms of `--noise`, both ends of its range, a byte order mark, CRLF, tabs, bytes that aren't UTF-8, huge spacings, trails of no length, and points on and just past the region's border.
- Noise: 1,500 random lines and trails at seven noises, against a separate model with NOTES.md's rule for the ends. Nothing but the totals changed, and neither grew.
- Fills: about 3,700 random tiles with patches hidden, run through the module alone. No fill held a hollow, or made water stand deeper than on the true ground.
- Folders: links, pipes, loops, empty files and subfolders named .asc, odd folder names, and 40 tiles that crash the module among good ones.
- Crashes: 30 in a row, a replaced folder or parent folder, a file in the folder's place, and a reload of 95 seconds in the middle of a session.
- Sizes: 1,000,000 samples and one more, 1,000,000 waypoints (13 s), 22,500 tiles (5 s), and 19 shapes of void, whose time grew about in step with their size. The slowest, such as scattered islands, took 80 to 100 s for a million cells on a busy machine, where README.md says about 50.
