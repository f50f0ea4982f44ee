# Notes

## Open questions
- **How low may filled ground be?** SPEC.md opens with "never sits below any neighbor", but its rule is "never lower than the lowest valid cell on its void's rim". Taken literally, the first would raise a void on a hillside to the height of its top edge, and would dam every valley. The program follows the rule, and reads the opening as "never below all of its neighbors".
- **Is the rim rule enough?** It doesn't rule out pits by itself: a fill can obey it and still have a hollow inside, or dam a stream. So "filling never creates a pit" is kept as a rule of its own.
- **What if a tile's file changes before a reload?** The old answers can't be had from the folder then. The program refuses to answer until the file is put back, and doesn't answer from different ground.
- **What format are the tiles?** SPEC.md doesn't say. They're ESRI ASCII grids, in metres.

## Rules that must always hold
1. A filled cell is never lower than the lowest measured cell on its void's rim.
2. Filling never creates a pit, either in the void or beside it.
3. Samples fall at exactly the spacing that I asked for, plus the two endpoints.
4. A point on a seam has one height, whichever tile I come from.
5. Total climb minus total descent is the last height minus the first.
6. After a crash, I get the answers that I would have got without it, and never different ones.
7. A height is marked as filled exactly when a filled cell went into it.
