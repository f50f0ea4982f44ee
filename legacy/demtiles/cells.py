"""Says which cells touch, and how they're ordered."""

STEPS = [(east, north) for east in (-1, 0, 1) for north in (-1, 0, 1) if east or north]


def neighbors(cell):
    column, row = cell
    return [(column + east, row + north) for east, north in STEPS]


def northward(cell):
    column, row = cell
    return row, column
