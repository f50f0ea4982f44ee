"""Writes the text of tiles. `west` and `south` are the centre of a tile's south-west cell."""
NODATA = -9999


def tile_of_rows(west, south, rows, cell_size=1, nodata=None):
    """The rows start at the north. The header only has a nodata value if one is given."""
    side = len(rows)
    header = [
        ["ncols", side], ["nrows", side], ["xllcenter", west], ["yllcenter", south],
        ["cellsize", cell_size],
    ]
    if nodata is not None:
        header.append(["NODATA_value", nodata])
    return "".join(" ".join(map(str, line)) + "\n" for line in header + rows)


def tile_text(west, south, side, height_at):
    """Returns a tile of 1 m cells whose centres are at whole metres."""
    xs, ys = range(west, west + side), reversed(range(south, south + side))
    return tile_of_rows(west, south, [[height_at(x, y) for x in xs] for y in ys])


def cut_tile(ground, west, south, side):
    """Returns a tile from part of `ground`, which maps each cell to its height or NODATA."""
    return tile_text(west, south, side, lambda *cell: ground[cell])


def rough(x, y):
    return NODATA if (x * x + 3 * y) % 7 < 3 else (x * 37 + y * y * 11) % 101 / 7
