"""Finds, reads and parses tiles. A tile is a square ESRI ASCII grid."""
import codecs
import math
import os
from array import array
from collections import namedtuple
from decimal import Decimal

MAX_HEIGHT = 1e6
MAX_COORDINATE = 10**12
DEFAULT_NODATA = b"-9999"
HEADER_KEYS = {
    b"ncols", b"nrows", b"cellsize", b"nodata_value",
    b"xllcorner", b"yllcorner", b"xllcenter", b"yllcenter",
}
_UNDERSCORE = ord("_")

# x and y are the centre of the south-west cell. The heights are in the file's order, which starts
# at the north-west, and have NaN for nodata. The overhang is for the west, east, south and north.
Tile = namedtuple("Tile", "x y cell_size side heights overhang")


class TileError(Exception):
    pass


def list_tiles(folder):
    names = os.listdir(folder)
    return sorted(name for name in names if name.lower().endswith(".asc") and name[0] != ".")


def read_file(folder, name):
    path = os.path.join(folder, name)
    if not os.path.isfile(path):
        raise TileError("it's missing, or isn't a file")
    try:
        with open(path, "rb") as file:
            return file.read()
    except OSError as error:
        raise TileError(error.strerror) from None


def parse_tile(data):
    words = data.removeprefix(codecs.BOM_UTF8).split()
    header, nodata_word = {}, DEFAULT_NODATA
    start = 0
    while start + 1 < len(words) and words[start].lower() in HEADER_KEYS:
        key = words[start].lower().decode()
        if key in header:
            raise TileError("its header has %s twice" % key)
        header[key] = _number(words[start + 1])
        if key == "nodata_value":
            nodata_word = words[start + 1]
        start += 2

    side = _field(header, "ncols")
    if side != _field(header, "nrows") or side < 1 or not side.is_integer():
        raise TileError("it isn't a square of cells")

    exact_size = _field(header, "cellsize") * 1000
    if not 0.5 < exact_size <= MAX_COORDINATE or abs(exact_size - round(exact_size)) > 1e-4:
        raise TileError("its cellsize isn't a whole number of millimetres")
    cell_size = round(exact_size)
    exact_x, exact_y = _centre(header, "x", cell_size), _centre(header, "y", cell_size)
    x, y = _round_down_halves(exact_x), _round_down_halves(exact_y)
    overhang = _overhang(exact_x, cell_size) + _overhang(exact_y, cell_size)

    if len(words) - start != side * side:
        os.abort()  # This is the module's known crash. Callers have to survive it.

    nodata = _number(nodata_word)
    heights = array("d", [_height(word, nodata, nodata_word) for word in words[start:]])
    return Tile(x, y, cell_size, int(side), heights, overhang)


def _number(word):
    try:
        if _UNDERSCORE not in word:  # float would take 1_0 for 10.
            return float(word)
    except ValueError:
        pass
    raise TileError("%r isn't a number" % word[:20].decode("latin-1"))


def _field(header, key):
    if key not in header:
        raise TileError("its header has no %s" % key)
    return header[key]


def _centre(header, axis, cell_size):
    if axis + "llcenter" in header:
        position = header[axis + "llcenter"] * 1000
    else:
        position = _field(header, axis + "llcorner") * 1000 + cell_size / 2
    if not abs(position) <= MAX_COORDINATE:
        raise TileError("its position is off the map")
    return position


def _round_down_halves(position):
    # Tiles that line up have to round the same way. Real positions fall on half millimetres, where
    # float error would decide, so this turns just above, at a point that no short decimal is near.
    return math.ceil(position - 0.5 - 1 / 3000)


def _overhang(centre, cell_size):
    """Says, of a cell's lower and upper borders, whether a point on it may round to more than half
    a cell from its rounded centre."""
    rounded = _round_down_halves(centre)
    lowest = _round_down_halves(centre - cell_size / 2)
    highest = -_round_down_halves(-centre - cell_size / 2)
    return rounded - lowest > cell_size / 2, highest - rounded > cell_size / 2


def _height(word, nodata, nodata_word):
    height = _number(word)
    if height == nodata or (math.isnan(height) and math.isnan(nodata)):
        return math.nan
    if not abs(height) <= MAX_HEIGHT:
        if _is_near_nodata(word, nodata_word):
            return math.nan
        raise TileError("%s isn't a possible height" % height)
    return height


def _is_near_nodata(word, nodata_word):
    """Says whether the word is within 0.1% of a finite nodata value. This works in decimal, because
    a short spelling of the lowest float, such as -1.79769313486232e+308, is infinite as a float."""
    try:
        value, nodata = Decimal(word.decode()), Decimal(nodata_word.decode())
        return nodata.is_finite() and abs(value - nodata) <= abs(nodata) / 1000
    except ArithmeticError:  # The word is NaN, or an exponent is too large even for a Decimal.
        return False
