"""Loads tiles into the old Python module, in the test's own process. Their cells are 1 m wide."""
import os
import sys

sys.path.insert(0, os.path.join(os.path.dirname(os.path.abspath(__file__)), "..", "legacy"))
import demtiles


def region_of(*tiles):
    region = demtiles.Region(0, 0, 1000)
    for text in tiles:
        region.add(demtiles.parse_tile(text.encode()))
    return region


def filled(*tiles):
    region = region_of(*tiles)
    demtiles.fill_voids(region)
    return region
