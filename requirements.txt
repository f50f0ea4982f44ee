# files: legacy/demtiles.py
