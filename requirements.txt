# files: legacy/demtiles
