This folder has no tiles.
