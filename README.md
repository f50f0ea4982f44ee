# Elevation tile profile cutter
Cuts ground profiles along lines across a region's elevation tiles.
