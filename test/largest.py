#!/usr/bin/env python3
"""Fills the largest map with the most people, and counts its 3.6 billion dots in the saved PNG.

Then it does the same for the largest inset, with fewer dots.
"""
import json
import os
import struct
import subprocess
import zlib

SIZE, FRAME_SIDE = 60_000, 63_000
FIRST_GROUP = 6  # Its place in the palette.


def map_pixels(path, width, height):
    """Yields the rows from the top, in pieces, since they'd take 4 GB together."""
    inflater, left = zlib.decompressobj(), (width + 1) * height
    with open(path, "rb") as file:
        file.seek(8)
        while left > 0:
            size, kind = struct.unpack(">I4s", file.read(8))
            body = file.read(size + 4)[:size]
            if kind == b"IDAT":
                pixels = inflater.decompress(body)[:left]
                left -= len(pixels)
                yield pixels


def count_dots(width, height):
    many = few = 0
    for pixels in map_pixels("map.png", width, height):
        many += pixels.count(FIRST_GROUP)
        few += pixels.count(FIRST_GROUP + 1)
    return many, few


square = {"type": "Polygon", "coordinates": [[[0, 0], [1, 0], [1, 1], [0, 1]]]}
with open("districts", "w") as file:
    feature = {"type": "Feature", "id": "Only", "geometry": square}
    json.dump({"type": "FeatureCollection", "features": [feature]}, file)
with open("counts", "w") as file:
    file.write("id,Many,Few\nOnly,999000000000,1000000000\n")

options = f"districts counts -o map.png --planar --size {SIZE}".split()
legend = subprocess.check_output([os.environ["PROGRAM"]] + options, text=True)
assert legend.startswith("1 dot = 278 people\nRaised from 100"), legend

assert count_dots(FRAME_SIDE, FRAME_SIDE) == (3_593_525_180, 3_597_122)

options = f"districts counts -o map.png --planar --size 16 --inset All=0,0,1,1,{SIZE}".split()
options += ["--people-per-dot", "100000"]
legend = subprocess.check_output([os.environ["PROGRAM"]] + options, text=True)
assert legend.endswith("All: 10,000,000 dots in 1 district, at 3750.0 times the scale.\n"), legend
assert count_dots(FRAME_SIDE + 4, 65_000) == (9_990_000, 10_000)  # Its outline widens the picture.
