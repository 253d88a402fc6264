#!/usr/bin/env python3
"""Checks that large dots leave an inset's box and name on the main map as small ones do."""
import json
import os
import struct
import subprocess
import zlib

TEXT = 5  # Its place in the palette.
BOXES = {"A": (0, 0, 8, 8), "B": (8, 0, 16, 8), "City": (6, 3, 10, 5)}


def draw(rows, options):
    with open("counts", "w") as file:
        print("name,X,Y", *rows.split(), sep="\n", file=file)
    command = f"districts counts -o map.png --planar --inset City=5,2,11,6 {options}"
    subprocess.check_output([os.environ["PROGRAM"]] + command.split())
    with open("map.png", "rb") as file:
        png = file.read()
    stride, at, stream = struct.unpack(">I", png[16:20])[0] + 1, 8, b""
    while at < len(png):
        length, kind = struct.unpack(">I4s", png[at:at + 8])
        if kind == b"IDAT":
            stream += png[at + 8:at + 8 + length]
        at += length + 12
    pixels = zlib.decompress(stream)
    return [pixels[at + 1:at + stride] for at in range(0, len(pixels), stride)]


def check(size, people_per_dot, dot_size):
    # With nobody on the map, all of the ink shows. The name is above the box.
    options = f"--size {size} --people-per-dot {people_per_dot}"
    blank = draw("A,0,0 B,0,0 City,0,0", options)[:size // 2]
    inked_rows = [y for y, row in enumerate(blank) if TEXT in row]
    ink = [(x, y) for y in inked_rows for x in range(size) if blank[y][x] == TEXT]
    box_top = min(y for y in inked_rows if bytes([TEXT]) * (size // 4) in blank[y])
    xs, ys = zip(*((x, y) for x, y in ink if y < box_top))
    name = [(x, y) for x in range(min(xs), max(xs) + 1) for y in range(min(ys), max(ys) + 1)]

    rows = "A,300000,200000 B,200000,300000 City,40000,10000"
    small, large = draw(rows, options), draw(rows, f"{options} --dot-size {dot_size}")
    changed = sum(large[y][x] != small[y][x] for x, y in set(ink + name))
    assert changed == 0, f"{changed} pixels of the box and its name changed"
    assert large[min(ys) - 1] != small[min(ys) - 1]


features = []
for district, (west, south, east, north) in BOXES.items():
    ring = [[west, south], [east, south], [east, north], [west, north], [west, south]]
    geometry = {"type": "Polygon", "coordinates": [ring]}
    features.append({"type": "Feature", "properties": {"name": district}, "geometry": geometry})
with open("districts", "w") as file:
    json.dump({"type": "FeatureCollection", "features": features}, file)

check(320, 100, 3)
check(4000, 1, 4)  # Here the outline is thicker, and the name larger.
