#!/usr/bin/env python3
"""Maps more districts in one strip of rows than a strip has labels for, and finds each one's dot."""
import json
import os
import struct
import subprocess
import zlib

COLUMNS, ROWS = 4200, 16  # Each district is two pixels wide and one tall.
SIZE = 2 * COLUMNS
MARGIN = SIZE // 40 + 1
FIRST_GROUP = 6  # Its place in the palette.
CELLS = [(column, row) for row in range(ROWS) for column in range(COLUMNS)]
assert len(CELLS) > 1 << 16 and MARGIN // 64 == (MARGIN + ROWS) // 64


def group_of(column, row):
    return (column + row) % 3


features = []
for column, row in CELLS:
    left = 2 * column
    ring = [[left, -row], [left + 2, -row], [left + 2, -row - 1], [left, -row - 1]]
    geometry = {"type": "Polygon", "coordinates": [ring]}
    features.append({"type": "Feature", "id": f"c{column}r{row}", "geometry": geometry})
with open("districts", "w") as file:
    file.write(json.dumps({"type": "FeatureCollection", "features": features}))
with open("counts", "w") as file:
    print("id,A,B,C", file=file)
    for column, row in CELLS:
        people = [100 * (group == group_of(column, row)) for group in range(3)]
        print(f"c{column}r{row}", *people, sep=",", file=file)

options = f"districts counts -o map.png --planar --size {SIZE}".split()
legend = subprocess.check_output([os.environ["PROGRAM"]] + options, text=True)
assert legend.splitlines() == ["1 dot = 100 people"] + [
    f"{name}: 2,240,000 people, 22,400 dots" for name in "ABC"
], legend

with open("map.png", "rb") as file:
    png = file.read()
stride, at, stream = struct.unpack(">I", png[16:20])[0] + 1, 8, b""
while at < len(png):
    length, kind = struct.unpack(">I4s", png[at:at + 8])
    if kind == b"IDAT":
        stream += png[at + 8:at + 8 + length]
    at += length + 12
pixels = zlib.decompress(stream)[:(ROWS + 2 * MARGIN) * stride]

for column, row in CELLS:
    at = (MARGIN + row) * stride + 1 + MARGIN + 2 * column
    assert pixels[at:at + 2].count(FIRST_GROUP + group_of(column, row)) == 1, (column, row)
assert len(pixels.translate(None, bytes(range(FIRST_GROUP)))) == len(CELLS)
