#!/usr/bin/env python3
"""Counts each group's pixels above the legend, on maps where every square has room."""
import json
import os
import struct
import subprocess
import zlib

X, Y = 6, 7  # Places in the palette.
BOXES = {"a": (0, 0, 8, 8), "b": (8, 0, 16, 6), "c": (8, 6, 16, 8)}


def draw(rows, options):
    """Returns the picture's rows."""
    with open("counts", "w") as file:
        print("name,X,Y", *rows.split(), sep="\n", file=file)
    command = [os.environ["PROGRAM"]] + f"districts counts -o map.png --planar {options}".split()
    subprocess.check_output(command)
    with open("map.png", "rb") as file:
        png = file.read()
    stride, at, stream = struct.unpack(">I", png[16:20])[0] + 1, 8, b""
    while at < len(png):
        length, kind = struct.unpack(">I4s", png[at:at + 8])
        if kind == b"IDAT":
            stream += png[at + 8:at + 8 + length]
        at += length + 12
    pixels = zlib.decompress(stream)
    return [pixels[at + 1:at + stride] for at in range(0, len(pixels), stride)]


def colored(rows):
    return tuple(sum(row.count(color) for row in rows) for color in (X, Y))


features = []
for name, (west, south, east, north) in BOXES.items():
    ring = [[west, south], [east, south], [east, north], [west, north], [west, south]]
    geometry = {"type": "Polygon", "coordinates": [ring]}
    features.append({"type": "Feature", "properties": {"name": name}, "geometry": geometry})
with open("districts", "w") as file:
    json.dump({"type": "FeatureCollection", "features": features}, file)

# With its margins, the main map is 90 pixels tall at --size 160, and 186 at 336.
usual = "a,500,200 b,300,0 c,0,100"
assert colored(draw(usual, "--size 160 --dot-size 2")[:90]) == (32, 12)
assert colored(draw("a,240,130 b,0,0 c,70,60", "--size 336 --table --dot-size 4")[:186]) == (48, 32)
assert colored(draw(usual, "--size 336 --no-borders --dot-size 3")[:186]) == (72, 27)
assert colored(draw(usual, "--size 160 --dot-size 1")[:90]) == (8, 3)

# The inset is 102 pixels tall, and its gap, name and outline take 20 more.
picture = draw("a,300,100 b,200,0 c,200,300", "--size 336 --inset City=8,6,16,8,336 --dot-size 3")
assert colored(picture[:308]) == (63, 36)
assert colored(picture[186:308]) == (18, 27)
