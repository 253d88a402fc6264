#!/usr/bin/env python3
"""Counts each group's pixels above the legend, where every square has room and where none has."""
import json
import os
import struct
import subprocess
import zlib

X, Y = 6, 7  # Places in the palette.


def save_districts(boxes):
    features = []
    for name, (west, south, east, north) in boxes.items():
        ring = [[west, south], [east, south], [east, north], [west, north], [west, south]]
        geometry = {"type": "Polygon", "coordinates": [ring]}
        features.append({"type": "Feature", "properties": {"name": name}, "geometry": geometry})
    with open("districts", "w") as file:
        json.dump({"type": "FeatureCollection", "features": features}, file)


def draw(rows, options):
    """Returns how many pixels of each row of the picture have X's color, and how many have Y's."""
    with open("counts", "w") as file:
        print("name,X,Y", *rows.split(), sep="\n", file=file)
    command = [os.environ["PROGRAM"]] + f"districts counts -o map.png --planar {options}".split()
    subprocess.check_output(command)
    with open("map.png", "rb") as file:
        png = file.read()
    stride, at = struct.unpack(">I", png[16:20])[0] + 1, 8
    inflater, counts = zlib.decompressobj(), []
    while at < len(png):
        length, kind = struct.unpack(">I4s", png[at:at + 8])
        if kind == b"IDAT":  # Each has whole rows.
            pixels = inflater.decompress(png[at + 8:at + 8 + length])
            for start in range(0, len(pixels), stride):
                counts.append([pixels.count(color, start, start + stride) for color in (X, Y)])
        at += length + 12
    return counts


def colored(rows):
    return tuple(map(sum, zip(*rows)))


# With its margins, the main map is 90 pixels tall at --size 160, and 186 at 336.
save_districts({"a": (0, 0, 8, 8), "b": (8, 0, 16, 6), "c": (8, 6, 16, 8)})
usual = "a,500,200 b,300,0 c,0,100"
assert colored(draw(usual, "--size 160 --dot-size 2")[:90]) == (32, 12)
assert colored(draw("a,240,130 b,0,0 c,70,60", "--size 336 --table --dot-size 4")[:186]) == (48, 32)
assert colored(draw(usual, "--size 336 --no-borders --dot-size 3")[:186]) == (72, 27)
assert colored(draw(usual, "--size 160 --dot-size 1")[:90]) == (8, 3)

# The inset is 102 pixels tall, and its gap, name and outline take 20 more.
picture = draw("a,300,100 b,200,0 c,200,300", "--size 336 --inset City=8,6,16,8,336 --dot-size 3")
assert colored(picture[:308]) == (63, 36)
assert colored(picture[186:308]) == (18, 27)

# The largest map has a dot on every pixel of its land, so each is trimmed to its own.
save_districts({"a": (0, 0, 1, 1)})
picture = draw("a,996923000000,277000000", "--size 60000 --dot-size 4")
assert colored(picture[:63_000]) == (3_599_000_000, 1_000_000)
