#!/usr/bin/env python3
"""Maps a GeoJSON file of over 1 GiB that has unusual features, in little memory."""
import json
import os
import resource
import subprocess

SQUARE = {"type": "Polygon", "coordinates": [[[0, 0], [1, 0], [1, 1], [0, 1]]]}


def feature(geometry, **properties):
    return json.dumps({"type": "Feature", "properties": properties, "geometry": geometry})


unusual = [
    feature(SQUARE, name="Escaped", Año=2020),
    feature({"type": "MultiPolygon", "coordinates": []}, name="Empty"),
    feature(None, name="Deep", history=json.loads("[" * 50 + "]" * 50)),
    feature(None, name="Wide", **{f"column {number}": 0 for number in range(3000)}),
]
padding = (feature(None, name="Empty", note="x" * 4000) + ",") * 100

try:
    with open("districts", "w") as file:
        file.write('{"type":"FeatureCollection","features":[')
        for text in unusual[:-1]:
            file.writelines([text, ","] + [padding] * 900)
        file.write(unusual[-1] + "]}")
    assert os.path.getsize("districts") > 1 << 30
    with open("counts", "w") as file:
        file.write("name,All\nEscaped,500\nEmpty,0\nDeep,0\nWide,0\n")

    options = "districts counts -o map.png --planar --size 16".split()
    legend = subprocess.check_output([os.environ["PROGRAM"]] + options, text=True)
finally:
    os.remove("districts")

assert legend == "1 dot = 100 people\nAll: 500 people, 5 dots\n", legend
peak_mb = resource.getrusage(resource.RUSAGE_CHILDREN).ru_maxrss // 1024
assert peak_mb < 200, peak_mb
