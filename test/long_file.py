#!/usr/bin/env python3
"""Maps a GeoJSON file of over 1 GiB that has unusual features, in little memory."""
import json
import os
import resource

import program
from inputs import box, feature, polygon, save_counts


def feature_text(geometry, **properties):
    return json.dumps(feature(geometry, properties=properties))


unusual = [
    feature_text(polygon(box(0, 0, 1, 1)), name="Escaped", Año=2020),
    feature_text({"type": "MultiPolygon", "coordinates": []}, name="Empty"),
    feature_text(None, name="Deep", history=json.loads("[" * 50 + "]" * 50)),
    feature_text(None, name="Wide", **{f"column {number}": 0 for number in range(3000)}),
]
padding = (feature_text(None, name="Empty", note="x" * 4000) + ",") * 100

# The file is written in pieces, since it's so long.
try:
    with open("districts", "w") as file:
        file.write('{"type":"FeatureCollection","features":[')
        for text in unusual[:-1]:
            file.writelines([text, ","] + [padding] * 900)
        file.write(unusual[-1] + "]}")
    assert os.path.getsize("districts") > 1 << 30
    save_counts(["name", "All"], {"Escaped": [500], "Empty": [0], "Deep": [0], "Wide": [0]})
    legend = program.draw("--planar --size 16")
finally:
    os.remove("districts")

assert legend == "1 dot = 100 people\nAll: 500 people, 5 dots\n", legend
peak_mb = resource.getrusage(resource.RUSAGE_CHILDREN).ru_maxrss // 1024
assert peak_mb < 200, peak_mb
