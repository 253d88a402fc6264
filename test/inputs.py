"""Writes the program's input files, for the other scripts."""
import csv
import json


def box(x0, y0, x1, y1):
    """Returns a ring with these opposite corners. It doesn't repeat its first position."""
    return [[x0, y0], [x1, y0], [x1, y1], [x0, y1]]


def closed(ring):
    return ring + ring[:1]


def polygon(ring):
    return {"type": "Polygon", "coordinates": [ring]}


def feature(geometry, **members):
    return {"type": "Feature", **members, "geometry": geometry}


def save_rings(path, named_rings, by_id=False):
    """Saves a feature for each (name, ring). A ring of None gives it no geometry.

    The name is its property `name`, or else its own `id`.
    """
    features = []
    for name, ring in named_rings:
        naming = {"id": name} if by_id else {"properties": {"name": name}}
        features.append(feature(ring and polygon(ring), **naming))
    with open(path, "w") as file:
        file.write(json.dumps({"type": "FeatureCollection", "features": features}))


def save_boxes(path, named_boxes):
    """Each box is (left, top, right, bottom), and its y grows downward, as a picture's does."""
    save_rings(path, [(name, box(x0, -y0, x1, -y1)) for name, (x0, y0, x1, y1) in named_boxes])


def save_counts(headings, residents, path="counts", line_end="\n"):
    """`residents` has each district's people by group, under its name."""
    rows = [[name, *people] for name, people in residents.items()]
    with open(path, "w", encoding="utf-8", newline="") as file:
        csv.writer(file, lineterminator=line_end).writerows([headings, *rows])


def save_numbered_counts(residents, path="counts"):
    """Names the districts d0, d1 and so on, and the groups g0, g1 and so on."""
    groups = [f"g{group}" for group in range(len(residents[0]))]
    save_counts(["name", *groups], {f"d{row}": each for row, each in enumerate(residents)}, path)
