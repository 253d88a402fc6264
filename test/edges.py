#!/usr/bin/env python3
"""Fills random maps in degrees with dots, and checks each pixel against the files' own edges.

The model projects no edge. It finds the longitude and latitude of each pixel's center.
"""
import math
import random

import program
from inputs import save_counts, save_rings
from picture import FIRST_GROUP, LAKE, PARK, TEXT, margin_for, read_rows

MAPS = 120


class Sheet:
    def __init__(self, rings, size):
        xs, ys = zip(*sum(rings, []))
        self.west, self.top = min(xs), math.sin(math.radians(max(ys)))
        stretch = math.cos(math.radians((min(ys) + max(ys)) / 2))
        width = math.radians(max(xs) - min(xs)) * stretch
        height = (self.top - math.sin(math.radians(min(ys)))) / stretch
        zoom, self.margin = size / max(width, height), margin_for(size)
        self.per_degree, self.per_sine = math.radians(zoom * stretch), zoom / stretch
        self.width, self.height = (
            math.ceil(round(side * zoom * 256) / 256) + 2 * self.margin for side in (width, height)
        )

    def crossings(self, ring, y):
        """Returns the x at which each edge meets this line across the map, or else None."""
        sine = self.top - (y - self.margin) / self.per_sine
        latitude = math.degrees(math.asin(sine)) if abs(sine) < 1 else math.inf
        left = self.west - self.margin / self.per_degree
        return [
            (x0 + (x1 - x0) * (latitude - y0) / (y1 - y0) - left) * self.per_degree
            if min(y0, y1) <= latitude < max(y0, y1) else None
            for (x0, y0), (x1, y1) in zip(ring, ring[1:] + ring[:1])
        ]

    def row(self, layers, y):
        pixels = bytearray(self.width)
        for color, ring in layers:
            xs = sorted(x for x in self.crossings(ring, y + 0.5) if x is not None)
            columns = [min(max(math.ceil(x - 0.5), 0), self.width) for x in xs]
            for start, end in zip(columns[::2], columns[1::2]):
                pixels[start:end] = bytes([color]) * (end - start)
        return pixels

    def is_near_edge(self, ring, x, y):
        """Whether a walk around the point, a tenth of a pixel from it, passes an edge."""
        views = set()
        for step in range(32):
            dx, dy = 0.1 * math.cos(step * math.tau / 32), 0.1 * math.sin(step * math.tau / 32)
            views.add(tuple(at is not None and at < x + dx for at in self.crossings(ring, y + dy)))
        return len(views) > 1


def draw(people, options):
    """Each district has a group of its own. Returns their usable pixels."""
    save_counts(["id", "A", "B"], {"d0": [people[0], 0], "d1": [0, people[1]]})
    usual = "--lakes lakes --parks parks --no-borders --table --people-per-dot 1"
    return [int(line[2]) for line in program.table_in(program.draw(f"{usual} {options}"))]


def check(districts, lake, park, size, is_inset=False):
    for path, rings in [("districts", districts), ("lakes", [lake]), ("parks", [park])]:
        save_rings(path, [(f"d{at}", ring) for at, ring in enumerate(rings)], by_id=True)
    options = f"--size 16 --inset A=-360,-90,360,90,{size}" if is_inset else f"--size {size}"
    draw(draw([0, 0], options), options)
    sheet, picture = Sheet(districts, size), read_rows()
    if is_inset:
        edge = bytes([TEXT]) * (sheet.width + 2)
        top = next(y for y in range(19, len(picture)) if picture[y].startswith(edge))
        picture = [row[1:] for row in picture[top + 1:]]

    layers = list(enumerate(districts, FIRST_GROUP)) + [(PARK, park), (LAKE, lake)]
    for y in range(sheet.height):
        drawn, expected = picture[y][:sheet.width], sheet.row(layers, y)
        for x in range(sheet.width) if drawn != expected else []:
            is_right = drawn[x] == expected[x] or any(
                sheet.is_near_edge(ring, x + 0.5, y + 0.5) for _, ring in layers
            )
            assert is_right, f"pixel ({x}, {y}) has color {drawn[x]}, and not {expected[x]}"


def in_short_steps(ring):
    """Returns a ring that isn't closed, in which only the edge back to the start is long."""
    positions = []
    for (x0, y0), (x1, y1) in zip(ring, ring[1:]):
        steps = int(max(abs(x1 - x0), abs(y1 - y0)) / 0.03) + 1
        dx, dy = (x1 - x0) / steps, (y1 - y0) / steps
        positions += [(x0 + dx * at, y0 + dy * at) for at in range(steps)]
    return positions + ring[-1:]


def check_random_map(seed):
    """Two districts share a diagonal. The smallest are of census size, and are read another way."""
    generator = random.Random(seed)
    height = [0.03, 1, 5, 40, 180][seed % 5]
    south = generator.choice([-90, 90 - height] + [generator.uniform(-90, 90 - height)] * 4)
    if height < 1:
        south = generator.choice([-1, 1]) * generator.uniform(60, 88)
    width = min(height * generator.choice([0.3, 1, 1 if height < 1 else 4]), 170)
    west, decimals = generator.uniform(-180, 180 - width), generator.choice([6, 6, 12])

    def written(ring):
        return [(round(x, decimals), round(y, decimals)) for x, y in ring]

    def mask():
        """It has an edge through the map, which may run on for thousands of times its size."""
        x, y = west + width * generator.random(), south + height * generator.random()
        reach, slope = generator.choice([height / 2, 60]), generator.uniform(-1, 1) * width / height
        ends = [max(y - reach, -90), min(y + reach, 90)]
        ring = [(x + (end - y) * slope / 3, end) for end in ends]
        return written(ring + [(ring[0][0] + width / 9, ends[0])])

    sides = generator.sample([west, west + width], 2)
    a, b = (sides[0], south), (sides[1], south + height)
    districts = [[a, (sides[1], south), b], [b, (sides[0], south + height), a]]
    if height == 1 and seed % 2 == 0:
        districts = map(in_short_steps, districts)
    size = generator.choice([200, 1200])
    check([written(ring) for ring in districts], mask(), mask(), size, is_inset=seed % 3 == 0)


# The long diagonal of the line between California and Nevada.
north, south = (-120, 39), (-114.6, 35)
states = [[north, south, (-114.6, 39), north], [north, south, (-120, 35), north]]
check(states, [(-119, 36), (-115, 38), (-116, 38)], [(-125, 30), (-110, 45), (-111, 45)], 2000)
program.for_each_seed(MAPS, check_random_map)
