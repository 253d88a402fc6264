#!/usr/bin/env python3
"""Draws random maps without insets, and checks each PNG and legend against a plain model.

That covers rules 1 to 5, 7, 8 and 11 of NOTES.md, as far as they apply to such a map. insets.py has
the insets, row_order.py reorders the rows, and edges.py has slanted edges.

It shares nothing with the program. The shapes are boxes with whole corners, so that each one's
pixels are plain to see. They overlap freely, and the masks are spread over several files.
"""
import collections
import os
import random

import program
from inputs import save_boxes, save_numbered_counts
from picture import BORDER, FIRST_GROUP, LAKE, PARK, each_row, margin_for, read_bytes
from plain_allotment import shares_of
from plain_squares import squares_on
from program import counted

MAPS = 150


def random_box(generator, size):
    width, height = (generator.randint(1, generator.choice([3, size // 4, size])) for _ in "xy")
    left, top = generator.randint(0, size - width), generator.randint(0, size - height)
    return left, top, left + width, top + height


def random_parts(generator, size):
    """Some districts list a part twice."""
    parts = [random_box(generator, size) for _ in range(generator.randint(1, 3))]
    return parts + parts[:generator.randint(0, 1)]


def pixels_of(boxes):
    return {
        (x, y) for left, top, right, bottom in boxes
        for x in range(left, right) for y in range(top, bottom)
    }


def random_districts(generator, size, has_copies):
    """The first district's parts are in opposite corners, so that a unit is a pixel."""
    districts = [[(0, 0, 1, 1), (size - 1, size - 1, size, size)]]
    districts += [random_parts(generator, size) for _ in range(generator.randint(1, 8))]
    return districts + districts[1:3] * has_copies  # A copy loses all its land to the earlier row.


def random_residents(generator, room, people_per_dot, groups):
    """A district may be sparse, crowded or too full. One that has no room may still have people."""
    room = room or generator.choice([0, 100])
    most = int(room * people_per_dot * generator.choice([0.01, 0.3, 2.5]) / groups)
    return [generator.randint(0, most) for _ in range(groups)]


def save_masks(generator, size, kind):
    """Returns the options that name the files, and the pixels that they cover."""
    options, pixels = "", set()
    for number in range(generator.randint(0, 3)):
        boxes = [random_box(generator, size) for _ in range(2)]
        save_boxes(f"{kind}{number}", [("", box) for box in boxes])
        options += f" --{kind} {kind}{number}"
        pixels |= pixels_of(boxes)
    return options, pixels


class World:
    """A random map's inputs, which are saved as it's made."""

    def __init__(self, seed):
        generator = random.Random(seed)
        self.size = generator.choice([16, 70, 300])  # The largest has several strips and tiles.
        self.districts = random_districts(generator, self.size, has_copies=seed % 3 == 1)
        parts = [(f"d{row}", box) for row, boxes in enumerate(self.districts) for box in boxes]
        save_boxes("districts", generator.sample(parts, len(parts)))
        lake_options, self.lakes = save_masks(generator, self.size, "lakes")
        park_options, self.parks = save_masks(generator, self.size, "parks")
        self.lands = lands_of(self.districts, self.lakes | self.parks)

        self.requested = generator.choice([1, 7, 100])
        self.groups = generator.choice([1, 3, 8, 9, 250])
        self.residents = [
            random_residents(generator, len(land), self.requested, self.groups)
            for land in self.lands
        ]
        save_numbered_counts(self.residents)

        self.has_borders, self.dot_size = seed % 3 > 0, generator.randint(2, 4)
        self.options = f"--planar --size {self.size} --people-per-dot {self.requested}"
        self.options += lake_options + park_options + " --no-borders" * (not self.has_borders)


def lands_of(districts, masked):
    """Returns each district's usable pixels. The one that covers fewer has an overlap."""
    covered, taken, lands = [pixels_of(boxes) for boxes in districts], set(masked), {}
    for row in sorted(range(len(districts)), key=lambda row: len(covered[row])):
        lands[row] = covered[row] - taken
        taken |= covered[row]
    return [lands[row] for row in range(len(districts))]


class Plan:
    """What the rules say that a world's map has to show."""

    def __init__(self, world):
        rows = list(zip(world.residents, world.lands))
        self.landless = [row for row, (people, land) in enumerate(rows) if any(people) and not land]
        self.shown = [people if land else [0] * world.groups for people, land in rows]

        self.per_dot = world.requested
        while any(land and sum(people) > len(land) * self.per_dot for people, land in rows):
            self.per_dot += 1

        names = [f"d{row}" for row in range(len(rows))]
        corners = [[(left, -top) for left, top, _, _ in boxes] for boxes in world.districts]
        shares = shares_of(dict(zip(names, self.shown)), dict(zip(names, corners)), self.per_dot)
        self.shares = list(shares.values())


def read_colors(size):
    """Returns the color of each pixel above the legend, from the districts' top left corner."""
    margin = margin_for(size)
    return {
        (x - margin, y - margin): color
        for y, row in enumerate(each_row(0, size + 2 * margin)) for x, color in enumerate(row)
    }


def landless_text(world, plan):
    people = counted(sum(sum(world.residents[row]) for row in plan.landless), "person", "people")
    return f"{people} in {counted(len(plan.landless), 'district', 'districts')}"


def check_refused(world, plan):
    """Rule 8: nobody is left out without --omit-landless."""
    if os.path.exists("map.png"):
        os.remove("map.png")
    who = f'{landless_text(world, plan)}, starting with "d{plan.landless[0]}"'
    error = f"dotmap: no usable pixel for {who}: try a larger --size, or --omit-landless\n"
    result = program.run(world.options)
    assert result == (1, "", error), result
    assert not os.path.exists("map.png")


def check_same_on_one_core(options, legend):
    """Rule 7: the map that was just drawn is drawn again, byte for byte."""
    png = read_bytes()
    assert program.draw(options, cores=[min(os.sched_getaffinity(0))]) == legend
    assert read_bytes() == png


def check_people_per_dot(world, plan, lines):
    """Rule 4: the number rises no further than it must, and the legend says so."""
    assert lines[0].startswith(f"1 dot = {plan.per_dot} ")
    is_raised = plan.per_dot > world.requested
    assert lines[1].startswith(f"Raised from {world.requested} ") == is_raised


def check_totals(world, plan, lines):
    """Rule 8: every resident is in a group's line, or else isn't shown."""
    not_shown = [f"Not shown: {landless_text(world, plan)} with no usable pixel."]
    first = 1 + (plan.per_dot > world.requested)
    assert lines[first:-world.groups] == (not_shown if plan.landless else [])
    for group, line in enumerate(lines[-world.groups:]):
        name, people, _, dots, _ = line.replace(",", "").split()
        totals = [sum(row[group] for row in table) for table in (plan.shown, plan.shares)]
        assert [name, int(people), int(dots)] == [f"g{group}:"] + totals


def check_backdrop(world, colors):
    """Rule 2: no dot is on a lake or a park. There are borders unless they're turned off."""
    assert all(colors[pixel] == LAKE for pixel in world.lakes)
    assert all(colors[pixel] == PARK for pixel in world.parks - world.lakes)
    if (world.size - 1, world.size - 1) not in world.lakes | world.parks:
        assert (BORDER in colors.values()) == world.has_borders


def check_dots(world, plan, colors):
    """Rules 1 to 3 and 5: each district shows just its allotted dots, and there are no others."""
    for land, shares in zip(world.lands, plan.shares):
        shown = collections.Counter(colors[pixel] for pixel in land)
        assert [shown[FIRST_GROUP + group] for group in range(world.groups)] == shares
    assert sum(color >= FIRST_GROUP for color in colors.values()) == sum(map(sum, plan.shares))


def check_large_dots(world, options, legend, colors):
    """Rule 11: large dots add to the map only on their own districts' land."""
    expected = dict(colors)
    for land in world.lands:
        expected.update(squares_on(land, lambda x, y: colors[x, y], world.dot_size))
    assert program.draw(f"{options} --dot-size {world.dot_size}") == legend
    assert read_colors(world.size) == expected


def check_map(seed):
    """Returns whether the people per dot rose, and whether any district was landless."""
    world = World(seed)
    plan, options = Plan(world), world.options
    if plan.landless:
        check_refused(world, plan)
        options += " --omit-landless"

    legend, colors = program.draw(options), read_colors(world.size)
    check_same_on_one_core(options, legend)
    check_people_per_dot(world, plan, legend.splitlines())
    check_totals(world, plan, legend.splitlines())
    check_backdrop(world, colors)
    check_dots(world, plan, colors)
    check_large_dots(world, options, legend, colors)
    return plan.per_dot > world.requested, bool(plan.landless)


for times in map(sum, zip(*program.for_each_seed(MAPS, check_map))):
    assert MAPS // 5 < times < MAPS * 4 // 5, times  # Each kind of map was tried.
