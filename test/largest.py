#!/usr/bin/env python3
"""Fills the largest map with the most people, and counts its 3.6 billion dots in the saved PNG.

Then it does the same for the largest inset, with fewer dots.
"""
import program
from inputs import box, save_counts, save_rings
from picture import count_by_group, each_row

SIZE = 60_000

save_rings("districts", [("Only", box(0, 0, 1, 1))], by_id=True)
save_counts(["id", "Many", "Few"], {"Only": [999_000_000_000, 1_000_000_000]})

legend = program.draw(f"--planar --size {SIZE}")
assert legend.startswith("1 dot = 278 people\nRaised from 100"), legend
assert count_by_group(each_row(0, 63_000), 2) == [3_593_525_180, 3_597_122]

legend = program.draw(f"--planar --size 16 --inset All=0,0,1,1,{SIZE} --people-per-dot 100000")
assert legend.endswith("All: 10,000,000 dots in 1 district, at 3750.0 times the scale.\n"), legend
assert count_by_group(each_row(0, 65_000), 2) == [9_990_000, 10_000]
