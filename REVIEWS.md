# Reviews

## 2027-01-08, at 4750dc8

### What was tried
- 485 random maps against a new model, from the files to each pixel of the PNG. They had slanted and
  self-crossing rings, holes, overlaps and lakes, in degrees and planar, at dot sizes 1 to 4. All
  agreed. Like the program, the model projects only a ring's positions, so it couldn't see bug 1.
- Odd CSVs, names and options, districts at the 180th meridian, and collections inside a feature's
  properties. Inputs that were cut short, doubled, piped, or replaced while being read.
- `--out` as a link, a device, a pipe or an input, and a save that's interrupted or runs out of room.
  Nothing was lost.
- 302,500 districts at sizes 16 to 60,000, with 400 insets or 250 groups, and a mask of two million
  points: under 7 s each. 330 million dots at `--size 60000 --dot-size 4`: 25 s. Nothing panicked.
- Segregated counts in 22,500 districts, with 8 to 250 groups. No group was owed over 0.6 of a dot.

### Bugs
**1. Along a long slanted edge, dots land outside their district, or on a lake.** The counts are
`name,X` and `A,3000000`, and the options are the defaults. A is this polygon, whose slanted side is
about the long diagonal of the California-Nevada line:

    [[[-120,39],[-114.6,35],[-114.6,39],[-120,39]]]

- Right: all 30,000 dots are in that triangle, by rule 2 of NOTES.md. In RFC 7946 (3.1.1), which
  README.md cites for edges, an edge is straight in longitude and latitude.
- Seen: 264 dots are southwest of the edge, by up to 13 pixels or 3 km along a row, with no warning.
  If the same edge is written as 1,000 short steps, none is.
- Likewise, let A be the box from (-120, 35) to (-114.6, 39), with the lake
  `[[[-120,39],[-114.6,35],[-120,35],[-120,39]]]`. Then 264 dots are on the lake, and `--table` gives
  1,854,640 usable pixels, against 1,838,378 with the edge in short steps.

This takes an edge that's very long, as in simplified outlines or a mask that's drawn by hand.

**2. An inset's scale sometimes rounds a half down.** This one is slight. A is the square from (0, 0)
to (1, 1), and B is the one from (1, 0) to (2, 1). The counts are `name,X`, `A,100` and `B,200`, and
the options are `--planar --inset A=0,0,1,1,1950`.

- Right: "at 2.0 times the scale". A unit is 1,950 pixels against 1,000, which is exactly 1.95, and
  NOTES.md says that a half is rounded up.
- Seen: "at 1.9 times the scale". Of the 50 sizes 1050, 1150 and so on to 5950, 20 are rounded down.

### For the owner to decide
These follow from rules in README.md or NOTES.md, but could mislead a map's reader. None gets a
warning.

1. **Trimmed squares change the groups' shares of the color.** This bears on NOTES.md's open question.
   - On the example with its masks, Farming has 20% of the dots. With `--dot-size 4` it has 33% of the
     colored pixels, since rural squares stay whole. Services falls from 42% to 35%.
   - It's uneven within one district too. Give a square district four groups of 2,500,000, with
     `--planar --size 1000 --dot-size 4`. Each has 25,000 dots, but they get 256,940, 254,558, 256,615
     and 218,861 pixels. The last column lost at all seven densities tried, and so did the larger of
     two unequal groups, by less, at all but the sparsest.
2. **Large dots can erase an inset's box and name on the main map.** With README.md's three insets,
   `--size 1000 --dot-size 3` and the masks, "Clayfield" can't be read and most of its box is gone. So
   the picture no longer says where that inset is.
3. **In an inset, a county's dots fall on a city that the box doesn't hold.** With `--planar`, take
   the boxes W from (0, 0) to (10, 10), E from (10, 0) to (20, 10) and City from (6, 3) to (12, 7), with
   100,000 people each. With `--size 200 --inset West=0,0,10,10,100`, 161 of W's 1,000 dots are on land
   that the main map gives to City. Without the inset, none is.
4. **The drawn legend can't name a group in another script.** `Мужчины` and `Женщины` are both drawn
   as seven boxes, so the PNG doesn't say which color is which.

Two gaps that the owner has already accepted are as described. On a strip of 2,000 by 4 pixels, 16
dots can come in pairs that are 14 pixels apart, with 242 between pairs. An edge from 179 to -179 goes
the long way around.
