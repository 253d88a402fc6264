# Reviews

## 2027-01-08, at 4750dc8

### What was tried
- 485 random maps against a new model, from the files to each pixel of the PNG. They had slanted and
  self-crossing rings, holes, overlaps and lakes, in degrees and planar, at dot sizes 1 to 4. All
  agreed. Like the program, the model projects only a ring's positions, so it couldn't see bug 1.
- Odd CSVs, names and options, districts at the 180th meridian, and collections inside a feature's
  properties. Inputs that were cut short, doubled, piped, or replaced while being read.
- `--out` as a link, a device, a pipe or an input, and a save that's interrupted or runs out of room.
  Nothing was lost.
- 302,500 districts at sizes 16 to 60,000, with 400 insets or 250 groups, and a mask of two million
  points: under 7 s each. 330 million dots at `--size 60000 --dot-size 4`: 25 s. Nothing panicked.
- Segregated counts in 22,500 districts, with 8 to 250 groups. No group was owed over 0.6 of a dot.

### Bugs
**1. Along a long slanted edge, dots land outside their district, or on a lake.** The counts are
`name,X` and `A,3000000`, and the options are the defaults. A is this polygon, whose slanted side is
about the long diagonal of the California-Nevada line:

    [[[-120,39],[-114.6,35],[-114.6,39],[-120,39]]]

- Right: all 30,000 dots are in that triangle, by rule 2 of NOTES.md. In RFC 7946 (3.1.1), which
  README.md cites for edges, an edge is straight in longitude and latitude.
- Seen: 264 dots are southwest of the edge, by up to 13 pixels or 3 km along a row, with no warning.
  If the same edge is written as 1,000 short steps, none is.
- Likewise, let A be the box from (-120, 35) to (-114.6, 39), with the lake
  `[[[-120,39],[-114.6,35],[-120,35],[-120,39]]]`. Then 264 dots are on the lake, and `--table` gives
  1,854,640 usable pixels, against 1,838,378 with the edge in short steps.

This takes an edge that's very long, as in simplified outlines or a mask that's drawn by hand.

**2. An inset's scale sometimes rounds a half down.** This one is slight. A is the square from (0, 0)
to (1, 1), and B is the one from (1, 0) to (2, 1). The counts are `name,X`, `A,100` and `B,200`, and
the options are `--planar --inset A=0,0,1,1,1950`.

- Right: "at 2.0 times the scale". A unit is 1,950 pixels against 1,000, which is exactly 1.95, and
  NOTES.md says that a half is rounded up.
- Seen: "at 1.9 times the scale". Of the 50 sizes 1050, 1150 and so on to 5950, 20 are rounded down.

### For the owner to decide
These follow from rules in README.md or NOTES.md, but could mislead a map's reader. None gets a
warning.

1. **Trimmed squares change the groups' shares of the color.** This bears on NOTES.md's open question.
   - On the example with its masks, Farming has 20% of the dots. With `--dot-size 4` it has 33% of the
     colored pixels, since rural squares stay whole. Services falls from 42% to 35%.
   - It's uneven within one district too. Give a square district four groups of 2,500,000, with
     `--planar --size 1000 --dot-size 4`. Each has 25,000 dots, but they get 256,940, 254,558, 256,615
     and 218,861 pixels. The last column lost at all seven densities tried, and so did the larger of
     two unequal groups, by less, at all but the sparsest.
2. **Large dots can erase an inset's box and name on the main map.** With README.md's three insets,
   `--size 1000 --dot-size 3` and the masks, "Clayfield" can't be read and most of its box is gone. So
   the picture no longer says where that inset is.
3. **In an inset, a county's dots fall on a city that the box doesn't hold.** With `--planar`, take
   the boxes W from (0, 0) to (10, 10), E from (10, 0) to (20, 10) and City from (6, 3) to (12, 7), with
   100,000 people each. With `--size 200 --inset West=0,0,10,10,100`, 161 of W's 1,000 dots are on land
   that the main map gives to City. Without the inset, none is.
4. **The drawn legend can't name a group in another script.** `Мужчины` and `Женщины` are both drawn
   as seven boxes, so the PNG doesn't say which color is which.

Two gaps that the owner has already accepted are as described. On a strip of 2,000 by 4 pixels, 16
dots can come in pairs that are 14 pixels apart, with 242 between pairs. An edge from 179 to -179 goes
the long way around.

## 2027-01-08, second review, at 6de64e9

The code hasn't changed since the review above, so its findings are still open.

### What was tried
- Files of 1.1 and 4.4 GiB, on disk and piped, and a single feature of 1.1 GiB. All gave the same map,
  in under 9 s. One that's over 1 GiB and cut short is refused for its size, as NOTES.md says.
- 34 maps, each written five ways in files of up to tens of MB, and run on one to four cores. The ways
  differed in number format, spacing, heights, winding, kind of geometry, and order of members and
  features. Each map's PNGs were the same, byte for byte.
- 22,000 random runs at the poles and the 180th meridian, and with planar spans from 1e-300 to 1e300.
  None panicked. In the 15,000 that drew a map, the PNG had the table's dots for each group, and every
  inset gave its districts the room that a map of those alone does.
- A sea with 300,000 islands, a district of 500,000 parts, and 50,000 districts of scattered parts, at
  `--size 60000`: under 3 s each. Only contrived input was slow, such as 5,000 strips of the map's full
  height (50 s and 6 GB), or 2,500 properties on each of 8,000 features (23 s).
- Each group's evenness, the dots of a whole region under different orders of rows, the default
  colors, every glyph of the legend, and more odd CSVs, options and outputs.

### Bugs
**1. With many groups of one size, a group can be clumpier than random dots.** This one is slight. A
is the square from (0, 0) to (1, 1), with 20 groups of 12,200 people each, and the option is `--planar`.

- Right: each group's 122 dots are spread evenly, by rule 6 of NOTES.md. Its only exception is narrow
  land, and this is 2,000 pixels square.
- Seen: the 17th group's dots average 77 pixels from their nearest fellow, against 171 for the first
  group. Purely random dots average 95, and none of 200 random draws was below 81.

That's among the worst cases that a search found. With up to eight groups, none that was tried was
worse than random, and a comment in scatter.stet admits that later groups are less even.

### For the owner to decide
The first three follow from rules in README.md or NOTES.md. None gets a warning.

1. **The order of the rows can give a thinly settled region far too many dots.** Each district is
   within a dot and the legend's totals are right. But where rows of tiny and large districts are
   mixed, as sorting by name would mix them, spare dots drift from the large to the tiny, and the
   errors add up. NOTES.md says only that reordering "can move spare dots". These have 10,000 districts
   in each of two regions, four groups, and 100 people per dot:

   | Each rural district | Each urban one | Rows | Rural dots | With each region's rows together |
   |-|-|-|-:|-:|
   | 1 to 19 people | 200 to 1,000 | shuffled | 1,173 to 1,264 | about 1,000 |
   | 1 to 5 people | 200 to 1,000 | shuffled | 524 to 567 | about 300 |
   | `1,1,1,1` | `151,251,351,445` | alternating, urban first | 5,000 | 401 |

   The first two are five random draws each, with the groups as 12:6:4:3. The smallest group gains
   most: in the second it has 56 to 97 rural dots, where its people make about 36. With rural districts
   of 1 to 59 people, the total was within about 6%. Until this is decided, sort the rows by place.
2. **From about 30 groups, some default colors can't be told apart.** The 30th is (255, 175, 162) and
   the 9th is (255, 173, 173). The 161st and the 17th differ by 1 in blue. Only exact matches are refused.
3. **A column of totals or codes is drawn as people.** `name,Total,M,F` draws everyone twice. With
   `name,GEOID,X`, the code `06001` is 6,001 residents. Only the legend's extra line shows it.
4. **`--table` changes a name that looks like a formula.** `-North` is printed as `'-North`, so it no
   longer matches its row of the counts. That protects a spreadsheet, but no page mentions it.
