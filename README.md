# dotmap

dotmap draws a population map on which each dot stands for the same number of residents. You give it
the outlines of some districts, how many people of each group live in each, and any lakes and parks.
It spreads each district's dots evenly over its land, in a color for each group, and saves a PNG with
a legend. No dot is on a lake or a park, and no dot hides another.

## Drawing a map
The folder example/ has a made-up state. From the top of this project, build the program and run it:

    stet build -o tmp/dotmap
    tmp/dotmap example/districts.geojson example/counts.csv -o tmp/map.png \
      --lakes example/lakes.geojson --parks example/parks.geojson

That saves tmp/map.png. The legend is drawn below the map, and is also printed:

    1 dot = 100 people
    Services: 3,921,713 people, 39,217 dots
    Industry: 2,535,014 people, 25,350 dots
    Government: 971,539 people, 9,715 dots
    Farming: 1,825,577 people, 18,256 dots

## The input files
- **Districts** are a GeoJSON FeatureCollection of polygons, which may have holes and several parts.
- **Counts** are a CSV with a row for each district. The first column's heading is the GeoJSON
  property that names a district, such as `name` or `GEOID`. Each other column is a group.
- **Lakes and parks** are any GeoJSON of polygons, in the same coordinates as the districts. This page
  also calls them *masks*.

The example's counts begin like this, so each of its features has a property called `name`:

    name,Services,Industry,Government,Farming
    Ashbury,60714,13272,100276,8816
    Ashdale,80908,73294,7356,7066

If there are three groups or more, and one has some people and in every row equals the sum of all the
others, a warning says that the first such group looks like a total. It's still drawn. No other total
or code is noticed, so remove any subtotal or column of IDs, which would be drawn as people.

Where districts overlap, the one that covers fewer pixels has the overlap, so a city keeps its land
inside a county that has no hole cut for it.

In degrees, an edge is straight in longitude and latitude, as RFC 7946 says, so a long slanted one
curves on the map. It's drawn to within a tenth of a pixel. An edge from 179 to -179 goes the long
way around, with no warning, so shapes have to be cut at the 180th meridian.

## Options
The command is `dotmap DISTRICTS COUNTS -o FILE`, with any of these options.

| Option | What it does |
|-|-|
| `-o`, `--out FILE` | Saves the PNG there. It's replaced whole or not at all. |
| `--lakes FILE`, `--parks FILE` | Keeps dots off these. Each can be repeated. |
| `--people-per-dot N` | Sets the number to use if there's room. It's 100 by default. |
| `--size N` | Sets the districts' longer side, from 16 to 60,000 pixels. It's 2,000 by default. |
| `--dot-size N` | Sets the side of each dot's square, from 1 to 4 pixels. It's 1 by default. |
| `--planar` | Takes coordinates as already projected. Otherwise they're degrees, drawn equal-area. |
| `--inset NAME=BOX[,SIZE]` | Enlarges the districts in a box, as described below. It can be repeated. |
| `--color GROUP=COLOR` | Gives a group a CSS color, as in `--color Farming=gold`. It can be repeated. |
| `--no-borders` | Leaves out the districts' outlines, which suits very small districts. |
| `--omit-landless` | Leaves out districts that have people and no usable pixel. `--table` still has their rows. |
| `--table` | Prints a CSV of each district's usable pixels and dots, in place of the legend. |

It exits with 1 for a mistake in a file or a landless district (see below), 2 for a wrong option or
inset or a file that it can't read, and 3 if it can't write its output.

## When a district lacks room
A district's *usable* pixels are those of its own land that no lake or park covers. A dot needs one
pixel, so a district lacks room if it has more people than its usable pixels times the people per dot.
That number then rises for the whole map, to the least that fits. Here the example is drawn smaller:

    tmp/dotmap example/districts.geojson example/counts.csv -o tmp/map.png \
      --lakes example/lakes.geojson --parks example/parks.geojson --size 1000

The legend says why the number rose:

    1 dot = 350 people
    Raised from 100 because district Clayfield lacks room.
    Services: 3,921,713 people, 11,205 dots
    Industry: 2,535,014 people, 7,243 dots
    Government: 971,539 people, 2,776 dots
    Farming: 1,825,577 people, 5,216 dots

A district is *landless* if it has residents and no usable pixel. No number gives it room, so the map
is refused. With `--omit-landless`, such districts get no dots, and the groups' lines leave their
people out. The example has one if it's drawn very small:

    tmp/dotmap example/districts.geojson example/counts.csv -o tmp/map.png \
      --lakes example/lakes.geojson --parks example/parks.geojson --size 64 --omit-landless

The legend gains a line for those people:

    1 dot = 81,580 people
    Raised from 100 because district Clayfield lacks room.
    Not shown: 3,698 people in 1 district with no usable pixel.
    Services: 3,919,267 people, 48 dots
    Industry: 2,534,348 people, 31 dots
    Government: 971,269 people, 12 dots
    Farming: 1,825,261 people, 22 dots

## Insets
One crowded city can thin a whole state. `--inset NAME=WEST,SOUTH,EAST,NORTH[,SIZE]` draws it again,
larger. With three insets, the example keeps 100 people per dot at `--size 1000`:

    tmp/dotmap example/districts.geojson example/counts.csv -o tmp/map.png \
      --lakes example/lakes.geojson --parks example/parks.geojson --size 1000 \
      --inset Redgate=-100.35,41.7,-99.55,42.25 \
      --inset Clayfield=-98.25,42.1,-97.8,42.55,300 \
      --inset Redbrook=-99,41.2,-98.5,41.6,200

The groups' lines cover the whole picture, and the legend ends with a line for each inset:

    1 dot = 100 people
    Services: 3,921,713 people, 39,217 dots
    Industry: 2,535,014 people, 25,350 dots
    Government: 971,539 people, 9,715 dots
    Farming: 1,825,577 people, 18,256 dots
    Inset Redgate: 24,808 dots in 20 districts, at 2.8 times the scale.
    Inset Clayfield: 11,623 dots in 7 districts, at 2.2 times the scale.
    Inset Redbrook: 5,639 dots in 2 districts, at 2.1 times the scale.

An inset's line counts the districts whose dots go there, even empty or omitted ones. At 2.0 times
the main map's scale, the same land has four times the area.

- The box is in the coordinates that the districts' file writes. It *holds* a district if all of its
  positions are inside it or on its edge, so no district is split.
- An inset lays out the districts that it holds as a map of those alone would, with SIZE for
  `--size`. That's by default half of `--size`, and at least 16.
- A district's dots go in the last inset that holds it, or else on the main map. Anywhere else it
  keeps its land, which is hatched and has no dots.
- A district's room is judged only where its dots go, and the messages about room name its inset.
  One number of people per dot serves the whole picture, and remainders are carried through all the
  districts in one order (see "How dots are rounded").
- `--table` gains a last column, `inset`, which is blank for the main map.

The picture is laid out like this:

    +---------------------------------+
    |   Redgate          Clayfield    |   The main map, at the top left, keeps its frame.
    |   +-----+          +---+        |   Each box is outlined and named.
    |   |/////|          |///|        |
    |   +-----+          +---+        |
    |                                 |
    |Redgate            Clayfield     |   The insets go from left to right, in the order given,
    |+---------------+  +---------+   |   each outlined and under its name.
    ||               |  |         |   |
    ||               |  +---------+   |
    |+---------------+                |
    |Redbrook                         |   One that doesn't fit starts a new row.
    |+------+                         |
    ||      |                         |
    |+------+                         |
    |1 dot = 100 people               |   The legend is last.
    +---------------------------------+

The picture is as wide as the main map, or the widest inset with its outline, and at least 240
pixels. A box's name goes above it, or else below it, inside it or further down, clear of the other
names. Outlines and names have the color of the legend's text, and hatching has the borders'. A dot's
own pixel shows through all of them.

It's a mistake if an inset is malformed, its name is blank or repeated, its box is empty or its SIZE
isn't 16 to 60,000. So it is if no district's dots go there, its districts have no area, or it makes
the picture over 65,000 pixels tall without the legend.

## Larger dots
Single pixels are hard to see in print. `--dot-size N` draws each dot as a square of N pixels on a
side, on the main map and in every inset. Its top left pixel is the one that it has at size 1. Room
is counted as before, so no dot moves, and the legend, the table and the layout stay the same.

A square is trimmed where it would make the map untrue:
- It keeps to its own district's usable land, so it's never on a lake, a park or a neighbor.
- It never covers another dot. A pixel in several of a district's squares goes to the dot whose top
  left pixel is nearest, and in a tie to the lower one, whatever their groups are.
- It keeps off the outline of an inset's box, and the smallest rectangle around that box's name. Those
  pixels are as they are at size 1.

So where dots are closer than N pixels they're smaller, and the land fills with color. For whole
squares in a city, try an inset, a larger `--size` or more people per dot.

## How dots are rounded
A district's dots are its population rounded up or down. So that small groups don't vanish,
remainders are carried from district to district, in order of place:
- Each group starts out owed nothing. In each district it gets its whole dots, and its people left
  over are added to what it's owed. An omitted district adds nothing.
- The groups with people left over there are considered once each, most owed first, and in a tie the
  earlier column.
- A group gets a spare dot if the district's dots so far fall short of its population by a whole dot
  or more, or if they fall short at all and the group is owed half a dot or more.
- A spare dot takes one dot's people off what its group is owed, even below zero.

The order of place keeps a remainder near where it arose, however the rows are sorted:
- A district's *corner* is the furthest west and the furthest north of all its positions, as the file
  writes them. Every district with a position is in the order, even an empty or omitted one.
- The corners are sorted from west to east, and the list is halved. The first half has any odd one,
  and comes first. Each half is sorted from north to south and halved likewise, then each quarter
  from west to east, and so on, down to single districts.
- A tie goes by the other direction, and then by the names' code points.

The table, overlaps and the district that a message names go by row.

## Limits
None of these gets a warning.
- Trimming large dots shifts the groups' shares of the color, most of all toward thinly settled land,
  where the squares stay whole.
- Each group's own dots are promised to be evenly spread only with up to eight groups.
- From about 30 groups, default colors look alike. Choose your own with `--color`.
- The drawn legend can't show other scripts than Latin, and draws their letters as boxes. The printed
  one keeps them.
- In an inset, a district that isn't held takes no overlap. So a county's dots there can fall on a
  city that the box doesn't hold.
- The table puts an apostrophe before a name like `-North`, so that a spreadsheet won't take it for a
  formula.

## What is proved, and what is only tested
A proof covers every input, where a test tries only some. These commands run them all:

    stet prove --thorough
    stet test --thorough --scripts

The proofs cover the *plan*, which says whose dot is on each pixel at a dot size of 1, and a few steps
of drawing it. Three things apply to all of them:
- They take the counts as they were read, and take on trust which pixels are whose usable land, how
  much room that makes and which districts an inset holds. Finding those is only tested. So it's only
  tested that the dots keep inside the files' outlines and off their lakes and parks.
- That the saved PNG, the legend and the table show the plan is only tested.
- They're about runs that finish. That a run doesn't stop with a panic is only tested.

The main claims are at the top of src/dot_map.stet, and the longer reasoning is in src/proofs/.

**These are proved about the plan,** for any counts and any land:
- A district's dots go in the last inset that holds it, or else on the main map, and its room is
  judged there.
- Its usable land there has exactly its allotted dots, group by group. Anywhere else it has none.
- No two dots share a pixel.
- One number of people per dot serves the whole picture, and it's never below the number asked for.
  If it's higher, the district that's blamed has some room, but too little at any lower number.
- If a district has any room, its dots are less than a dot from its population, in all and for each
  group. Otherwise it has no dots.
- Every resident is counted once, in their group's total or as not shown. A group's total is exactly
  its dots times the people per dot, plus what it's still owed.
- A map that leaves anyone out is drawn only with `--omit-landless`. If a map is refused for that,
  the district that's named has residents and no room.
- The counts have a number for each of their districts and groups, and add up to at most a trillion.
- The group that's taken for a total is the first that is one, as defined above, and none is missed.
  Printing the warning is only tested.

**These are proved about steps of the drawing,** each by itself:
- Where dots are crowded, painting a row adds just the planned dots, each in its group's color. Most
  of a usual map is painted another way, which is only tested against this one.
- Enlarging the dots takes no dot's own pixel. It colors just the pixels that are in a dot's square
  and on that dot's land, each in the color of such a dot.
- Trimming them at boxes and names makes just the rectangles that it's given as they are at size 1.
  Finding those rectangles is only tested.
- Hatching, outlines and names cover no dot, and add none.
- The main map and each inset get a place of their own size, wholly in the picture and clear of each
  other. With insets, the part above the legend is at most 65,000 pixels tall.

**These are checked on every run,** which stops with a panic if one fails:
- The runs of land that were found are in order, and within the bounds recorded for their districts.
  The proofs rely on that.
- Each district comes exactly once in the order of place. The proofs rely on that too.
- No district is asked for more dots than it has room for.

The build checks that the tile of blue noise has each rank once.

**These are only tested:**
- The files' names and numbers are read rightly, the projection is right, a long edge follows its
  curve, and an overlap goes to the right district.
- The districts are put in order of place, and the order of the rows changes no allotment.
- The spare dots go to the right groups, and on census-like counts a group is owed under two dots
  either way.
- Dots are spread evenly, and the same input gives the same map, on one core or several.
- An inset is laid out as a map of its districts alone, its scale is right, and just the insets with
  mistakes are refused.
- Insets change no allotment, at the same people per dot and with no landless district.
- The main map and insets are copied to their places, and the hatching, outlines and names go where
  they should.
- Enlarging is given the right rows of dots, a pixel in several squares goes to the nearest dot, and
  `--dot-size` changes nothing but the dots.
- The colors and the backdrop under the dots are right, and the PNG is saved whole or not at all, even
  as the disk fails.
- The fast readers, projection and compressor give the same answers as the plain ones, and a valid
  FeatureCollection is read in pieces, even if it's over 1 GiB.

A module's tests are beside it, and the whole command's are in src/main.tests and src/scenes/.

The scripts in test/ count every dot in the saved PNG: against a separate model on random maps
(rules.py, insets.py), and on maps with millions of dots, with tens of thousands of districts and of
the largest size. Large dots are compared with a model too, pixel by pixel (plain_squares.py). So
are slanted edges in degrees (edges.py), and row_order.py checks the allotment of shuffled rows.
readme.py runs the maps on this page, and compares what they print. The scripts write their inputs
with inputs.py, run the program with program.py and read its PNG with picture.py.

## How it works
Each step but the third runs on all cores. The files named are in src/.
1. GeoJSON is read in pieces, straight into shapes of about four bytes a point (collection.stet,
   features.stet, rings.stet, shapes.stet). An unusual feature goes by itself to a plain reader
   (geojson.stet). So does a whole file that isn't a FeatureCollection, or has a mistake for it to
   word. The counts have two such readers too.
2. Going down the map in waves, each shape is projected and scan converted into runs of pixels
   (atlas.stet, projection.stet, scan.stet). A sweep of each row takes out the masks and gives each
   pixel to at most one district (survey.stet, sweep.stet). Only the resulting spans are kept
   (land.stet). The main map and each inset are separate *sheets*, and a district's dots go on one of
   them (roster.stet).
3. The districts' room sets the people per dot. One core then goes through them in order of place,
   and allots each group's dots (order.stet, allotment.stet, ledger.stet).
4. A repeating tile of blue noise gives every pixel of the map its own key, such that the lowest
   keys of a region are spread evenly over it (ranking.stet, blue_noise.stet). The tile repeats, so
   evenness is promised only on land that's wider than the gaps between its dots.
5. Each group gets a range of keys that holds exactly its number of the district's pixels, so no
   point is ever guessed and tested. A sieve jumps from one low key to the next, and just those are
   sorted (sieve.stet, dots.stet, slots.stet). A crowded district gets a radix selection, which
   lists none of its dots (scatter.stet).
6. Each row is painted as its changes of color, and compressed from those, so the picture is never
   in memory whole (paint.stet, deflate.stet, png.stet). Dots go over the backdrop from a sorted list,
   or pixel by pixel where they're crowded (small_dots.stet, listed_dots.stet, crowded_rows.stet).
   Large dots are grown from the small ones in a sheet's last few rows (large_dots.stet,
   squares.stet). With insets, a row is then put together from its sheets, and hatched, outlined and
   named (page.stet, marks.stet).

| On four cores | GeoJSON | `--size` | Dots | Time | Memory |
|-|-:|-:|-:|-:|-:|
| 10,000 block groups, and 15,000 lakes and parks | 93 MB | 40,000 | 3.5 million | 0.2 s | 62 MB |
| 300,000 blocks, and the same masks | 376 MB | 40,000 | 3.1 million | 0.7 s | 157 MB |
| One full district, whose dots one core chooses | | 60,000 | 3.6 billion | 9 s | 17 MB |

The first two are a made-up state, in degrees to six decimals. Longer decimals, or features in no
geographic order, take up to about half as much again. `--dot-size 4` takes two or three times as
long. To time them:

    bench/make_state.py tmp/dotmap tmp/state
    bench/measure.py tmp/state 5 tmp/dotmap
