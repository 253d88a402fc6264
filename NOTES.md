# Notes

## Open questions about the spec
None.

## Rules that must always hold
1. Each district shows exactly its allotted dots, group by group, and just once in the picture: in
   the last inset that holds it, or else on the main map. Anywhere else its land is hatched.
2. Every dot is wholly on its own district's land, and never on a lake or a park, however long an
   edge is. A pixel may be judged either way only if its center is within a tenth of a pixel of one.
3. No two dots share a pixel, and nothing is drawn over a dot: no border, name, outline, hatching or
   inset.
4. A dot stands for the same number of people all over the map and its insets. That number rises
   only if a district lacks room where its dots go, no further than it must, and the legend says so.
5. A district's dots are less than a dot from its population, in all and for each group.
6. A district's dots are spread evenly over its land, and with up to eight groups, so are each
   group's. The tile repeats, so this is promised only on land that's wider than the gaps between its
   dots.
7. The same input always gives the same map.
8. Every resident is counted once in the legend, in a group's line or as not shown. Only those of
   landless districts aren't shown, and only with `--omit-landless`.
9. A group's people, outside omitted districts, are exactly its dots times the people per dot, plus
   what it's still owed. On census-like counts that's under two dots either way, however many
   districts there are.
10. At the same number of people per dot, with no landless district, neither insets nor the order of
    the rows changes any district's allotment.
11. `--dot-size` moves no dot, and changes nothing in the legend, the table or the picture's layout.
    At any size, a dot has the pixel that it has at size 1, which is its square's top left. Every
    pixel of a box's outline, and of the smallest rectangle around its name, is as it is at size 1.

## Other rules
- A pixel is in a polygon if its center is. A ring inside another is a hole, whichever way it winds.
- Reordering the columns of the counts can move spare dots.
- A raised number of people per dot is a whole number, and isn't made round.
- A district's size, which settles an overlap, counts a pixel once even if several of its parts
  cover it. Pixels under lakes and parks count too. In a tie, the earlier row has the overlap.
- A lake is drawn over a park.
- Features that have the same name are parts of one district. If the first column is `id` and a
  feature has no such property, its own `id` is used. A null geometry has no land.
- Names have to match exactly, apart from spaces around them, so `007` isn't `7`. A district that
  has only an outline or only a row is an error, and so is a second row for one.
- A count is plain digits, and a blank is an error. There can be up to 250 groups, which fill a
  PNG's palette, and up to a trillion people in all.
- The warning about a total comes only once the map is saved. Omitted districts' rows count for it.
- A GeoJSON file over 1 GiB is read only if it's a FeatureCollection with no mistakes. Any other,
  such as a mask that's one bare geometry, goes to the JSON library, which refuses it for its size.
- A mask file whose polygons' bounds all miss the main map and every inset gets a warning.
- Districts on both sides of the 180th meridian are drawn together, if they then span less than 180
  degrees. A mask covers the same place whether it's written at -170 or at 190.
- A margin of about a fortieth of `--size` surrounds the districts, and masks are drawn there too.
- No group may have another's color or the backdrop's, and `--out` may not be one of the inputs.
- The drawn legend drops accents. Any other letter outside ASCII is a box there, even a Latin one, and
  so are signs such as ≠, ² and ½. The printed legend keeps all of these.
- An inset's name ends at the last `=`, and spaces around it or its numbers are dropped. A side of
  its box may be any finite number, even one that's off the globe.
- A box is compared with longitudes as they're written, so one from -175 to -165 doesn't hold a
  district at 190. A district with no positions is in no inset.
- A mask that reaches too far beyond the main map or an inset is a mistake in its file.
- The districts of the main map or an inset have no area if their bounds have no width or no height.
- Hatching is every third diagonal of pixels, even with `--no-borders`. So it can miss land that's
  less than two pixels by two.
- A box that reaches beyond the main map is outlined along the map's edge.
- An inset's scale has no commas, and a half is rounded up. So is a scale that's too close to a half
  for the coordinates' floats to tell.
- A large dot is trimmed only where README.md says, so its square goes on beyond a narrow lake or a
  box's outline.
- The rectangle around a box's name is that of its letters' ink, on all its lines, even where a dot
  hides some.
