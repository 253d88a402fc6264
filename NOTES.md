# Notes

## Open questions about the spec
- **What if a district has residents and not one usable pixel?** The spec's rule is followed to
  its end: the people per dot rise until that district is allotted no dots. That can thin the whole
  map a great deal, so the command warns of it. It could refuse to draw the map instead.
- **How are dots allotted?** Each district is rounded by itself, so its dots can be checked from
  its own row of counts. A group that has well under half a dot in every district can then get few
  dots or none. The legend gives each group's people beside its dots, so that this shows.
- **Whose land is it where outlines overlap?** The district that covers fewer pixels has it, so a
  city keeps its land inside a county that has no hole cut for it.

## Rules that must always hold
1. Each district shows exactly its allotted dots, group by group.
2. Every dot is on its own district's land, and never on a lake or a park.
3. No two dots share a pixel, and nothing is drawn over a dot.
4. A dot stands for the same number of people all over the map. That number rises only if a district
   lacks room, no further than it must, and the legend says so.
5. A district's dots are within half a dot of its population, and each group's are within one dot.
6. A district's dots are spread evenly over its land, and so are each group's.
7. The same input always gives the same map.
