# Notes

## Open questions
None.

## Rules that must always hold
README.md says what the terms mean.

1. The whole area is covered: every place on a line that's in the shape, and over 1.01 margins from every edge, is in exactly one stroke.
2. Every stroke appears in exactly one run.
3. No stroke, link or edge pass enters a hole, leaves the outline, comes nearer to an edge of its polygon than the margin, or goes along a seam.
4. A line that only grazes a corner doesn't switch between inside and outside.
5. Adjoining shapes hatched with the same settings have strokes that line up. The lines and their numbers depend only on the spacing, the angles and the origin.
6. The pen stays down for the whole of a cell, going back and forth along its edge, or by straight links.
7. The drawn length and the travel are those of the runs that are returned.
8. With the edge pass, each loop of the area's edge is drawn once, as one run that ends where it starts. Those come after all other runs, and change none of them.
9. Straight links change only the links. The strokes, the run that each is in, their order and direction, the travel and the edge passes are as they'd be without them. No run gets longer, apart from rounding, or gains a point.

## Other rules
### Rounding
- Places count as the same if they're within the *tolerance*. That's 1e-10 of the spacing, plus about 1.4e-14 of the size of the coordinates and the origin, each taken as at least 1e-100. If a polygon and the origin are both within one spacing of zero, the first part is 1e-10 of their coordinates' size instead. The rules above hold to within a few tolerances.
- A margin of up to 4.5 tolerances is lost in rounding, and the area is the whole shape.
- A stretch of edge that's shorter than 1,000 tolerances doesn't count as a seam, and one whose area is barely wider than the tolerance may.

### Shapes and lines
- A ring with fewer than three corners, not counting a point that's repeated in a row or to close it, encloses nothing and isn't an error.
- Where polygons overlap, the overlap is filled twice. Each keeps its margin from its own edges only.
- A line along the area's edge is drawn if the area is on the side of the higher line numbers. At an angle of 0, that's the edge with the lower y.
- Angles that differ by 180 degrees give the same result.

### Cells, links and runs
- A cell also ends where a link along its edge can't be used, which may cost a pen lift. That's a link that would go along a seam, even if a straight step could cut it off, or with no margin, one that another ring crosses, touches, or starts or stops running along. So a hole or a notch that lies wholly between two lines ends no cell, unless it's a hole that touches the cell's edge. A seam only costs a lift if the runs would otherwise have used one.
- A link follows every turn of one ring between two strokes, however long that is. Where two rings run along each other, it passes any corner that they both have, though rounding may stop a few links where the lines are within a degree or so of that edge. With a margin, rings that grow into each other have one edge, which a link follows across the join.
- With straight links, a link is one step wherever that keeps rule 3, and otherwise keeps all its corners. The step may touch the edge, run along it, cross a slit with no width, or cut across the margin's extra 1% around a corner. A link may also keep its corners if the area at the end of the stroke before it, or around its step, is barely wider than the tolerance.
- A run may pass through several cells, but stays in one polygon and one layer.
- Drawing starts with the run that has the lowest stroke of the first polygon with any. After that the nearest run of strokes is next, whatever its polygon or layer, and then the edge pass with the nearest corner. If there are no strokes, drawing starts at a corner of the first polygon's area.

### Margins and edge passes
- A corner that touches a straight edge from behind may push the area back by 1% of the margin there.
- The pieces that a margin leaves keep their polygon's index and share its cell numbers. If nothing is left, the polygon has no runs.
- An edge pass only goes where the area is on just one side, so with no margin, a slit gets none. It keeps the area on its left if y is up. A point where the edge goes straight on isn't one of its corners, and loops that touch at a point may be joined.
