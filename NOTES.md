# Notes

## Open questions
None.

## Rules that must always hold
The *area* is the part of a polygon's shape that's at least the margin from every edge of its outline and holes. With no margin, it's the whole shape.

1. The whole area is covered: every place on a line that's in the shape, and over 1.01 margins from every edge, is in exactly one stroke.
2. Every stroke appears in exactly one run.
3. No stroke, link or edge pass enters a hole, leaves the outline, or comes nearer to an edge of its polygon than the margin. Nor does it go along a *seam*, which is a stretch of edge that has area on neither side.
4. A line that only grazes a corner doesn't switch between inside and outside.
5. Adjoining shapes hatched with the same settings have strokes that line up. A margin doesn't move the lines or their numbers.
6. The pen stays down for the whole of a cell, going back and forth along its edge, or by straight links.
7. The drawn length and the travel are those of the runs that are returned.
8. With the edge pass, each loop of the area's edge is drawn once, as one run that ends where it starts. Those come after all other runs, and change none of them.
9. The margin and the edge pass change no answer, and cost no time, when neither is used. Nor do straight links when they're off.
10. Straight links change only the links. The strokes, the run that each is in, their order and direction, the travel and the edge passes are as they'd be without them. No run gets longer, apart from rounding, or gains a point.

## Other rules
- Places count as the same if they differ only by rounding, which is 1e-10 of the spacing, plus about 1.4e-14 of the size of the coordinates and the origin, each taken as at least 1e-100. If a polygon and the origin are both within one spacing of zero, the first part is 1e-10 of their coordinates' size instead. The rules above hold to within a few times that.
- Travel is a straight line with the pen up, and may cross a hole or the margin.
- Polygons aren't merged, so an overlap is filled twice. Each keeps its margin from its own edges only.
- A line along the area's edge is drawn if the area is on the side of the higher line numbers. At an angle of 0, that's the edge with the lower y.
- Angles that differ by 180 degrees give the same result.
- A ring with fewer than three corners, not counting a point that's repeated in a row or to close it, encloses nothing and isn't an error.
- A hole or a notch that lies wholly between two lines doesn't split a cell, unless it's a hole that touches the cell's edge.
- With no margin, a link doesn't change rings, and isn't used if another ring crosses it, touches it, or starts or stops running along it. The cell ends there, which may cost a pen lift.
- A link that would go along a seam isn't used, even if a straight step could cut it off. The cell ends there, which may cost a pen lift, but only if the runs would otherwise have used a seam. A stretch that's shorter than 1,000 times the rounding doesn't count as a seam, and one whose area is barely wider than rounding may.
- With no margin, where two rings run along each other, links follow them, and a cell ends only at a corner that they don't both have. Rounding may still end a few cells where the lines are within a degree or so of such an edge.
- A link that isn't straight follows every turn of the edge between two strokes, however long that is.
- With straight links, a link is one step wherever that keeps rule 3, and otherwise is just as it would be without them. The step may touch the edge, run along it or cross a slit with no width, but doesn't go along a seam.
- A straight link keeps the margin from the polygon's own edges, so it may cut across the extra 1% around a corner.
- A link may also keep its corners if the area at the end of the stroke before it, or around its step, is barely wider than rounding.
- A run may pass through several cells, but stays in one polygon and one layer.
- Drawing starts with the run that has the lowest stroke of the first polygon with any. After that the nearest run of strokes is next, whatever its polygon or layer.
- A margin that's negative, not finite or beyond 1e100 is refused.
- A margin of under 4.5 times the rounding is lost in it, and the area is the whole shape.
- Beside a straight edge, the area ends at exactly the margin. Around a corner it ends in straight steps, which are up to 1% of the margin farther out and never nearer. A corner that touches a straight edge from behind may push the area back by that 1% there.
- A neck or a gap no wider than twice the margin closes. The pieces keep their polygon's index and share its cell numbers. If nothing is left, the polygon has no runs.
- With a margin above 0, rings that grow into each other have one edge, and links follow it with no lift at the join.
- A slit with no width, such as a hole whose corners are all in a line, has a margin like any other edge. With no margin, it gets no edge pass.
- An edge pass only goes where the area is on just one side, and keeps the area on its left if y is up. Loops that touch at a point may be joined.
- The edge pass with the corner nearest the pen is next, and starts there. A point where the edge goes straight on isn't a corner. If nothing came before, drawing starts at a corner of the first polygon's area.
