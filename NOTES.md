# Notes

## Open questions
- **May the travel between runs cross a hole?** SPEC.md keeps only strokes and links out of holes, so travel is a straight line with the pen up. A mower has to find its own way from one run to the next.
- **Is a line that lies along an edge drawn?** SPEC.md doesn't say. It's drawn for the shape on one side of it only, so that two shapes which share the edge draw it once between them.
- **Should polygons that overlap be merged?** They aren't. Each is hatched by itself, so an island inside another polygon's hole is filled, and an overlap is filled twice.
- **Should there be a limit on the number of strokes?** There's none. Ten million take 2.6 GB, so a spacing in the wrong unit can use up the memory and end the caller's program, with no `Problem` to catch. A setting for the most strokes would refuse that first, but would also refuse large jobs until it's raised.
- **Should a link change rings where two cross?** It doesn't, so each such place may cost a pen lift. That adds up if two tracings of one edge weave in and out: a pond of 1,000 corners and a copy that's rounded to 3 decimals take 148 runs, and the pond alone takes 2. Merging the holes first would avoid that.
- **Do thousands of holes that are long and close together have to be fast?** Each pair whose bounding boxes overlap is compared, so twice as many take four times as long. README.md has figures. A sweep over the edges would be faster, but is much harder to get right in floats.

## Rules that must always hold
1. The whole shape is covered: wherever a line passes through it, there's a stroke.
2. Every stroke appears in exactly one run.
3. No stroke or link enters a hole or leaves the outline.
4. A line that only grazes a corner doesn't switch between inside and outside.
5. Adjoining shapes hatched with the same settings have strokes that line up.
6. The pen stays down for the whole of a cell, going back and forth along its edge.
7. The drawn length and the travel are those of the runs that are returned.

## Other rules
- Places count as the same if they differ only by rounding, which is 1e-10 of the spacing, plus about 1.4e-14 of the size of the coordinates and the origin, each taken as at least 1e-100. If a polygon and the origin are both within one spacing of zero, the first part is 1e-10 of their coordinates' size instead. The rules above hold to within a few times that.
- A line along an edge is drawn if the shape is on the side of the higher line numbers. At an angle of 0, that's the edge with the lower y.
- Angles that differ by 180 degrees give the same result.
- A ring that crosses itself encloses what's inside it an odd number of times. One with fewer than three corners encloses nothing, and isn't an error.
- A hole or a notch that lies wholly between two lines doesn't split a cell, unless it's a hole that touches the cell's edge.
- A link isn't used if another ring crosses it, touches it, or starts or stops running along it. The cell ends there, which may cost a pen lift.
- Where two rings run along each other, links follow them, and a cell ends only at a corner that they don't both have. Rounding may still end a few cells where the lines are within a degree or so of such an edge.
- A link follows every turn of the edge between two strokes, however long that is. Where the edge lies along a line, the link may go over part of that line's stroke.
- A run may pass through several cells, but stays in one polygon and one layer.
- Drawing starts with the run that has the lowest stroke of the first polygon with any. After that the nearest run is next, whatever its polygon or layer.
