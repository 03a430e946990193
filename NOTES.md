# Notes

## Open questions
- **May the travel between runs cross a hole?** SPEC.md keeps only strokes and links out of holes, so travel is a straight line with the pen up. A mower has to find its own way from one run to the next.
- **Is a line that lies along an edge drawn?** SPEC.md doesn't say. It's drawn for the shape on one side of it only, so that two shapes which share the edge draw it once between them.
- **Should polygons that overlap be merged?** They aren't. Each is hatched by itself, so an island inside another polygon's hole is filled, and an overlap is filled twice.

## Rules that must always hold
1. The whole shape is covered: wherever a line passes through it, there's a stroke.
2. Every stroke appears in exactly one run.
3. No stroke or link enters a hole or leaves the outline.
4. A line that only grazes a corner doesn't switch between inside and outside.
5. Adjoining shapes hatched with the same settings have strokes that line up.
6. The pen stays down for the whole of a cell, going back and forth along its edge.
7. The drawn length and the travel are those of the runs that are returned.
