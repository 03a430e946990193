# Reviews

## 2027-01-07, at 81b7748 (after straight links)
I found one small bug. Nothing panicked, and no stroke was lost, doubled or drawn outside the area.

### What I tried
All of it went through a caller and a checker of my own, which aren't committed.
- 210,000 generated drawings, each with straight links off and on. Their rings cross, touch, repeat and share edges. They were turned, rounded, shaken and moved to map coordinates, with margins from none to wide, crossed strokes and edge passes. I checked cover, holes, the margin, cells, the passes' loops, and that straight links change only links.
- 180,000 more, for the order of runs, links that go down seams, and links that could be straight but aren't.
- 2,000 squares cut into triangles, against the whole square. The ticket's seven cases, empty input, refused settings, and numbers at their limits.
- Large drawings, for time: margins equal to a curve's radius, pixel outlines, spirals, jagged charts, scribbles, stars, repeated shapes and 100,000 holes. Only the star in question 5 took over 11 seconds.

### Bugs
1. **With straight links, a link keeps its corners where a line meets an edge at a very shallow angle.** The path is still safe, and only has extra points.
   - Input: a field in map coordinates, with the outline (431000, 5411899.999), (432000, 5411900.001), (432000, 5411901), (431000, 5411901), a spacing of 0.5 and `straight_links: true`.
   - Right answer: one run of four points, (431000, 5411900), (431500, 5411900), (432000, 5411900.5), (431000, 5411900.5). The outline is convex, so the step is safe, and NOTES.md makes a link one step wherever it's safe. Its exception for what's "barely wider than rounding" doesn't fit a stroke 500 long in an area 1 wide.
   - What it did: five points, with the corner (432000, 5411900.001), just as with the setting off. The same field moved by (-431000, -5411900) gets four.

I put one oddity down to rounding. In map coordinates, a rectangle with rounded corners of 5,000 steps each, and a margin equal to their radius, gets a stroke along its area's top edge as well as its bottom one. With 2,000 steps, or near zero, it doesn't.

### For the owner to decide
1. **Should a link follow a slit that has no area on either side?** With no margin it does, so the pen can draw across a pond. Take the rectangle (0, 0) to (20, 10) at a spacing of 1, and a pond whose island is joined to its shore by a slit: the hole (2, 1.5), (18, 1.5), (18, 8.5), (2, 8.5), (2, 4.5), (9, 4.5), (9, 5.5), (11, 5.5), (11, 3.5), (9, 3.5), (9, 4.5), (2, 4.5). The first run goes from (2, 4.5) to (9, 4.5) and later back, with water on both sides. Given as two holes that meet along y = 4.5, the same pond gets pen lifts instead. A link also follows a bridge of no width between two pieces of an outline, though the edge pass leaves it out. Strictly those links are on the edge, so I haven't called this a bug, but it's the likeliest of these to spoil a drawing. A margin of 0.001 avoids it.
2. **Do straight links save enough on traced outlines?** This is the open question in NOTES.md, and ordinary rounding is enough to raise it. The ticket's round outline (case 6) comes back as 400 points. With its corners rounded to three decimals it's 6,702, down from 9,749, and with two decimals it's 9,415, down from 9,680.
3. **Should a hole that goes around twice be filled?** A ring encloses what's inside it an odd number of times, as NOTES.md says. So if README.md's example lists its hole's four corners twice in the one ring, strokes go straight through the hole, with no warning. The same goes for any part of a hole that its ring laps twice.
4. **Is it enough that keeping out of holes is only tested for links, and for everything with a margin?** The claims would allow any area to be found, and a straight link across any hole. I found no case of either.
5. **Is the time for a margin on long, slanting edges acceptable?** README.md states it. A star of 20,000 spikes, from radius 5 to 500, takes 0.06 seconds at a spacing of 90, and 101 seconds with a margin of 0.001.

The margin's ticket settled travel across holes, overlapping polygons, the lack of a limit on strokes, lifts where rings cross, and slow overlapping holes, so they aren't asked again.
