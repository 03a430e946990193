# Reviews

## 2027-01-07, at 81b7748 (after straight links)
I found one small bug. Nothing panicked, and no stroke was lost, doubled or drawn outside the area.

### What I tried
All of it went through a caller and a checker of my own, which aren't committed.
- 210,000 generated drawings, each with straight links off and on. Their rings cross, touch, repeat and share edges. They were turned, rounded, shaken and moved to map coordinates, with margins from none to wide, crossed strokes and edge passes. I checked cover, holes, the margin, cells, the passes' loops, and that straight links change only links.
- 180,000 more, for the order of runs, links that go down seams, and links that could be straight but aren't.
- 2,000 squares cut into triangles, against the whole square. The ticket's seven cases, empty input, refused settings, and numbers at their limits.
- Large drawings, for time: margins equal to a curve's radius, pixel outlines, spirals, jagged charts, scribbles, stars, repeated shapes and 100,000 holes. Only the star in question 5 took over 11 seconds.

### Bugs
1. **With straight links, a link keeps its corners where a line meets an edge at a very shallow angle.** The path is still safe, and only has extra points.
   - Input: a field in map coordinates, with the outline (431000, 5411899.999), (432000, 5411900.001), (432000, 5411901), (431000, 5411901), a spacing of 0.5 and `straight_links: true`.
   - Right answer: one run of four points, (431000, 5411900), (431500, 5411900), (432000, 5411900.5), (431000, 5411900.5). The outline is convex, so the step is safe, and NOTES.md makes a link one step wherever it's safe. Its exception for what's "barely wider than rounding" doesn't fit a stroke 500 long in an area 1 wide.
   - What it did: five points, with the corner (432000, 5411900.001), just as with the setting off. The same field moved by (-431000, -5411900) gets four.

I put one oddity down to rounding. In map coordinates, a rectangle with rounded corners of 5,000 steps each, and a margin equal to their radius, gets a stroke along its area's top edge as well as its bottom one. With 2,000 steps, or near zero, it doesn't.

### For the owner to decide
1. **Should a link follow a slit that has no area on either side?** With no margin it does, so the pen can draw across a pond. Take the rectangle (0, 0) to (20, 10) at a spacing of 1, and a pond whose island is joined to its shore by a slit: the hole (2, 1.5), (18, 1.5), (18, 8.5), (2, 8.5), (2, 4.5), (9, 4.5), (9, 5.5), (11, 5.5), (11, 3.5), (9, 3.5), (9, 4.5), (2, 4.5). The first run goes from (2, 4.5) to (9, 4.5) and later back, with water on both sides. Given as two holes that meet along y = 4.5, the same pond gets pen lifts instead. A link also follows a bridge of no width between two pieces of an outline, though the edge pass leaves it out. Strictly those links are on the edge, so I haven't called this a bug, but it's the likeliest of these to spoil a drawing. A margin of 0.001 avoids it.
2. **Do straight links save enough on traced outlines?** This is the open question in NOTES.md, and ordinary rounding is enough to raise it. The ticket's round outline (case 6) comes back as 400 points. With its corners rounded to three decimals it's 6,702, down from 9,749, and with two decimals it's 9,415, down from 9,680.
3. **Should a hole that goes around twice be filled?** A ring encloses what's inside it an odd number of times, as NOTES.md says. So if README.md's example lists its hole's four corners twice in the one ring, strokes go straight through the hole, with no warning. The same goes for any part of a hole that its ring laps twice.
4. **Is it enough that keeping out of holes is only tested for links, and for everything with a margin?** The claims would allow any area to be found, and a straight link across any hole. I found no case of either.
5. **Is the time for a margin on long, slanting edges acceptable?** README.md states it. A star of 20,000 spikes, from radius 5 to 500, takes 0.06 seconds at a spacing of 90, and 101 seconds with a margin of 0.001.

The margin's ticket settled travel across holes, overlapping polygons, the lack of a limit on strokes, lifts where rings cross, and slow overlapping holes, so they aren't asked again.

## 2027-01-07, at 11baa76 (a second look at the same code)
I found two bugs, both in what a margin costs. I found no new wrong answer, and nothing panicked.

### What I tried
I used a caller and a checker of my own, which aren't committed.
- 40,000 drawings of curves: circles, ellipses, rounded squares, Bézier loops and split washers, with holes down to specks. Some were rounded to decimals or to 32-bit floats, and some were in map coordinates or in longitude and latitude. I checked cover, holes, the margin, the lines' places and numbers, and that edge passes stay within 1.01 margins.
- 40,000 floor plans, each against a copy that was turned, moved, scaled or cut into short edges, with settings to match. The strokes and edge passes agreed. The number of cells differed in 39, all with no margin. The six that I read had overlapping rings with added corners, where NOTES.md allows for that.
- Time and memory, with one thing changed at a time: the size of the holes, their corners, the margin, and which way the drawing faces. Also fractal and wavy outlines, 100,000 separate polygons, and traces that pause.
- README.md's `stet add` (87 seconds) and its example in a new project, the demo, and four of the problems' messages.

### Bugs
Each time here is for one call of `hatch`, built with `stet build`, with nothing else running. A round hole has evenly spaced corners, and the first is in the direction of the x axis.

1. **A margin around holes that are smaller than it takes 6 to 16 times the time and memory.** A mower among tree trunks or posts would meet this.
   - Input: an orchard, which is the square (0, 0) to (1000, 1000) with 10,000 round holes of radius 0.3 and 16 corners, centered at x and y = 5, 15, ... 995. The spacing and the margin are 0.5, and the edge pass is on. That's case 7 of the margin's ticket, with a radius of 0.3 in place of 3.
   - Right answer: "With a margin, 10,000 holes of 16 corners take about 3 seconds and 220 MB", as README.md says. None of its warnings applies, since the holes are convex, have short edges, and are still 8.4 apart with their margins.
   - What it did: it took **22 seconds and 1.9 GB**, and with 64 corners, **79 seconds and 3.4 GB**. Holes of radius 0.55 with a margin of 0.25 leave almost the same area, and the same number of runs:

     | Radius | Margin | Corners | Seconds | MB |
     |-|-|-|-|-|
     | 3 | 0.5 | 16 | 2.9 | 223 |
     | 0.55 | 0.25 | 16 | 1.8 | 223 |
     | 0.3 | 0.5 | 16 | **22** | **1,883** |
     | 0.55 | 0.25 | 64 | 4.8 | 575 |
     | 0.3 | 0.5 | 64 | **79** | **3,424** |

2. **With a margin, a long row of holes takes minutes if it runs along y, and seconds if it runs along x.** It takes tens of thousands of holes to matter, as in a perforated strip.
   - Input: the rectangle (0, 0) to (10, 1000000), with 100,000 round holes of radius 3 and 16 corners, centered at x = 5 and y = 5, 15, 25 and so on. The spacing and the margin are 0.5, and the angle is 90.
   - Right answer: about 29 seconds, which is what it takes with x and y swapped, at an angle of 0. That has just as many runs, strokes and points, and fits README.md's 3 seconds for 10,000 holes. No two holes' bounding boxes overlap.
   - What it did: it took **260 seconds**. The gap grows with the number of holes: 20,000 take 13 seconds, against 4.

### For the owner to decide
1. **Should a pause in a recorded outline be cheap?** A receiver that stands still logs a cloud of points. Take the rectangle (0, 0) to (100, 60), and replace its corner (100, 0) with points scattered around it, with a standard deviation of 0.02. At a spacing of 0.5 and a margin of 0.25, 1,000 of them take 1 second, 3,000 take 11, and 6,000 take 77 seconds and 1.8 GB. The answer is one run of 119 strokes each time, and with no margin the call is instant. README.md says that all edges whose bounding boxes overlap are compared, so I haven't called this a bug. But its example and NOTES.md only warn of long edges, and neither warns of the memory.
2. **Should a link go over a stroke?** NOTES.md allows it, and README.md doesn't mention it. At a spacing of 1, the outline (0, 0), (3, 0), (3, 1), (9, 1), (9, 3), (0, 3) has a link from (3, 1) out to (9, 1), and then a stroke straight back over it, with straight links or without. A pen would leave two thirds of that stroke darker than the others.
3. **Should a hole of one or two points be dropped without a word?** The margin's ticket says that it's ignored, but README.md doesn't, and it's a natural way to give a post or a fence. In the rectangle (0, 0) to (10, 4), at a spacing of 1 and a margin of 0.5, all three strokes go through the fence (5, 0), (5, 4), (5, 0). Given as (5, 0), (5, 2), (5, 4), the same fence gets its margin.
