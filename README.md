# hatching
Fills polygons with parallel or crossed strokes at any angle, and links the strokes into back-and-forth runs that keep out of holes and need few pen lifts. It can keep a margin from the edge, and finish with a pass around it. It's for pen plotters, mowers and section drawings.

Add it to a project with `stet add PATH/TO/THIS/FOLDER plot/hatching`, which takes about a minute and a half, and then:

```stet
import plot/hatching { Polygon, Settings, hatch, point }

fn main() {
  lawn = Polygon {
    outline: [point(0.0, 0.0), point(9.0, 0.0), point(9.0, 6.0), point(0.0, 6.0)],
    holes: [[point(3.0, 1.5), point(5.0, 1.5), point(5.0, 3.5), point(3.0, 3.5)]],
  }

  result = hatch([lawn], Settings { spacing: 1.0 })
  for run in result.runs {
    Console.print(run.points.map(each => "{each.x},{each.y}").join(" "))
  }

  Console.print("{result.drawn_length} drawn, {result.travel_length.to_fixed(1)} of travel")
}
```
```text
0,0 9,0 9,1 0,1 0,2 3,2 3,3 0,3 0,4 9,4 9,5 0,5
5,3 9,3 9,2 5,2
56 drawn, 5.4 of travel
```

demo/main.stet is a longer program, which prints a picture: `stet run demo/main.stet > demo.svg`.

## Settings and results
| Setting | What it is |
|-|-|
| `spacing` | The distance between lines, in the same unit as the points. |
| `angle` | Their direction, in degrees from the x axis toward the y axis. The default is 0. |
| `origin` | A point that one line passes through. The default is (0, 0). Shapes with the same settings line up, even in separate calls. |
| `cross_angle` | The direction of a second set of lines, for crossed strokes. There's none by default. |
| `margin` | How far to keep from every edge of a polygon, such as half the width of the pen or the blade. The default is 0. What's left to fill is the *area*. |
| `edge_pass` | Whether to finish by going once around each loop of the area's edge. The default is false. |
| `straight_links` | Whether a link is one straight step from the end of a stroke to the start of the next, without the corners between. **A link still follows the edge if that step would enter a hole, leave the outline or come within the margin.** The default is false. |

`hatch` returns the `runs` in drawing order, with their total `drawn_length` and `travel_length`. Each run has:

| Field | What it is |
|-|-|
| `points` | The path to follow with the pen down: strokes, and the links between them. |
| `strokes` | Just the strokes, each with its `from`, `to`, `line` and `cell`. A section drawing would use these. An edge pass has none. |
| `polygon`, `layer` | The index of the polygon that it fills, and `:main`, `:cross`, or `:edge` for an edge pass. |
| `drawn_length`, `travel_length` | The length of `points`, and the distance from the end of the run before. |

It fails with a `Problem` if a number isn't finite, a coordinate, the spacing or the margin is beyond 1e100, the spacing is below 1e-100, the margin is negative, or the two angles give the same lines. It also fails if a point or the origin is over 10 billion spacings from zero, where floats can't space lines evenly.

## What to expect
- Rings may run either way. Holes may touch or overlap each other and the outline.
- A ring encloses what's inside it an odd number of times. **So a hole that goes around twice is filled.**
- **A hole of one or two points is ignored, and gets no margin.** Give a post as a tiny triangle, and a fence as three points in a line, such as (5, 0), (5, 2), (5, 4). If the fence bends, list its corners out and back, as A, B, C, B. Those have next to no width, so it takes a margin to keep the pen away.
- No link follows a *seam*, which is a stretch of edge with area on neither side, such as a whisker or the slit that joins a pond to its island. The pen lifts instead. A link may follow a slit that has area beside it.
- Where the edge lies along a line, a link may go over part of that line's stroke, so a pen draws that part twice.
- Each polygon is filled by itself, so an island in a hole is just another polygon.
- Strokes and links go right up to the area's edge. Beside a straight edge of the polygon, that's at exactly the margin. Around a corner it's an arc of straight steps, up to 1% of the margin farther out.
- A neck or a gap no wider than twice the margin closes, so the area may be in pieces, or be empty. The lines don't move.
- Edge passes come after all other runs, and don't change them. Each ends where it starts, at its corner that's nearest the pen. Holes that overlap are gone around as one.
- Straight links change nothing but the links and the drawn lengths. A round outline of 20,000 corners and 200 strokes goes from 9,763 points to 400.
- **A straight link never cuts into a hole, past the outline or into the margin.** So links along a round hole or across a dent keep their corners. The setting may save little on a shaky outline, or on one whose corners are rounded off to a few decimals.
- **Travel is a straight line with the pen up, and may cross a hole or the margin.**
- Pen lifts and travel are kept low by greedy searches, and aren't always the least possible. With no margin, each place where two rings meet or part may cost a lift, and so may each seam.
- A million strokes take about a second and 300 MB. **Nothing limits their number,** so check a spacing that comes from a user.
- Straight links add next to nothing to that. They add 2 to 3 seconds for 100,000 holes, and about 1 for a million corners.
- Holes whose bounding boxes overlap are compared pair by pair. So 2,000 long, slanting slots take about a second and 8,000 take ten, and 1,000 concentric arcs of 200 corners each take four.
- With no margin, looking for seams takes about 0.15 seconds for a million corners. Links along edges that coincide cost more: 3 seconds for a hole of 500,000 corners that's given twice, and 5 for 20,000 long slits that nearly meet in one place.
- With a margin, 10,000 holes of 16 corners take about a second and 120 MB, however large the margin is. 100,000 in a row take 8 seconds and 1 GB, whichever way it runs. A hole that's smaller than the margin takes about 25 times as long if its ring touches or crosses itself, or has hundreds of jagged corners.
- With a margin, a smooth outline of 20,000 corners takes 0.1 seconds, and a shaky one takes 2. A pause in a recorded outline takes about a second for every 8,000 points.
- A margin or an edge pass may be slow on thousands of long edges whose bounding boxes overlap, even in one ring. The edge pass around a star of 5,000 long spikes takes half a second. With 20,000 it takes ten, and a thin margin takes about 16.

## What's proved
The proofs cover what's done with the edges, crossings and strokes that are *found*. Finding them in the right places is geometry in floats, which is only tested. **So keeping out of holes is only partly proved, and with a margin, or for a straight link, it's only tested.**

These hold of whatever `hatch` returns. src/rules.stet has their exact terms.
- **Each stroke that's found is in exactly one run,** with its ends and its line. The runs have no others.
- **The pen only draws strokes and links,** until the edge passes. A run's path has each of its strokes, and every other step is along an edge of its polygon, or with a margin, of its area. With straight links, a step may instead go from the end of one stroke to the start of the next.
- **Each loop that's found around an area gets one edge pass,** if those are asked for, and there are no others. A pass goes through the loop's corners in turn, ends where it starts, and has no strokes. Passes come after all other runs.
- **The lengths are those of the runs,** to the last bit, and so are their totals.

Each of these holds of one stage inside `hatch`. A *crossing* is where an edge was found to meet a line. With a margin, "the outline" means all of the area's loops, including those around holes.
- **No crossing is missed or made up.** On a line that meets the outline, an edge has one crossing if just one of its corners is above the line, and otherwise none. So a line that goes into a ring always comes out again, however it meets the corners.
- **Going by the crossings, strokes keep out of holes, and cover the rest once.** A place on a line is in one stroke if it's inside the outline and outside every hole, and otherwise in none. That leaves out places between two crossings that differ only by rounding, and lets a sliver between two edges that coincide go undrawn.
- **With no margin, two strokes are only linked if there's a clear way between them along one ring.** A way is clear if no other ring was found to meet it or part from it, and no seam was found on it. That the link then goes that way around the ring is only tested.
- **Straightening a link keeps its ends, and never adds a point.** It either leaves the link as it was, or makes it one step. Which of those it does is only tested.

Given enough memory, `hatch` always ends, and no index or sum in it can go out of range. It has one panic, for a line's number that's too large, which is checked on every call. Refusing a spacing that's too fine should rule that out, but this is only tested. The proofs take std's claims as given.

A project that imports the package proves the indexes and sums again. Most of that wait comes when the package is added: `stet add` has taken 68 to 93 seconds. The first `stet prove` or release may then take another half a minute.

## What's only tested
- That the lines have the spacing, angle and origin that you asked for.
- Finding the area and its loops. So with a margin, it's only tested that **nothing is drawn in a hole, outside the outline or nearer than the margin,** and that all that's over 1.01 margins from the edges is covered.
- That edge passes follow the real edge, start at the nearest corner, and leave the other runs just as they were.
- Tidying the rings, which side of a line a corner is on, and that a crossing's point is on its edge and its line.
- The size of the tolerance and what counts as a sliver, and so that a grazed corner doesn't break or make a stroke.
- That links keep out of holes. Beyond what's proved, that takes finding every place where rings meet or part, handing those to the stage that makes the links, and going the right way around a ring.
- That no link follows a seam, which takes finding the seams and handing those on too. Also that a slit with area beside it costs no lift.
- That a straight link keeps out of holes, inside the outline and clear of the margin, and that a link is straight wherever it can be. Also that the setting changes nothing but the links, and makes no run longer.
- That a run's path draws its strokes once each, and in the order that they're listed.
- That adjoining shapes line up, including those with holes and an island in a hole, in both layers, and that an edge which they share is drawn once.
- The cells, that the pen stays down through each, that there are few lifts, and that the nearest run is next.
- Which inputs are refused, and that all others are accepted.

Most of that is compared with a plain model (tests/), on one or several generated polygons whose rings cross, touch and lie along the lines. test/large.stet checks the area covered in large drawings, test/large_margins.stet checks their edge passes and their time, and test/large_links.stet and test/large_seams.stet do that for straight links and seams. test/margin_costs.stet checks that the size of the holes, and the way that a row of them runs, make little difference to the time.
