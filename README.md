# hatching
This Stet package covers polygons with evenly spaced lines, for a pen plotter, a mower or a section drawing. You give it polygons with holes, a spacing and an angle. It returns back-and-forth paths that keep out of the holes and need few pen lifts, in the order to draw them. It can also cross the lines, keep a margin from the edge, and finish with a pass around that edge.

## Terms
- A **ring** is a list of corners that closes on itself. A polygon has one ring for its outline, and one for each hole.
- A polygon's **shape** is what's inside its outline and outside its holes. Its **area** is the part that gets filled, which is the whole shape unless you ask for a margin.
- A **stroke** is a stretch of one of the lines that's inside the area.
- A **link** takes the pen from the end of one stroke to the start of the next, along the area's edge.
- A **run** is all that's drawn between putting the pen down and lifting it. The move from one run to the next is **travel**.
- A **cell** is a stack of strokes on neighboring lines, which the pen draws back and forth without lifting. It ends where the area splits or rejoins, as it does below and above a hole.
- An **edge pass** is a run that goes once around a loop of the area's edge.
- A **seam** is a stretch of edge with area on neither side, such as a whisker with no width, or the slit that joins a pond to its island.

## An example
In your project's folder, run `stet add PATH/TO/THIS/FOLDER plot/hatching`. That may take a minute and a half, since it proves the package's indexes and sums again, and your first `stet prove` or release may take another half a minute. Then save this as lawn.stet:

```stet
import plot/hatching { Polygon, Settings, hatch, point }

fn main() {
  lawn = Polygon {
    outline: [point(0.0, 0.0), point(9.0, 0.0), point(9.0, 6.0), point(0.0, 6.0)],
    holes: [[point(3.0, 1.5), point(5.0, 1.5), point(5.0, 3.5), point(3.0, 3.5)]],
  }

  result = hatch([lawn], Settings { spacing: 1.0 })
  for run in result.runs {
    Console.print(run.points.map(each => "{each.x},{each.y}").join(" "))
  }

  Console.print("{result.drawn_length} drawn, {result.travel_length.to_fixed(1)} of travel")
}
```

`stet run lawn.stet` prints two runs. The first goes up the lawn on the left of the hole, and the second fills in what's on its right.

```text
0,0 9,0 9,1 0,1 0,2 3,2 3,3 0,3 0,4 9,4 9,5 0,5
5,3 9,3 9,2 5,2
56 drawn, 5.4 of travel
```

To see a picture of some larger drawings, run `stet run demo/main.stet > demo.svg` in this folder.

## Settings and results
| Setting | What it is |
|-|-|
| `spacing` | The distance between lines, in the same unit as the points. |
| `angle` | Their direction, in degrees from the x axis toward the y axis. The default is 0. |
| `origin` | A point that one line passes through. The default is (0, 0). Shapes with the same settings line up, even in separate calls. |
| `cross_angle` | The direction of a second set of lines, for crossed strokes. There's none by default. |
| `margin` | How far to keep from every edge of a polygon, such as half the width of the pen or the blade. The default is 0. |
| `edge_pass` | Whether to finish with an edge pass around each loop of the area's edge. The default is false. |
| `straight_links` | Whether a link is one straight step from the end of a stroke to the start of the next, without the corners between. A link still follows the edge if that step would enter a hole, leave the outline or come within the margin. The default is false. |

`hatch` returns the `runs` in drawing order, with their total `drawn_length` and `travel_length`. Each run has:

| Field | What it is |
|-|-|
| `points` | The path to follow with the pen down: strokes, and the links between them. |
| `strokes` | Just the strokes, each with its `from`, `to`, `line` and `cell`. A section drawing would use these. An edge pass has none. |
| `polygon` | The index of the polygon that it fills. |
| `layer` | `:main` for the lines at `angle`, `:cross` for those at `cross_angle`, or `:edge` for an edge pass. |
| `drawn_length`, `travel_length` | The length of `points`, and the distance from the end of the run before. |

It fails with a `Problem` if a number isn't finite, a coordinate, the spacing or the margin is beyond 1e100, the spacing is below 1e-100, the margin is negative, or the two angles give the same lines. It also fails if a point or the origin is over 10 billion spacings from zero, where floats can't space lines evenly.

## What to expect
- Rings may run either way. Holes may touch or overlap each other and the outline.
- Each polygon is filled by itself, so an island in a hole is just another polygon.
- Strokes and links go right up to the area's edge. Beside a straight edge of the polygon, that's at exactly the margin. Around a corner it's an arc of straight steps, which are up to 1% of the margin farther out.
- A neck or a gap no wider than twice the margin closes, so the area may be in pieces, or be empty. The lines don't move.
- No link follows a seam, so the pen lifts instead. A link may follow a slit that has area beside it.
- Edge passes come after all other runs, and don't change them. Each starts and ends at its corner that's nearest the pen. Holes that overlap are gone around as one.
- Straight links change nothing but the links and the drawn lengths. They take a round outline of 20,000 corners and 200 strokes from 9,763 points to 400. Links along a round hole or across a dent keep their corners, so the setting may save little on an outline that's shaky, or rounded off to a few decimals.
- Pen lifts and travel are kept low by greedy searches, and aren't always the least possible. With no margin, each place where two rings meet or part may cost a lift, and so may each seam.

## What to watch out for
- **Travel may cross a hole or the margin.** It's a straight line with the pen up.
- **A hole that goes around twice is filled.** A ring encloses what's inside it an odd number of times.
- **A hole of one or two points is ignored, and gets no margin.** Give a post as a tiny triangle, and a fence as three points in a line, such as (5, 0), (5, 2), (5, 4). If the fence bends, list its corners out and back, as A, B, C, B. Those have next to no width, but a margin keeps the pen away from them as from any other edge.
- **Part of a stroke may be drawn twice.** Where the edge lies along a line, a link may go over that line's stroke.
- **Nothing limits the number of strokes,** so check a spacing that comes from a user.

## Time and memory
These are rough figures for large drawings.

| Drawing | Cost |
|-|-|
| A million strokes, with straight links or without | 1 second and 300 MB |
| A million corners, with no margin | 0.3 seconds, and 1 more with straight links |
| 100,000 holes, with no margin | 1 second, and 2 to 3 more with straight links |
| A margin of any size around 10,000 holes of 16 corners | 1 second and 120 MB |
| A margin around 100,000 such holes in a row, whichever way it runs | 8 seconds and 1 GB |
| A margin inside an outline of 20,000 corners | 0.1 seconds if it's smooth, and 2 if it's shaky |
| A margin around the cloud of points that a pause leaves in a recorded outline | 1 second for every 8,000 points |

Four kinds of drawing are slow for their size.
- **Holes whose bounding boxes overlap** are compared pair by pair. 2,000 long, slanting slots take a second and 8,000 take ten, and 1,000 concentric arcs of 200 corners take four.
- **Long edges whose bounding boxes overlap** slow a margin or an edge pass, even in one ring. The edge pass around a star of 5,000 long spikes takes half a second. With 20,000 it takes ten, and a thin margin takes 16.
- **Links along edges that coincide** are slow with no margin. A hole of 500,000 corners that's given twice takes 3 seconds, and 20,000 long slits that nearly meet in one place take 5.
- **A hole that's smaller than the margin** takes about 25 times as long if its ring touches or crosses itself, or has hundreds of jagged corners.

## What's proved
The proofs cover what's done with the edges, crossings and strokes that are *found*. Finding them in the right places is geometry in floats, which is only tested. **So keeping out of holes is only partly proved, and with a margin, or for a straight link, it's only tested.**

These hold of whatever `hatch` returns. src/rules.stet has their exact terms.
- **Each stroke that's found is in exactly one run,** with its ends and its line. The runs have no others.
- **The pen only draws strokes and links,** until the edge passes. A run's path has each of its strokes, and every other step is along an edge of its polygon, or with a margin, of its area. With straight links, a step may instead go from the end of one stroke to the start of the next.
- **Each loop that's found around an area gets one edge pass,** if those are asked for, and there are no others. A pass goes through the loop's corners in turn, ends where it starts, and has no strokes. Passes come after all other runs.
- **The lengths are those of the runs,** to the last bit, and so are their totals.

Each of these holds of one stage inside `hatch`. A *crossing* is where an edge was found to meet a line. With a margin, "the outline" means all of the area's loops, including those around holes.
- **No crossing is missed or made up.** On a line that meets the outline, an edge has one crossing if just one of its corners is above the line, and otherwise none. So a line that goes into a ring always comes out again, however it meets the corners.
- **Going by the crossings, strokes keep out of holes, and cover the rest once.** A place on a line is in one stroke if it's inside the outline and outside every hole, and otherwise in none. That leaves out places between two crossings that differ only by rounding, and lets a sliver between two edges that coincide go undrawn.
- **With no margin, two strokes are only linked if there's a clear way between them along one ring.** A way is clear if no other ring was found to meet it or part from it, and no seam was found on it. That the link then goes that way around the ring is only tested.
- **Straightening a link keeps its ends, and never adds a point.** It either leaves the link as it was, or makes it one step. Which of those it does is only tested.

Given enough memory, `hatch` always ends, and no index or sum in it can go out of range. It has one panic, for a line's number that's too large, which is checked on every call. Refusing a spacing that's too fine should rule that out, but this is only tested. The proofs take std's claims as given.

## What's only tested
- The lines have the spacing, angle and origin that you asked for.
- The area and its loops are found in the right places. So with a margin, it's only tested that **nothing is drawn in a hole, outside the outline or nearer than the margin,** and that all that's over 1.01 margins from the edges is covered.
- Edge passes follow the real edge, start at the nearest corner, and leave the other runs just as they were.
- Repeated corners are left out, each corner is put on the right side of a line, and a crossing's point is on its edge and its line.
- The allowance for rounding has the right size, and only slivers go undrawn. So a corner that a line grazes doesn't break or make a stroke.
- Links keep out of holes. Beyond what's proved, that takes finding every place where rings meet or part, handing those to the stage that makes the links, and going the right way around a ring.
- No link follows a seam, which takes finding the seams and handing those on too. A slit with area beside it costs no lift.
- A straight link keeps out of holes, inside the outline and clear of the margin, and a link is straight wherever it can be. The setting changes nothing but the links, and makes no run longer.
- A run's path draws its strokes once each, and in the order that they're listed.
- Adjoining shapes line up in both layers, even with holes or an island in a hole, and an edge that they share is drawn once.
- The cells are right, the pen stays down through each, there are few lifts, and the nearest run is next.
- The inputs that are listed above are refused, and all others are accepted.

Most of that is compared with a slow, plain model, on generated polygons whose rings cross, touch and lie along the lines.

## Working on the package
Check a change with `stet prove --thorough`, and then `stet test --thorough --scripts`. NOTES.md has the rules that it has to keep.

| Where | What it holds |
|-|-|
| hatching.stet | The public types and `hatch`. Start at `work_for`, which takes one polygon from its area to its strokes, a plan for the pen, and its runs. |
| src/ | A module for each stage, with its tests beside it. tolerances.stet explains the allowances for rounding, and shapes.tests has shapes for any test to use. |
| tests/ | Tests of the whole package. They share the model in model.tests, the generated polygons in awkward.tests, and the checks in checks.tests. |
| test/ | Scripts that check the answers and the times for large drawings. They share what's in test/support/. |

The spec functions, src/rules.stet, the model and the tests' own geometry repeat the code on purpose, to check it. Don't merge them with it.
