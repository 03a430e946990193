// Groups the strokes into cells. A cell is a stack of strokes, one on each line, whose left ends
// are linked and whose right ends are too. So it ends wherever the shape splits or rejoins, and a
// pen can go back and forth through it starting from any of its corners.

import ./links { Links }
import ./strokes { End, Strokes }

// Returns each stroke's cell. Cells are numbered from 0, in the order of their lowest strokes.
pub fn find_cells(strokes: Strokes, links: Links) -> List<Size> {
  proved require links.fits(strokes)
  claim result.size == strokes.count()

  var cells = List<Size>(), count = 0
  for stroke in 0..strokes.count() {
    if stroke_below(stroke, strokes, links) is some(below) {
      cells.push(cells[below])
    } else {
      cells.push(count)
      count += 1
    }
  }

  cells
}

// Returns the stroke that's under this one in its cell.
fn stroke_below(stroke: Size, strokes: Strokes, links: Links) -> Size? {
  proved require links.fits(strokes), stroke < strokes.count()
  claim if result is some(below) { below < stroke }

  left = try end_below(End { stroke, side: :left }, strokes, links)
  right = try end_below(End { stroke, side: :right }, strokes, links)
  if left.stroke == right.stroke { left.stroke } else { none }
}

fn end_below(end: End, strokes: Strokes, links: Links) -> End? {
  proved require links.fits(strokes), end.stroke < strokes.count()
  claim if result is some(below) { below.stroke < end.stroke }

  below = try links.follow(strokes, end, :down)
  is_below = below.side == end.side
    and strokes.crossing(below).line == strokes.crossing(end).line - 1
    and links.follow(strokes, below, :up) == end

  if is_below { below } else { none }
}
