// The ways that a letter can get from one place in the rows to another.
import ./geometry { Point, Rect }
import ./stage { Stage }

// A route that's sure to be free once the other letters have stopped, since they only ever stop in
// a row or in the lane just above one. It starts from that lane, and goes over the letters that
// wait there, along a margin, and under the target's row.
pub fn by_the_margin(stage: Stage, box: Rect, source: Point, target: Point) -> List<Point> {
  over = stage.below(source, -2)
  under = stage.below(target, 1)
  [left, right] = stage.margins(box)
  x = if source.x + target.x < left + right { left } else { right }
  [stage.below(source, -1), over, Point { x, y: over.y }, Point { x, y: under.y }, under, target]
}
