// The ways that a letter can get from one place in the rows to another.
import ./geometry { Point, Rect }
import ./stage { Stage }

// How many places between the margins are tried for crossing the rows.
const crossing_count = 8

// Returns the corners of each route that leaves the source for a nearby lane, and comes to the
// target from one. If those lanes differ, the route goes straight up or down between them. An
// outer margin is far enough beyond the usual one for two letters to pass.
pub fn through_lanes(
  stage: Stage,
  box: Rect,
  source: Point,
  target: Point,
  has_outer_margins: Bool,
) -> List<List<Point>> {
  [left, right] = stage.margins(box)
  var crossings = List.filled_by(
    crossing_count + 2,
    i => left + (right - left) * i / (crossing_count + 1),
  ) + [source.x, target.x]
  if has_outer_margins { crossings.extend([left - stage.lane, right + stage.lane]) }
  nearby = [-1, 1, -2, 2]
  var routes = Set<List<Point>>()
  for exit in nearby.map(lanes => stage.below(source, lanes)) {
    for entry in nearby.map(lanes => stage.below(target, lanes)) {
      if exit.y == entry.y {
        _ = routes.add(straightened([source, exit, entry, target]))
      } else if source.y != target.y {
        for x in crossings {
          _ = routes.add(straightened([
            source,
            exit,
            Point { x, y: exit.y },
            Point { x, y: entry.y },
            entry,
            target,
          ]))
        }
      }
    }
  }

  routes.keys().sorted_by(corners => length(corners))
}

// Leaves out each corner that's in line with its neighbors.
pub fn straightened(corners: [Point]) -> List<Point> {
  var kept = List<Point>()
  for next in corners {
    while kept is [.., a, b] and (a.x == b.x == next.x or a.y == b.y == next.y) { _ = kept.pop() }
    kept.push(next)
  }

  kept
}

fn length(corners: [Point]) -> Int {
  List.filled_by(corners.size - 1, i => corners[i].distance(corners[i + 1])).sum()
}

// A route that's sure to be free once the other letters have stopped, since they only ever stop in
// a row or in the lane just above one. It starts from that lane, and goes over the letters that
// wait there, along a margin, and under the target's row.
pub fn by_the_margin(stage: Stage, box: Rect, source: Point, target: Point) -> List<Point> {
  over = stage.below(source, -2)
  under = stage.below(target, 1)
  [left, right] = stage.margins(box)
  x = if source.x + target.x < left + right { left } else { right }
  [stage.below(source, -1), over, Point { x, y: over.y }, Point { x, y: under.y }, under, target]
}
