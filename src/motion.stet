// Turns a route into a position for every tick.
import ./geometry { Point }

// The letter waits at its first point until `start`, and stays at its last one afterward. If it
// has two shapes, it takes the second at the point numbered `case_change`.
pub data Track { start: Int, points: List<Point>, case_change: Int? = none }
  where start >= 0, points.size > 0

pub fn Track.still(at: Point) -> Track { Track { start: 0, points: [at] } }

pub fn Track.end(self) -> Int { @start + @points.size - 1 }

pub fn Track.at(self, tick: Int) -> Point { @points[(tick - @start).clamp(0, @points.size - 1)] }

pub fn Track.has_changed_case(self, tick: Int) -> Bool {
  @case_change is some(point) and tick - @start >= point
}

// Waits at the end of this track until `next` starts from there.
pub fn Track.followed_by(self, next: Track) -> Track {
  require next.start >= @end(), @case_change is none

  waited = List.filled_by(next.start - @start, step => @at(@start + step))
  Track {
    start: @start,
    points: waited + next.points,
    case_change: next.case_change.map(point => waited.size + point),
  }
}

// One straight part of a route.
data Leg { from: Point, to: Point, start: Int, ticks: Int }

// How far the leg has moved the letter by this tick. It speeds up and slows down smoothly.
fn Leg.progress(self, tick: Int) -> Point {
  claim if @ticks > 0 and tick <= @start { result.x == 0 and result.y == 0 }
  claim if @ticks > 0 and tick >= @start + @ticks {
    result.x == @to.x - @from.x and result.y == @to.y - @from.y
  }

  (x, y) = (@to.x - @from.x, @to.y - @from.y)
  if tick <= @start { return Point { x: 0, y: 0 } }
  if tick >= @start + @ticks { return Point { x, y } }

  // For a long leg, the distance times the cube of the time doesn't fit in an Int.
  (done, ticks) = (i128(tick - @start), i128(@ticks))
  part = done * done * (3 * ticks - 2 * done)
  whole = ticks * ticks * ticks
  Point { x: Int((x * part).floor_div(whole)), y: Int((y * part).floor_div(whole)) }
}

// Each leg begins while `rounding` percent of the one before is still to go, which curves the
// corner. With 0, the letter stops at every corner, and never leaves the straight lines.
pub fn through(corners: [Point], rounding: Int) -> List<Point> {
  require corners.size > 0, 0 <= rounding < 100

  var legs = List<Leg>()
  for at in 1..corners.size {
    (from, to) = (corners[at - 1], corners[at])
    if from == to { continue }
    ticks = travel_ticks(from.distance(to))
    start =
      legs.last().map(last => last.start + last.ticks - min(last.ticks, ticks) * rounding / 100)
    legs.push(Leg { from, to, start: start else 0, ticks })
  }

  follow(corners[0], legs)
}

// Goes straight there in the time that's given.
pub fn glide(from: Point, to: Point, ticks: Int) -> List<Point> {
  require ticks > 0
  claim result.size == ticks + 1 and result[0] == from and result[ticks] == to

  leg = Leg { from, to, start: 0, ticks }
  List.filled_by(ticks + 1, tick => {
    moved = leg.progress(tick)
    Point { x: from.x + moved.x, y: from.y + moved.y }
  })
}

// A longer leg is taken faster, so that a short one isn't a twitch and a long one doesn't drag.
fn travel_ticks(distance: Int) -> Int { 4 + distance.isqrt() * 2 / 3 + distance / 250 }

fn follow(origin: Point, legs: [Leg]) -> List<Point> {
  last_tick = legs.map(leg => leg.start + leg.ticks).max() else 0
  List.filled_by(last_tick + 1, tick => {
    var at = origin
    for leg in legs {
      moved = leg.progress(tick)
      at = Point { x: at.x + moved.x, y: at.y + moved.y }
    }

    at
  })
}
