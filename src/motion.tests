fn point(x: Int, y: Int) -> Point { Point { x, y } }

fn hop() -> List<Point> {
  [point(0, 0), point(0, -100), point(300, -100), point(300, 0)]
}

test "a route begins and ends exactly at its ends" (first: (i16, i16), rest: List<(i16, i16)>) {
  corners = ([first].map(pair => pair) + rest).map(((x, y)) => point(x, y))
  points = through(corners, each(0, 40, 99))
  expect points.first() == corners.first() and points.last() == corners.last()
}

test "without rounding, every step is along one of the legs" {
  points = through(hop(), 0)
  expect points.all(at => at.x == 0 or at.x == 300 or at.y == -100)
  for i in 1..points.size {
    expect points[i].x == points[i - 1].x or points[i].y == points[i - 1].y
  }
}

test "rounding cuts the corners, and saves time" {
  expect not through(hop(), 60).has(point(0, -100))
  expect through(hop(), 60).size < through(hop(), 0).size
}

test "a track waits before, between and after its moves" {
  track = Track { start: 2, points: [point(0, 0), point(1, 0)] }.followed_by(Track {
    start: 5,
    points: [point(1, 0), point(2, 0)],
  })

  expect List.filled_by(8, tick => track.at(tick).x) == [0, 0, 0, 1, 1, 1, 2, 2]
  expect track.end() == 6
}

// These distances go well beyond any that a command line can ask for.
test "a leg of any length only goes forward, and never past its end" (x: i32, y: i32, when: u16) {
  (from, to) = (point(0, 0), point(x, y))
  leg = Leg { from, to, start: 0, ticks: travel_ticks(from.distance(to)) }
  tick = leg.ticks * Int(when) / Int(u16.max_value())
  (now, next) = (leg.progress(tick), leg.progress(tick + 1))
  expect from.distance(now) + now.distance(next) + next.distance(to) == from.distance(to)
}

test "a change of case keeps its time when its track follows another" {
  (here, there) = (Point { x: 0, y: 0 }, Point { x: 9, y: 0 })
  rise = Track { start: 1, points: [there, here] }
  track = rise.followed_by(Track { start: 5, points: [here, here, there], case_change: 1 })
  expect not rise.has_changed_case(9)
    and not track.has_changed_case(5)
    and track.has_changed_case(6)
}
