fn square(id: Int, presence: Presence = :staying) -> Traveler {
  Traveler { id, box: Rect { left: 0, top: 0, right: 100, bottom: 100 }, presence }
}

// Few places, so that tracks often cross.
type Coordinate = Int where -2 <= it <= 2
type Place = (Coordinate, Coordinate)
type Tick = Int where 0 <= it <= 6

fn points_of(places: [Place]) -> List<Point> {
  places.map(((x, y)) => Point { x: 70 * x, y: 110 * y })
}

// Looks at every step in turn, until well after both letters have stopped.
fn is_free(mine: Track, since: Int, theirs: Track, presence: Presence) -> Bool {
  for step in since..40 {
    is_there = (presence.is_there_before or step >= theirs.start)
      and (presence.is_there_after or step < theirs.end())
    a = square(0).sweep(mine.at(step), mine.at(step + 1))
    b = square(1).sweep(theirs.at(step), theirs.at(step + 1))
    if is_there and not geometry.stay_apart(a, b) { return false }
  }

  true
}

test "the start is the first that works, if any does" (
  route: [Place; 3],
  since: Tick,
  other: [Place; 4],
  other_start: Tick,
  presence: Presence,
) {
  theirs = Track { start: other_start, points: points_of(other) }
  var traffic = Traffic()
  traffic.book(square(1), Track.still(points_of(route)[2]))  // The next line replaces this.
  traffic.book(square(1, presence), theirs)
  traffic.book(square(0), Track.still(points_of(route)[1]))  // A letter isn't in its own way.

  points = points_of(route)
  expected = List
    .filled_by(20, delay => since + delay)
    .first_where(start => is_free(Track { start, points }, since, theirs, presence))
  expect traffic.first_free_start(square(0), points, Window { since }) == expected
}

test "a start can be put off, kept away from some ticks, or given a deadline" {
  points = points_of([(0, 0), (1, 0)])
  avoiding = [Span { first: 5, last: 6 }, Span { first: 2, last: 4 }, Span { first: 8, last: 9 }]
  expect Traffic().first_free_start(square(0), points, Window { since: 3, latest: 7, avoiding })
    == 7
  expect Traffic().first_free_start(square(0), points, Window { since: 3, latest: 6, avoiding })
    is none
}
