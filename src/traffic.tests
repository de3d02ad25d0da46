const full_box = Rect { left: 0, top: 0, right: 100, bottom: 100 }

table Growth | first_width: Int | last_width: Int {
  steady     | 100              | 100
  growing    | 60               | 150
  shrinking  | 150              | 60
}

fn square(id: Int, presence: Presence = :staying, growth: Growth = :steady) -> Traveler {
  Traveler {
    id,
    first_box: Rect { ..full_box, right: growth.first_width },
    last_box: Rect { ..full_box, right: growth.last_width },
    presence,
  }
}

// Few places, so that tracks often cross.
type Coordinate = Int where -2 <= it <= 2
type Place = (Coordinate, Coordinate)
type Tick = Int where 0 <= it <= 6
type CaseChange = Int where 1 <= it <= 2

fn points_of(places: [Place]) -> List<Point> {
  places.map(((x, y)) => Point { x: 70 * x, y: 110 * y })
}

// Looks at every step in turn, until well after both letters have stopped.
fn is_free(me: Traveler, mine: Track, since: Int, them: Traveler, theirs: Track) -> Bool {
  presence = them.presence
  for step in since..40 {
    is_there = (presence.is_there_before or step >= theirs.start)
      and (presence.is_there_after or step < theirs.end())
    a = me.sweep(mine, step)
    b = them.sweep(theirs, step)
    if is_there and not geometry.stay_apart(a, b) { return false }
  }

  true
}

test "the start is the first that works, if any does" (
  route: [Place; 3],
  since: Tick,
  other: [Place; 4],
  other_start: Tick,
  presence: Presence,
  case_change: CaseChange,
  other_case_change: CaseChange,
) {
  me = square(0, :staying, each(Growth.all))
  them = square(1, presence, each(Growth.all))
  theirs = Track { start: other_start, points: points_of(other), case_change: other_case_change }
  var traffic = Traffic()
  traffic.book(square(1), Track.still(points_of(route)[2]))  // The next line replaces this.
  traffic.book(them, theirs)
  traffic.book(square(0), Track.still(points_of(route)[1]))  // A letter isn't in its own way.

  points = points_of(route)
  expected = List
    .filled_by(20, delay => since + delay)
    .first_where(start => is_free(me, Track { start, points, case_change }, since, them, theirs))
  expect traffic.first_free_start(me, points, case_change, Window { since }) == expected
}

test "a start can be put off, kept away from some ticks, or given a deadline" {
  points = points_of([(0, 0), (1, 0)])
  avoiding = [Ticks { first: 5, last: 6 }, Ticks { first: 2, last: 4 }, Ticks { first: 8, last: 9 }]
  expect Traffic().first_free_start(square(0), points, 1, Window { since: 3, latest: 7, avoiding })
    == 7
  expect Traffic().first_free_start(square(0), points, 1, Window { since: 3, latest: 6, avoiding })
    is none
}

test "a letter that shrinks while it waits makes room from that tick on" {
  var traffic = Traffic()
  wait = Track {
    start: 2,
    points: points_of([(0, 0), (0, 0), (0, 0), (0, 0), (0, 0)]),
    case_change: 3,
  }

  traffic.book(square(1, :staying, :shrinking), wait)
  points = points_of([(1, 0), (1, 0)])
  expect traffic.first_free_start(square(0, :arriving), points, 1, Window {}) == 5
}

type Start = Int where 0 <= it <= 20

test "the starts that are left begin at the first tick that no span has" (
  first: Start,
  last: Start,
  spans: List<(Start, Tick)>,
) {
  var starts = Starts { first, last }, left = List.filled_by(21, tick => tick)
  left.retain(tick => first <= tick <= last)
  for (from, length) in spans {
    starts.rule_out(Ticks { first: from, last: from + length })
    left.retain(tick => not (from <= tick <= from + length))
    expect starts.is_empty() == left.is_empty()
    expect left.is_empty() or (left.first() == starts.first and left.last() == starts.last)
  }
}

test "a letter in the way is found at any step of a long route" {
  points = List.filled_by(21, at => Point { x: 200 * at, y: 0 })
  step = each(0..20)
  var traffic = Traffic()
  between = Point { x: 200 * step + 100, y: 0 }
  traffic.book(square(1, :leaving), Track { start: 30, points: [between] })
  expect traffic.first_free_start(square(0), points, 1, Window {}) == 30 - step
}
