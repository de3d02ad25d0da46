// Records where every letter will be and when, and finds when a route is free.
//
// A move starts at a tick, and a letter takes up room during steps. Step n is the time between tick
// n and tick n + 1.
import ./geometry { Point, Rect, Sweep }
import ./motion { Track }

pub const forever = 1 << 40

// A letter that has come to rest is booked until `forever`, so a move that it blocks would seem to
// be free at about that time. This is far short of that, and far beyond any real start.
const last_possible_start = forever / 2

const cell_size = 128

// A route is looked at in passes, each of which takes every eighth step from its end, at one
// offset.
const sampling_order = [0, 4, 2, 6, 1, 5, 3, 7]

// Each of these includes both its ends.
data Steps { first: Int, last: Int }
pub data Ticks { first: Int, last: Int }

// Whether a letter takes up room before its track starts, and after it ends.
pub table Presence | is_there_before: Bool | is_there_after: Bool {
  staying          | true                  | true
  leaving          | true                  | false
  arriving         | false                 | true
}

// The boxes are those of its shapes before and after its change of case.
pub data Traveler { id: Int, first_box: Rect, last_box: Rect, presence: Presence }

pub fn Traveler.either_box(self) -> Rect { @first_box.joined(@last_box) }

data Booking { id: Int, when: Steps, sweep: Sweep }

// A booking is filed under every cell of a grid that it touches.
pub type Traffic { bookings: Map<(Int, Int), List<Booking>>, cells_used: Map<Int, Set<(Int, Int)>> }

pub fn Traffic.new() -> Traffic { Traffic { bookings: Map(), cells_used: Map() } }

// Replaces any track that the traveler had.
pub fn Traffic.book(edit self, who: Traveler, track: Track) {
  if @cells_used.swap_remove(who.id) is some(cells) {
    for cell in cells {
      @bookings.get_or_insert(cell, []).retain(booking => booking.id != who.id)
    }
  }

  if who.presence.is_there_before { @add(who, track, -1, track.start - 1) }
  if who.presence.is_there_after { @add(who, track, track.end(), forever) }
  var step = track.start
  while step < track.end() {
    // A wait is booked in one piece.
    first = step
    while step + 1 < track.end()
        and track.at(step + 1) == track.at(first)
        and track.at(step + 2) == track.at(first)
        and who.box(track, step + 1) == who.box(track, first) {
      step += 1
    }

    @add(who, track, first, step)
    step += 1
  }
}

fn Traffic.add(edit self, who: Traveler, track: Track, first: Int, last: Int) {
  sweep = who.sweep(track, first)
  for cell in cells_under(sweep) {
    @bookings.get_or_insert(cell, [])
      .push(Booking { id: who.id, when: Steps { first, last }, sweep })
    _ = @cells_used.get_or_insert(who.id, Set()).add(cell)
  }
}

// When a move may start. The traveler waits at its first point from the tick `since`, unless it's
// arriving, and doesn't start at the ticks in `avoiding`.
pub data Window { since: Int = 0, latest: Int = last_possible_start, avoiding: [Ticks] = [] }

// Returns the first tick at which the traveler can follow the points and then stay at the last one.
// It takes its second shape at the point numbered `case_change`.
pub fn Traffic.first_free_start(
  self,
  who: Traveler,
  points: [Point],
  case_change: Int,
  window: Window,
) -> Int? {
  var starts = Starts { first: window.since, last: min(window.latest, last_possible_start) }
  if who.presence.is_there_before {
    waiting = moving(who.first_box, points[0], points[0])
    for busy in @busy_times(who, waiting, Steps { first: window.since, last: forever }) {
      starts.rule_out(Ticks { first: busy.first + 1, last: forever })
    }
  }

  steps = points.size - 1
  staying = moving(who.last_box, points[steps], points[steps])
  for busy in @busy_times(who, staying, Steps { first: starts.first + steps, last: forever }) {
    starts.rule_out(Ticks { first: 0, last: busy.last - steps })
  }

  for ticks in window.avoiding { starts.rule_out(ticks) }

  // Most routes are hopeless, and a few steps from all along the way usually show that.
  for offset in sampling_order {
    for back in offset..steps by sampling_order.size {
      if starts.is_empty() { return none }
      step = steps - 1 - back
      box = if step < case_change { who.first_box } else { who.last_box }
      during = Steps { first: starts.first + step, last: starts.last + step }
      for busy in @busy_times(who, moving(box, points[step], points[step + 1]), during) {
        starts.rule_out(Ticks { first: busy.first - step, last: busy.last - step })
      }
    }
  }

  if starts.is_empty() { none } else { starts.first }
}

// The ticks at which a move could still start: `first`, `last`, and those between that aren't out.
data Starts { first: Int, last: Int, is_out: List<Bool> = [] }

fn Starts.is_empty(self) -> Bool { @first > @last }

fn Starts.rule_out(edit self, ticks: Ticks) {
  if ticks.last < @first or ticks.first > @last { return }
  if ticks.last >= @last {
    @last = ticks.first - 1
    while @is_out.get(@last) == true { @last -= 1 }
  } else if ticks.first <= @first {
    @first = ticks.last + 1
    while @is_out.get(@first) == true { @first += 1 }
  } else {
    @is_out.grow_to(ticks.last + 1, false)
    @is_out[ticks.first..ticks.last + 1].fill(true)
  }
}

// Whether the way is clear from the track's start to its end. It doesn't look before or after.
pub fn Traffic.is_clear(self, who: Traveler, track: Track) -> Bool {
  for step in track.start..track.end() {
    times = @busy_times(who, who.sweep(track, step), Steps { first: step, last: step })
    if not times.is_empty() { return false }
  }

  true
}

// The times at which this one step would meet another letter. Each is at least partly `during`.
fn Traffic.busy_times(self, who: Traveler, sweep: Sweep, during: Steps) -> List<Steps> {
  var times = List<Steps>()
  for cell in cells_under(sweep) {
    bookings = @bookings.get(cell) else continue
    for booking in bookings {
      if booking.when.last < during.first or booking.when.first > during.last { continue }
      if booking.id != who.id and not geometry.stay_apart(sweep, booking.sweep) {
        times.push(booking.when)
      }
    }
  }

  times
}

fn Traveler.box(self, track: Track, step: Int) -> Rect {
  if track.has_changed_case(step) { @last_box } else { @first_box }
}

fn Traveler.sweep(self, track: Track, step: Int) -> Sweep {
  moving(@box(track, step), track.at(step), track.at(step + 1))
}

fn moving(box: Rect, from: Point, to: Point) -> Sweep {
  Sweep { from: box.placed(from), to: box.placed(to) }
}

fn cells_under(sweep: Sweep) -> List<(Int, Int)> {
  area = sweep.from.joined(sweep.to)
  var cells = List<(Int, Int)>()
  for x in area.left.floor_div(cell_size)..=area.right.floor_div(cell_size) {
    for y in area.top.floor_div(cell_size)..=area.bottom.floor_div(cell_size) { cells.push((x, y)) }
  }

  cells
}
