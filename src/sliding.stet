// Chooses the order in which the kept letters slide, and where each one changes its case.
part of choreography

// The kept letters stay in order, so the way clears for each if those in front of it go first. One
// that only shrinks needs no room, and goes before them all. One that grows on both sides goes
// last.
fn sliding_order(pair: Pair) -> (Int, Int) {
  (from, to) = (pair.from.place(), pair.to.place())
  (needs_left, needs_right) = (to.left < from.left, to.right > from.right)
  growth = if needs_left == needs_right { (to.width() - from.width()).sign() } else { 0 }
  (growth, if needs_right { -pair.from.x } else { pair.from.x })
}

fn Plan.soonest_slide(self, id: Int) -> Track? {
  Part { who, first, last, track, .. } = @parts[id]
  points = motion.through([track.at(0), @target(id)], 0)
  if first == last { return @soonest(id, points, Window {}) }

  // With a pause at each end, it can change case while it stands there, and even if it doesn't
  // move.
  paused = [points[0]] + points + [points[points.size - 1]]
  case_change = roomiest_case_change(who, paused)
  start = try @traffic.first_free_start(who, paused, case_change, Window {})
  Track { start, points: paused, case_change }
}

// Of the points where both shapes stick out least, returns the one that's nearest halfway. It's
// never farther than the gap between two letters, so the neighbors don't have to make extra room.
fn roomiest_case_change(who: Traveler, points: [Point]) -> Int {
  steps = points.size - 1
  List
      .filled_by(steps - 1, at => at + 1)
      .min_by(at => (overhang(who, points, at), (2 * at - steps).abs()))
    else panic("a slide has no pauses")
}

// How far a slider that changes case here would reach past its old place and its new one.
fn overhang(who: Traveler, points: [Point], case_change: Int) -> Int {
  room = who.first_box.placed(points[0]).joined(who.last_box.placed(points[points.size - 1]))
  needed = who.either_box().placed(points[case_change])
  max(0, max(room.left - needed.left, needed.right - room.right))
}
