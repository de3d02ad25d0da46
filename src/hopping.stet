// Chooses each hopper's route, and when it sets off.
part of choreography

// How many ticks later a letter would land, to spend one tick less in flight.
const moving_cost = 2

// How a change looks for routes. Every search first places the hoppers, which gives each one a
// route, and then improves those routes.
//
// - `short` is for phrases of up to 100 characters, and places its hoppers patiently. Placing them
//   briskly would be quicker, but it would change these phrases' pictures, which have to stay the
//   same. At this length the wait is under two seconds.
// - `long` is for longer phrases. It places its hoppers briskly, since dozens may be stuck for
//   good, and it could take minutes to keep trying them all.
// - `crowded` is for a long phrase in which most letters change lines. There are more routes to
//   find, and each takes longer, so it only tries tight corners. It only improves the last to land,
//   which decide how long the change plays. It has a second way along each margin, where letters
//   would otherwise have to queue.
//
// The roundings go from a wide arc to a tight corner, as percentages. A wide one needs more room.
// If `most_improved` is none, every hopper's route is improved.
table Search | placing: Placing | roundings: [Int] | most_improved: Int? | has_outer_margins: Bool {
  short      | :patient         | [80, 60, 40]     | none                | false
  long       | :brisk           | [80, 60, 40]     | none                | false
  crowded    | :brisk           | [40]             | 40                  | true
}

// What to do about hoppers that are stuck, which means that none of their routes is free yet. One
// may come free when others have left their perches. The last resort is to go by the margin.
type Placing =
  | patient  // Keep trying them all, and only send one by the margin when none can be placed.
  | brisk    // Give each `brisk_tries` tries, then one with square corners, and then the margin.

const longest_short_phrase = 100
const brisk_tries = 2

// The rounding that needs least room.
const square_corners = 0

// A first route has to steer around perches that turn out not to be needed, so it can often be
// improved once every hopper has one.
const improving_rounds = 2

// The lines that letters leave, cross or come to, for each 100 letters. A shuffled paragraph has
// about 120, and two blocks that trade places have 200 or more.
const crowded_traffic = 175

fn choose_search(before: Phrase, after: Phrase, line_shift: Int, pairs: [Pair]) -> Search {
  if max(layout.length(before.text), layout.length(after.text)) <= longest_short_phrase {
    return :short
  }

  lines_met = pairs.sum(pair => {
    lines_away = (pair.to.line - line_shift - pair.from.line).abs()
    if lines_away == 0 { 0 } else { lines_away + 1 }
  })

  letter_count = max(before.letters.size, after.letters.size)
  if 100 * lines_met > crowded_traffic * letter_count { :crowded } else { :long }
}

fn Plan.route(edit self, hoppers: [Int]) {
  claim @stage == old @stage and @roles() == (old self).roles()

  nearest_first = hoppers.sorted_by(id => @parts[id].track.at(0).distance(@target(id)))
  match @search.placing {
    :patient => @place_patiently(nearest_first)
    :brisk => @place_briskly(nearest_first)
  }

  for _ in 0..improving_rounds {
    by_landing = hoppers.sorted_by(id => @parts[id].track.end())
    for id in by_landing.last_items(@search.most_improved else hoppers.size) {
      @improve(id, hoppers)
    }
  }
}

fn Plan.place_patiently(edit self, hoppers: [Int]) {
  claim @stage == old @stage and @roles() == (old self).roles()

  var waiting = copy hoppers
  while not waiting.is_empty() {
    count = waiting.size
    waiting = @place_each(waiting, hoppers)
    if waiting.size == count { @send_by_the_margin(waiting.remove(0)) }
  }
}

fn Plan.place_briskly(edit self, hoppers: [Int]) {
  claim @stage == old @stage and @roles() == (old self).roles()

  var waiting = copy hoppers
  for _ in 0..brisk_tries { waiting = @place_each(waiting, hoppers) }
  for id in waiting {
    if not @place(id, hoppers, [square_corners]) { @send_by_the_margin(id) }
  }
}

// Tries once to place each hopper that's waiting, and returns those that are stuck.
fn Plan.place_each(edit self, waiting: [Int], hoppers: [Int]) -> List<Int> {
  claim @stage == old @stage and @roles() == (old self).roles()

  var stuck = List<Int>()
  for id in waiting {
    if not @place(id, hoppers, @search.roundings) { stuck.push(id) }
  }

  stuck
}

// Gives a hopper its first route. Returns false if it's stuck.
fn Plan.place(edit self, id: Int, hoppers: [Int], roundings: [Int]) -> Bool {
  claim @stage == old @stage and @roles() == (old self).roles()

  @retrack(id, @best_track(id, hoppers, roundings, cost_to_beat: traffic.forever) else return false)
  true
}

// Gives a hopper that has a route a better one, if one is free.
fn Plan.improve(edit self, id: Int, hoppers: [Int]) {
  claim @stage == old @stage and @roles() == (old self).roles()

  better = @best_track(id, hoppers, @search.roundings, cost_to_beat: cost(@parts[id].track))
  if better is some(track) { @retrack(id, track) }
}

fn Plan.send_by_the_margin(edit self, id: Int) {
  claim @stage == old @stage and @roles() == (old self).roles()

  rise = @parts[id].track
  corners = routes.by_the_margin(@stage, @parts[id].who.either_box(), rise.at(0), @target(id))
  flight = @soonest(id, motion.through(corners, square_corners), Window { since: rise.end() })
  @retrack(id, rise.followed_by(flight else panic("the margin never clears")))
}

// Returns the free track that costs least, or none if no free track beats that cost.
fn Plan.best_track(self, id: Int, hoppers: [Int], roundings: [Int], cost_to_beat: Int) -> Track? {
  Part { who, track: current, .. } = @parts[id]
  (source, target) = (current.at(0), @target(id))
  var best = Best { track: none, cost: cost_to_beat }
  (taken, rises) = (@other_starts(id, hoppers), @free_rises(id))
  options =
    routes.through_lanes(@stage, who.either_box(), source, target, @search.has_outer_margins)
  for corners in options {
    for rounding in roundings {
      points = motion.through(corners, rounding)
      if best.latest_start(points) < 0 { break }

      // A hopper that ends where it began still has to make way, so it goes by a perch. Otherwise a
      // comma could stand in the line while an apostrophe slid over it.
      if source != target {
        best.consider(@soonest(id, points, Window {
          latest: best.latest_start(points),
          avoiding: taken,
        }))
      }

      for rise in rises {
        var from_perch = copy corners
        from_perch[0] = rise.at(rise.end())
        onward = motion.through(routes.straightened(from_perch), rounding)
        flight =
          @soonest(id, onward, Window { since: rise.end(), latest: best.latest_start(onward) })
        best.consider(flight.map(track => rise.followed_by(track)))
      }
    }
  }

  best.track
}

// The ticks that are too near another hopper's start.
fn Plan.other_starts(self, id: Int, hoppers: [Int]) -> List<Ticks> {
  near = stagger(hoppers.size) - 1
  hoppers.filter(other => other != id).map(other => {
    start = @parts[other].track.start
    Ticks { first: start - near, last: start + near }
  })
}

// A letter that has to make way before its route is free waits just above or below its place.
fn Plan.free_rises(self, id: Int) -> List<Track> {
  Part { who, track, .. } = @parts[id]
  source = track.at(0)
  [-1, 1]
    .map(side => Track {
      start: track.start,
      points: motion.through([source, @stage.below(source, side)], 0),
    })
    .filter(rise => @traffic.is_clear(who, rise))
}

data Best { track: Track?, cost: Int }

fn Best.consider(edit self, option: Track?) {
  if option is some(track) and cost(track) < @cost { self = Best { track, cost: cost(track) } }
}

// A flight that started later than this would cost too much, so the search needn't look further.
fn Best.latest_start(self, points: [Point]) -> Int { @cost - (1 + moving_cost) * (points.size - 1) }

// A good hop lands early, and is brief. Letters that go right should go over, and those that go
// left under, so that they circle each other and seldom meet head on.
fn cost(track: Track) -> Int {
  var moving = 0, against_the_flow = false
  for step in track.start..track.end() {
    (from, to) = (track.at(step), track.at(step + 1))
    if from != to { moving += 1 }
    if (to.x - from.x) * (from.y - track.points[0].y) > 0 { against_the_flow = true }
  }

  track.end()
    + moving_cost * moving
    + (track.points.size - moving) / 4
    + if against_the_flow { 4 } else { 0 }
}
