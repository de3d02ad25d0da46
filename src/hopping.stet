// Chooses each hopper's route, and when it sets off.
part of choreography

// How many ticks later a letter would land, to spend one tick less in flight.
const moving_cost = 2

// The first round has to steer around perches that turn out not to be needed, so later ones improve
// it.
const round_count = 3

// How a change looks for routes. The roundings go from a wide arc to a tight turn, as percentages.
// A wide one needs more room.
//
// A crowd has more routes to find, and each takes longer, so it only tries tight turns, and only
// improves the last to land. It gets a second way along each margin, where it would have to queue.
table Search | roundings: List<Int> | most_improved: Int? | has_outer_margins: Bool {
  short      | [80, 60, 40]         | none                | false
  long       | [80, 60, 40]         | none                | false
  crowded    | [40]                 | 40                  | true
}

// Up to this many characters, a search that never gives up is quick enough.
const longest_short_phrase = 100

// The lines that letters leave, cross or come to, for each 100 letters. A shuffled paragraph has
// about 120, and two blocks that trade places have 200 or more.
const crowded_traffic = 175

fn choose_search(before: Phrase, after: Phrase, line_shift: Int, pairs: [Pair]) -> Search {
  if max(layout.length(before.text), layout.length(after.text)) <= longest_short_phrase {
    return :short
  }

  lines_met = pairs.sum(pair => {
    lines_away = (pair.to.line - line_shift - pair.from.line).abs()
    if lines_away == 0 { 0 } else { lines_away + 1 }
  })

  letter_count = max(before.letters.size, after.letters.size)
  if 100 * lines_met > crowded_traffic * letter_count { :crowded } else { :long }
}

fn Plan.route(edit self, hoppers: [Int]) {
  claim @stage == old @stage and @roles() == (old self).roles()

  // A letter that has no route yet may get one when others have left their perches.
  var waiting = hoppers.sorted_by(id => @parts[id].track.at(0).distance(@target(id)))
  if @search is :short {
    while not waiting.is_empty() {
      count = waiting.size
      waiting = @try_each(waiting, hoppers)
      if waiting.size == count { @send_by_the_margin(waiting.remove(0)) }
    }
  } else {
    // Dozens may be stuck for good, so each gets just two tries, and then one with square corners.
    for _ in 0..2 { waiting = @try_each(waiting, hoppers) }
    for id in waiting {
      if not @improve(id, hoppers, [0]) { @send_by_the_margin(id) }
    }
  }

  for _ in 1..round_count {
    by_landing = hoppers.sorted_by(id => @parts[id].track.end())
    _ = @try_each(by_landing.last_items(@search.most_improved else hoppers.size), hoppers)
  }
}

// Improves each of the `ids` in turn, and returns those that it couldn't.
fn Plan.try_each(edit self, ids: [Int], hoppers: [Int]) -> List<Int> {
  claim @stage == old @stage and @roles() == (old self).roles()

  var stuck = List<Int>()
  for id in ids {
    if not @improve(id, hoppers, @search.roundings) { stuck.push(id) }
  }

  stuck
}

fn Plan.send_by_the_margin(edit self, id: Int) {
  claim @stage == old @stage and @roles() == (old self).roles()

  rise = @parts[id].track
  corners = routes.by_the_margin(@stage, @parts[id].who.either_box(), rise.at(0), @target(id))
  flight = @soonest(id, motion.through(corners, 0), Window { since: rise.end() })
  @retrack(id, rise.followed_by(flight else panic("the margin never clears")))
}

// Gives the hopper the best track that's free. Returns false if none is better than the one it has.
fn Plan.improve(edit self, id: Int, hoppers: [Int], roundings: [Int]) -> Bool {
  claim @stage == old @stage and @roles() == (old self).roles()

  Part { who, track: current, .. } = @parts[id]
  (source, target) = (current.at(0), @target(id))
  has_route = current.at(current.end()) == target
  var best = Best { track: none, cost: if has_route { cost(current) } else { traffic.forever } }
  (taken, rises) = (@other_starts(id, hoppers), @free_rises(id))
  options =
    routes.through_lanes(@stage, who.either_box(), source, target, @search.has_outer_margins)
  for corners in options {
    for rounding in roundings {
      points = motion.through(corners, rounding)
      if best.latest_start(points) < 0 { break }

      // A hopper that ends where it began still has to make way, so it goes by a perch. Otherwise a
      // comma could stand in the line while an apostrophe slid over it.
      if source != target {
        best.consider(@soonest(id, points, Window {
          latest: best.latest_start(points),
          avoiding: taken,
        }))
      }

      for rise in rises {
        var from_perch = copy corners
        from_perch[0] = rise.at(rise.end())
        onward = motion.through(routes.straightened(from_perch), rounding)
        flight =
          @soonest(id, onward, Window { since: rise.end(), latest: best.latest_start(onward) })
        best.consider(flight.map(track => rise.followed_by(track)))
      }
    }
  }

  @retrack(id, best.track else return false)
  true
}

// The ticks that are too near another hopper's start.
fn Plan.other_starts(self, id: Int, hoppers: [Int]) -> List<Span> {
  near = stagger(hoppers.size) - 1
  hoppers.filter(other => other != id).map(other => {
    start = @parts[other].track.start
    Span { first: start - near, last: start + near }
  })
}

// A letter that has to make way before its route is free waits just above or below its place.
fn Plan.free_rises(self, id: Int) -> List<Track> {
  Part { who, track, .. } = @parts[id]
  source = track.at(0)
  [-1, 1]
    .map(side => Track {
      start: track.start,
      points: motion.through([source, @stage.below(source, side)], 0),
    })
    .filter(rise => @traffic.is_clear(who, rise))
}

data Best { track: Track?, cost: Int }

fn Best.consider(edit self, option: Track?) {
  if option is some(track) and cost(track) < @cost { self = Best { track, cost: cost(track) } }
}

// A flight that started later than this would cost too much, so the search needn't look further.
fn Best.latest_start(self, points: [Point]) -> Int { @cost - (1 + moving_cost) * (points.size - 1) }

// A good hop lands early, and is brief. Letters that go right should go over, and those that go
// left under, so that they circle each other and seldom meet head on.
fn cost(track: Track) -> Int {
  var moving = 0, against_the_flow = false
  for step in track.start..track.end() {
    (from, to) = (track.at(step), track.at(step + 1))
    if from != to { moving += 1 }
    if (to.x - from.x) * (from.y - track.points[0].y) > 0 { against_the_flow = true }
  }

  track.end()
    + moving_cost * moving
    + (track.points.size - moving) / 4
    + if against_the_flow { 4 } else { 0 }
}
