// Plans how one phrase becomes the next.
//
// First the spare letters drop out, and each letter that has to hop rises to a perch in the lane
// above it. That clears the baselines, so the kept letters can slide. Then each hopper in turn gets
// a route, and last the missing letters arrive. Every move starts as soon as it can without meeting
// a letter that was planned before it. At worst that's when all of those have stopped.
part hopping

import ./geometry { Point }
import ./layout { Letter, Phrase }
import ./matching
import ./motion { Track }
import ./routes
import ./scene { Actor, Errand, Pose, Scene, Tint }
import ./stage { Stage }
import ./subsequence { Pair }
import ./traffic { Presence, Span, Traffic, Traveler, Window }

// How long the lines take to move apart, and to close up again.
const spreading_ticks = 12

// How long a letter takes to change color.
const tinting_ticks = 4

// One letter's share of the change. It has no `from` if it arrives, and no `to` if it leaves.
data Part { who: Traveler, char: Char, from: Letter?, to: Letter?, track: Track }

type Plan { stage: Stage, traffic: Traffic, parts: List<Part> }

pub fn change(before: Phrase, after: Phrase, lane: Int) -> Scene {
  change_with(before, after, lane, (edit plan, hoppers) => plan.route(hoppers))
}

fn change_with(before: Phrase, after: Phrase, lane: Int, route: fn(edit Plan, [Int])) -> Scene {
  kept = subsequence.keep(before, after)
  matched = matching.match_letters(before, after, kept.pairs)
  (slides, hops) = (kept.pairs, matched.pairs[kept.pairs.size..])
  needs_lanes = hops.size + matched.spare.size + matched.missing.size > 0
  var plan = Plan {
    stage: Stage(before, after, kept.line_shift, lane, needs_lanes),
    traffic: Traffic(),
    parts: [],
  }

  plan.drop_out(matched.spare)
  hoppers = plan.perch(hops)
  plan.slide(slides)
  route(edit plan, hoppers)
  plan.bring_in(matched.missing)
  plan.perform(before, after)
}

// The ticks between one letter's start and the next's. A crowd gets going more quickly.
fn stagger(count: Int) -> Int { (24 / (count + 1)).clamp(1, 4) }

fn Plan.drop_out(edit self, spare: [Letter]) {
  for turn, letter in spare.sorted_by(letter => letter.x) {
    source = @stage.source(letter)
    points = motion.through([source, @stage.below(source, 1)], 0)
    _ = @add(letter, letter, none, Track { start: turn * stagger(spare.size), points })
  }
}

// Returns the hoppers' ids.
fn Plan.perch(edit self, hops: [Pair]) -> List<Int> {
  var ids = List<Int>()
  for turn, pair in hops.sorted_by(pair => pair.from.x) {
    source = @stage.source(pair.from)
    points = motion.through([source, @stage.below(source, -1)], 0)
    ids.push(@add(pair.from, pair.from, pair.to, Track {
      start: turn * stagger(hops.size),
      points,
    }))
  }

  ids
}

fn Plan.slide(edit self, slides: [Pair]) {
  // The kept letters stay in order, so the way clears for each if those in front of it go first.
  ordered =
    slides.sorted_by(pair => if pair.to.x > pair.from.x { -pair.from.x } else { pair.from.x })
  var ids = List<Int>()
  for pair in ordered {
    ids.push(@add(pair.from, pair.from, pair.to, Track.still(@stage.source(pair.from))))
  }

  for id in ids {
    points = motion.through([@parts[id].track.at(0), @target(id)], 0)
    @retrack(id, @soonest(id, points, Window {}) else panic("a baseline never clears"))
  }
}

// They come down into their places as the other letters are settling.
fn Plan.bring_in(edit self, missing: [Letter]) {
  var earliest = @last_tick() * 2 / 3
  for letter in missing.sorted_by(letter => letter.x) {
    target = @stage.target(letter)
    points = motion.through([@stage.below(target, -1), target], 0)
    id = @add(letter, none, letter, Track { start: earliest, points })
    track = @soonest(id, points, Window { since: earliest }) else panic("a place never clears")
    earliest = track.start + stagger(missing.size)
    @retrack(id, track)
  }
}

fn Plan.add(edit self, letter: Letter, from: Letter?, to: Letter?, track: Track) -> Int {
  presence: Presence = if from is none {
    :arriving
  } else if to is none {
    :leaving
  } else {
    :staying
  }

  who = Traveler { id: @parts.size, box: letter.box, presence }
  @traffic.book(who, track)
  @parts.push(Part { who, char: letter.char, from, to, track })
  who.id
}

fn Plan.retrack(edit self, id: Int, track: Track) {
  @traffic.book(@parts[id].who, track)
  @parts[id].track = track
}

fn Plan.soonest(self, id: Int, points: [Point], window: Window) -> Track? {
  Track { start: try @traffic.first_free_start(@parts[id].who, points, window), points }
}

fn Plan.target(self, id: Int) -> Point {
  @stage.target(@parts[id].to else panic("a letter that leaves has no target"))
}

fn Plan.last_tick(self) -> Int { @parts.map(part => part.track.end()).max() else 0 }

// Writes out every pose, with the lines moving apart before the tracks and closing up after them.
fn Plan.perform(self, before: Phrase, after: Phrase) -> Scene {
  last_tick = max(@last_tick(), 1)
  openings = @parts.map(
    part => (
      part.from.map(letter => stage.resting_place(letter, before, @stage.lane))
        else part.track.at(0),
      part.track.at(0),
    )
  )
  closings = @parts.map(
    part => (
      part.track.at(last_tick),
      part.to.map(letter => stage.resting_place(letter, after, @stage.lane))
        else part.track.at(last_tick),
    )
  )

  (opening, closing) = (in_unison(openings), in_unison(closings))
  actors = @parts.map(part => {
    id = part.who.id
    poses = opening[id].map(at => part.pose(0, at))
      + List.filled_by(last_tick - 1, step => part.pose(step + 1, part.track.at(step + 1)))
      + closing[id].map(at => part.pose(last_tick, at))
    Actor { char: part.char, box: part.who.box, poses }
  })

  tick_count = actors.first().map(actor => actor.poses.size - 1) else 1
  Scene.checked(actors, tick_count) else panic("the plan makes two letters overlap")
}

// Moves every letter at once, and takes no time if they're all in place already.
fn in_unison(moves: [(Point, Point)]) -> List<List<Point>> {
  is_needed = moves.any(((from, to)) => from != to)
  moves.map(((from, to)) => if is_needed {
    motion.glide(from, to, spreading_ticks)
  } else {
    [from]
  })
}

fn Part.pose(self, tick: Int, at: Point) -> Pose {
  // A letter stays solid for most of its fall, and is solid for most of its descent.
  ticks = @track.points.size - 1
  done = (tick - @track.start).clamp(0, ticks)
  opacity = match @who.presence {
    :staying => 100
    :leaving => 100 - 100 * done.pow(2) / ticks.pow(2)
    :arriving => 100 - 100 * (ticks - done).pow(2) / ticks.pow(2)
  }

  Pose { at, opacity, tint: @tint(done) }
}

// `done` is the number of ticks since the track started.
fn Part.tint(self, done: Int) -> Tint? {
  left = @track.points.size - 1 - done
  home = @track.points[0].y
  first_move = try @track.points.first_where(point => point.y != home)
  (errand, ticks_from_rest): (Errand, Int) = match @who.presence {
    :staying => (if first_move.y < home { :over } else { :under }, min(done, left))
    :leaving => (:leaving, done)
    :arriving => (:arriving, left)
  }

  if ticks_from_rest == 0 { return none }
  Tint { errand, percent: 100 * min(ticks_from_rest, tinting_ticks) / tinting_ticks }
}
