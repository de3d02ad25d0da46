// Plans how one phrase becomes the next.
//
// First the spare letters drop out, and each letter that has to hop rises to a perch in the lane
// above it. That clears the baselines, so the kept letters can slide. Then each hopper in turn gets
// a route, and last the missing letters arrive. Every move starts as soon as it can without meeting
// a letter that was planned before it. At worst that's when all of those have stopped.
//
// A letter that needs its other case takes it at one tick of its slide or its flight.
//
// The plan is a track for each letter, and performing.stet makes a scene of those.
part hopping, performing, sliding, proofs/choreography

import ./counting { Counting }
import ./font { Shape }
import ./geometry { Point }
import ./layout { Letter, Phrase }
import ./matching { Matching, is_anagram }
import ./motion { Track }
import ./routes
import ./scene { Actor, Errand, Pose, Scene, Tint }
import ./stage { Stage, is_at_rest, show_just }
import ./subsequence { Kept, Pair }
import ./traffic { Presence, Ticks, Traffic, Traveler, Window }

// How long a mark takes to fade in its place.
const fading_ticks = 10

// What becomes of one letter. It has no `from` if it arrives, and no `to` if it leaves.
data Role { from: Letter?, to: Letter? }

// One letter's share of the change. Its first and last shapes differ if it changes case.
data Part { who: Traveler, first: Shape, last: Shape, role: Role, track: Track }

type Plan { stage: Stage, search: Search, traffic: Traffic, parts: List<Part> }
  claim every id, part in @parts { part.who.id == id and part.suits_its_role() }

spec fn Role.is_in(self, matched: Matching) -> Bool {
  match (@from, @to) {
    (some(from), some(to)) => matched.pairs.has(Pair { from, to })
    (some(from), none) => matched.spare.has(from)
    (none, some(to)) => matched.missing.has(to)
    (none, none) => false
  }
}

// The actor starts and ends at rest as the role's letters. If it has both, it never fades.
// It has no shape but theirs.
spec fn plays(actor: Actor, role: Role, before: Phrase, after: Phrase, lane: Int) -> Bool {
  actor.poses.size > 0
    and (if role.from is some(from) {
      is_at_rest(actor.poses[0], from, before, lane)
    } else {
      actor.arrives()
    })
    and (if role.to is some(to) {
      is_at_rest(actor.poses[actor.poses.size - 1], to, after, lane)
    } else {
      actor.leaves()
    })
    and (role.from is none or role.to is none or actor.is_solid())
    and (role.from else role.to) is some(first)
    and (role.to else role.from) is some(last)
    and actor.turns(first.shape(), last.shape())
}

// Every role is played, and no actor does anything else.
spec fn keeps_to(
  played: Scene,
  matched: Matching,
  before: Phrase,
  after: Phrase,
  lane: Int,
) -> Bool {
  (every role: Role {
    if role.is_in(matched) {
      any actor in played.actors { plays(actor, role, before, after, lane) }
    }
  })
    and every actor in played.actors {
      any role: Role {
        role.is_in(matched) and plays(actor, role, before, after, lane)
      }
    }
}

pub fn change(before: Phrase, after: Phrase, lane: Int) -> Scene {
  require before.counting == after.counting
  claim keeps_to(
    result,
    matching.match_letters(before, after, subsequence.keep(before, after)),
    before,
    after,
    lane,
  )
  claim show_just(result.sights(0), before, lane)
  claim show_just(result.sights(result.last_tick), after, lane)

  // A letter is solid all the way, unless it leaves or arrives. None leaves while its like arrives.
  claim every actor in result.actors { actor.is_solid() or actor.leaves() or actor.arrives() }
  claim every gone in result.actors {
    every new in result.actors {
      if gone.leaves() and new.arrives() {
        before.counting.form(gone.poses[0].shape.char)
          != before.counting.form(new.poses[0].shape.char)
      }
    }
  }

  // No letter turns into a different one.
  claim every actor in result.actors {
    every pose in actor.poses {
      before.counting.form(pose.shape.char) == before.counting.form(actor.poses[0].shape.char)
    }
  }

  claim if is_anagram(before.letters, after.letters) {
    every actor in result.actors { actor.is_solid() }
  }

  claim if before.pen == after.pen {
    every actor in result.actors { actor.suits(before.pen) }
  }

  kept = subsequence.keep(before, after)
  matched = matching.match_letters(before, after, kept)
  var plan = Plan(before, after, kept, matched, lane)
  hoppers = plan.clear_and_slide(kept, matched)
  plan.route(hoppers)
  plan.bring_in(matched.missing)
  played = plan.perform(before, after)
  proof performs_the_matching(played, plan.roles(), matched, before, after, lane)
  proof keeps_each_form(played, matched, before, after, lane)
  proof suits_the_pen(played, matched, before, after, lane)
  proof starts_at_rest(played, matched, before, after, lane)
  proof ends_at_rest(played, matched, before, after, lane)
  played
}

fn Plan.new(before: Phrase, after: Phrase, kept: Kept, matched: Matching, lane: Int) -> Plan {
  needs_lanes = matched.pairs.size > kept.pairs.size
    or (matched.spare + matched.missing).any(letter => letter.is_counted)
  Plan {
    stage: Stage(before, after, kept.line_shift, lane, needs_lanes),
    search: choose_search(before, after, kept.line_shift, matched.pairs),
    traffic: Traffic(),
    parts: [],
  }
}

// Plans all that comes before the hoppers' routes, and returns their ids.
fn Plan.clear_and_slide(edit self, kept: Kept, matched: Matching) -> List<Int> {
  proved require @parts.is_empty(), kept.pairs.is_prefix_of(matched.pairs)
  claim @stage == old @stage
  claim every role: Role {
    @roles().has(role) == (role.from is not none and role.is_in(matched))
  }

  @drop_out(matched.spare)
  hoppers = @perch(matched.pairs[kept.pairs.size..])
  @slide(kept.pairs)
  hoppers
}

// The ticks between one letter's start and the next's. A crowd gets going more quickly.
fn stagger(count: Int) -> Int { (24 / (count + 1)).clamp(1, 4) }

// How a letter leaves its place or comes to it. A mark that doesn't count just fades there.
fn passing(letter: Letter, place: Point, corners: [Point]) -> List<Point> {
  if letter.is_counted { motion.through(corners, 0) } else { List.filled(fading_ticks + 1, place) }
}

fn Plan.drop_out(edit self, spare: [Letter]) {
  claim @stage == old @stage
  claim every role: Role {
    @roles().has(role) == ((old self).roles().has(role) or role.drops(spare))
  }

  ordered = spare.sorted_by(letter => letter.x)
  for rank, letter in ordered {
    invariant every role: Role {
      @roles().has(role) == ((old self).roles().has(role) or role.drops(ordered[..rank]))
    }

    source = @stage.source(letter)
    points = passing(letter, source, [source, @stage.below(source, 1)])
    _ = @add(Role { from: letter, to: none }, Track { start: rank * stagger(spare.size), points })
  }
}

// Returns the hoppers' ids.
fn Plan.perch(edit self, hops: [Pair]) -> List<Int> {
  claim @stage == old @stage
  claim every role: Role {
    @roles().has(role) == ((old self).roles().has(role) or role.joins(hops))
  }

  ordered = hops.sorted_by(pair => pair.from.x)
  var ids = List<Int>()
  for rank, pair in ordered {
    invariant every role: Role {
      @roles().has(role) == ((old self).roles().has(role) or role.joins(ordered[..rank]))
    }

    source = @stage.source(pair.from)
    points = motion.through([source, @stage.below(source, -1)], 0)
    ids.push(
      @add(
        Role { from: pair.from, to: pair.to },
        Track { start: rank * stagger(hops.size), points },
      )
    )
  }

  ids
}

fn Plan.slide(edit self, slides: [Pair]) {
  claim @stage == old @stage
  claim every role: Role {
    @roles().has(role) == ((old self).roles().has(role) or role.joins(slides))
  }

  ordered = slides.sorted_by(pair => sliding_order(pair))
  var ids = List<Int>()
  for rank, pair in ordered {
    invariant every role: Role {
      @roles().has(role) == ((old self).roles().has(role) or role.joins(ordered[..rank]))
    }

    ids.push(@add(Role { from: pair.from, to: pair.to }, Track.still(@stage.source(pair.from))))
  }

  for id in ids {
    @retrack(id, @soonest_slide(id) else panic("a baseline never clears"))
  }
}

// They come down into their places as the other letters are settling.
fn Plan.bring_in(edit self, missing: [Letter]) {
  claim @stage == old @stage
  claim every role: Role {
    @roles().has(role) == ((old self).roles().has(role) or role.brings(missing))
  }

  ordered = missing.sorted_by(letter => letter.x)
  var earliest = @last_tick() * 2 / 3
  for rank, letter in ordered {
    invariant every role: Role {
      @roles().has(role) == ((old self).roles().has(role) or role.brings(ordered[..rank]))
    }

    target = @stage.target(letter)
    points = passing(letter, target, [@stage.below(target, -1), target])
    id = @add(Role { from: none, to: letter }, Track { start: earliest, points })
    track = @soonest(id, points, Window { since: earliest }) else panic("a place never clears")
    earliest = track.start + stagger(missing.size)
    @retrack(id, track)
  }
}

fn Plan.add(edit self, role: Role, track: Track) -> Int {
  claim @stage == old @stage and @roles() == (old self).roles() + [role]

  (first, last, presence): (Letter, Letter, Presence) = match (role.from, role.to) {
    (some(from), some(to)) => (from, to, :staying)
    (some(from), none) => (from, from, :leaving)
    (none, some(to)) => (to, to, :arriving)
    (none, none) => panic("a role has no letter")
  }

  who = Traveler { id: @parts.size, first_box: first.box, last_box: last.box, presence }
  @traffic.book(who, track)
  @parts.push(Part { who, first: first.shape(), last: last.shape(), role, track })
  who.id
}

fn Plan.retrack(edit self, id: Int, track: Track) {
  claim @stage == old @stage and @roles() == (old self).roles()

  @traffic.book(@parts[id].who, track)
  @parts[id].track = track
}

// A letter that changes case does so halfway.
fn Plan.soonest(self, id: Int, points: [Point], window: Window) -> Track? {
  case_change = points.size / 2
  start = try @traffic.first_free_start(@parts[id].who, points, case_change, window)
  Track { start, points, case_change }
}

fn Plan.target(self, id: Int) -> Point {
  @stage.target(@parts[id].role.to else panic("a letter that leaves has no target"))
}

fn Plan.last_tick(self) -> Int { @parts.map(part => part.track.end()).max() else 0 }
