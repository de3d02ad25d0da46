// One phrase changing into the next, tick by tick. A Scene can't be made if its letters overlap.
part proofs/scene

import ./font { Pen, Shape }
import ./geometry { Point, Rect, Sweep }

pub const tick_time = 50ms

// A scene is checked this many ticks at a time, since a letter meets few others in so short a
// while.
const stretch_ticks = 32

// Between two ticks, a letter moves and fades at a steady rate, and keeps the shape that it had at
// the first. `opacity` is a percentage.
pub data Pose { shape: Shape, at: Point, opacity: Int, tint: Tint? = none }

// A letter that's off the baseline takes on the color of what it's doing.
pub data Tint { errand: Errand, percent: Int }
pub type Errand = over | under | leaving | arriving

// An actor has a pose for every tick.
pub data Actor { poses: List<Pose> }

pub spec fn Actor.is_solid(self) -> Bool {
  every pose in @poses { pose.opacity == 100 }
}

// It has one shape, and from some tick on it has the other.
pub spec fn Actor.turns(self, first: Shape, last: Shape) -> Bool {
  @poses.first()?.shape == first
    and @poses.last()?.shape == last
    and every tick in 1..@poses.size {
      @poses[tick].shape == @poses[tick - 1].shape
        or (@poses[tick - 1].shape == first and @poses[tick].shape == last)
    }
    and every pose in @poses { pose.shape == first or pose.shape == last }
}

pub spec fn Actor.suits(self, pen: Pen) -> Bool {
  every pose in @poses { pose.shape.suits(pen) }
}

pub spec fn Actor.arrives(self) -> Bool { @poses.first()?.opacity == 0 }

pub spec fn Actor.leaves(self) -> Bool { @poses.last()?.opacity == 0 }

// No box is empty, and the letter has its last shape before it comes to rest.
pub spec fn Actor.is_complete(self, last_tick: Int) -> Bool {
  @poses.size == last_tick + 1
    and last_tick > 0
    and @poses[last_tick].shape == @poses[last_tick - 1].shape
    and every pose in @poses { pose.shape.box.has_area() }
}

pub type Scene { pub readonly actors: List<Actor>, pub readonly last_tick: Size }
  claim @last_tick > 0
  claim every actor in @actors { actor.is_complete(@last_tick) }

  // Letters never overlap, at a tick or at any moment between two.
  claim every i in 0..@actors.size {
    every j in 0..i { never_overlap(@actors[i], @actors[j], @last_tick) }
  }

pub spec fn Scene.sights(self, tick: Int) -> [Pose] {
  require 0 <= tick <= @last_tick

  @actors.map(actor => actor.poses[tick])
}

pub spec fn never_overlap(a: Actor, b: Actor, last_tick: Int) -> Bool {
  every tick in 0..min(last_tick, min(a.poses.size, b.poses.size) - 1) {
    never_meet(a.step(tick), b.step(tick))
  }
}

// A letter's steady move from one pose to the next. `box` is that of the first pose's shape.
pub data Step { box: Rect, from: Pose, to: Pose }

pub spec fn Actor.step(self, tick: Int) -> Step {
  require 0 <= tick < @poses.size - 1

  Step { box: @poses[tick].shape.box, from: @poses[tick], to: @poses[tick + 1] }
}

pub spec fn Step.shows(self) -> Bool { @from.opacity > 0 or @to.opacity > 0 }

// Whether the boxes overlap when part/whole of the step has passed.
spec fn overlap_at(a: Step, b: Step, part: Int, whole: Int) -> Bool {
  // How far b's origin is from a's, multiplied by `whole` to keep it exact.
  x = (b.from.at.x - a.from.at.x) * (whole - part) + (b.to.at.x - a.to.at.x) * part
  y = (b.from.at.y - a.from.at.y) * (whole - part) + (b.to.at.y - a.to.at.y) * part
  (a.box.left - b.box.right) * whole < x < (a.box.right - b.box.left) * whole
    and (a.box.top - b.box.bottom) * whole < y < (a.box.bottom - b.box.top) * whole
}

// If both letters can be seen during the step, they overlap at no moment of it.
pub spec fn never_meet(a: Step, b: Step) -> Bool {
  opaque
  every part: Int, whole: Int {
    if 0 <= part <= whole and a.shows() and b.shows() { not overlap_at(a, b, part, whole) }
  }
}

// Returns none if two letters might overlap, or if an actor isn't complete.
pub fn Scene.checked(take actors: List<Actor>, last_tick: Size) -> Scene? {
  claim if result is some(played) {
    played.actors == old actors and played.last_tick == last_tick
  }

  if last_tick == 0 or actors.any(actor => actor.poses.size != last_tick + 1) { return none }
  if actors.any(actor => actor.poses[last_tick].shape != actor.poses[last_tick - 1].shape) {
    return none
  }

  if actors.any(actor => actor.poses.any(pose => pose.shape.box.is_empty())) { return none }
  var done = 0
  while done < last_tick {
    invariant every i in 0..actors.size {
      every j in 0..i { never_overlap(actors[i], actors[j], done) }
    }

    next = min(done + stretch_ticks, last_tick)
    if not all_keep_apart(actors, done, next) { return none }
    done = next
  }

  Scene { actors, last_tick }
}

fn all_keep_apart(actors: [Actor], first: Int, last: Int) -> Bool {
  require 0 <= first < last, every actor in actors { actor.poses.size > last }
  claim if result {
    every i in 0..actors.size {
      every j in 0..i { are_apart_during(actors[i], actors[j], first, last) }
    }
  }

  reaches = actors.map(actor => actor.reach(first, last))
  for i in 0..actors.size {
    for j in 0..i {
      // Most letters don't come near each other, and needn't be compared tick by tick.
      if reaches[i].is_apart_from(reaches[j]) {
        proof far_apart(actors[i], actors[j], reaches[i], reaches[j], first, last)
      } else if not keep_apart(actors[i], actors[j], first, last) {
        return false
      }
    }
  }

  true
}

// A rectangle that the letter doesn't leave between these ticks.
fn Actor.reach(self, first: Int, last: Int) -> Rect {
  require 0 <= first < last < @poses.size
  claim @stays_in(result, first, last)

  var reach = @sweep(first).from
  for tick in first..last {
    Sweep { from, to } = @sweep(tick)
    reach = reach.joined(from).joined(to)
  }

  reach
}

fn keep_apart(a: Actor, b: Actor, first: Int, last: Int) -> Bool {
  require first >= 0, a.poses.size > last, b.poses.size > last
  claim if result { are_apart_during(a, b, first, last) }

  for tick in first..last {
    if a.shows_after(tick)
        and b.shows_after(tick)
        and not geometry.stay_apart(a.sweep(tick), b.sweep(tick)) {
      return false
    }

    prove never_meet(a.step(tick), b.step(tick))
  }

  true
}

// Whether any of the letter can be seen between this tick and the next.
fn Actor.shows_after(self, tick: Int) -> Bool {
  @poses[tick].opacity > 0 or @poses[tick + 1].opacity > 0
}

fn Actor.sweep(self, tick: Int) -> Sweep {
  box = @poses[tick].shape.box
  Sweep { from: box.placed(@poses[tick].at), to: box.placed(@poses[tick + 1].at) }
}
