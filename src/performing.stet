// Makes a plan's tracks into a scene, with each letter's pose, fade and color at every tick.
part of choreography

// How long the lines take to move apart, and to close up again.
const spreading_ticks = 12

// How long a letter takes to change color.
const tinting_ticks = 4

// Writes out every pose, with the lines moving apart before the tracks and closing up after them.
fn Plan.perform(self, before: Phrase, after: Phrase) -> Scene {
  claim result.actors.size == @parts.size
  claim every id, part in @parts {
    plays(result.actors[id], part.role, before, after, @stage.lane)
  }

  last_tick = max(@last_tick(), 1)
  openings = @parts.map(
    part => (
      part.role.from.map(letter => stage.resting_place(letter, before, @stage.lane))
        else part.track.at(0),
      part.track.at(0),
    )
  )
  closings = @parts.map(
    part => (
      part.track.at(last_tick),
      part.role.to.map(letter => stage.resting_place(letter, after, @stage.lane))
        else part.track.at(last_tick),
    )
  )

  (opening, closing) = (in_unison(openings), in_unison(closings))
  actors = @parts.map(part => part.act(opening[part.who.id], last_tick, closing[part.who.id]))
  tick_count = actors.first().map(actor => actor.poses.size - 1) else 1
  Scene.checked(actors, tick_count) else panic("the plan makes two letters overlap")
}

// Moves every letter at once, and takes no time if they're all in place already.
fn in_unison(moves: [(Point, Point)]) -> List<List<Point>> {
  claim result.size == moves.size
  claim every id, points in result {
    points.first() == moves[id].0 and points.last() == moves[id].1
  }

  is_needed = moves.any(((from, to)) => from != to)
  moves.map(((from, to)) => if is_needed {
    motion.glide(from, to, spreading_ticks)
  } else {
    [from]
  })
}

fn Part.act(self, opening: [Point], last_tick: Int, closing: [Point]) -> Actor {
  require opening.size > 0, last_tick > 0, closing.size > 0
  claim result.turns(@first, @last)
  claim result.poses.first() == @pose(0, opening[0], @first)
  claim result.poses.last() == @pose(last_tick, closing[closing.size - 1], @last)
  claim if @who.presence is :staying { result.is_solid() }

  Actor {
    poses: opening.map(at => @pose(0, at, @first))
      + List.filled_by(last_tick - 1, step => @pose_on_track(step + 1))
      + closing.map(at => @pose(last_tick, at, @last)),
  }
}

fn Part.pose_on_track(self, tick: Int) -> Pose {
  @pose(tick, @track.at(tick), if @track.has_changed_case(tick) { @last } else { @first })
}

fn Part.pose(self, tick: Int, at: Point, shape: Shape) -> Pose {
  claim result.at == at and result.shape == shape
  claim if @who.presence is :staying { result.opacity == 100 }
  claim if tick <= @track.start {
    if @who.presence is :arriving {
      result.opacity == 0
    } else {
      result.opacity == 100 and result.tint is none
    }
  }

  claim if tick >= @track.start + @track.points.size - 1 {
    if @who.presence is :leaving {
      result.opacity == 0
    } else {
      result.opacity == 100 and result.tint is none
    }
  }

  // A letter stays solid for most of its fall, and is solid for most of its descent.
  ticks = @track.points.size - 1
  done = (tick - @track.start).clamp(0, ticks)
  opacity = match @who.presence {
    :staying => 100
    :leaving => 100 - 100 * done.pow(2) / ticks.pow(2)
    :arriving => 100 - 100 * (ticks - done).pow(2) / ticks.pow(2)
  }

  Pose { shape, at, opacity, tint: @tint(done) }
}

// `done` is the number of ticks since the track started.
fn Part.tint(self, done: Int) -> Tint? {
  left = @track.points.size - 1 - done

  // A hopper may wait on one side and pass on the other, so it goes by the side that it lands from.
  // What never leaves its line has no tint.
  landing = @track.at(@track.end()).y
  approach = try @track.points.last_where(point => point.y != landing)
  (errand, ticks_from_rest): (Errand, Int) = match @who.presence {
    :staying => (if approach.y < landing { :over } else { :under }, min(done, left))
    :leaving => (:leaving, done)
    :arriving => (:arriving, left)
  }

  if ticks_from_rest == 0 { return none }
  Tint { errand, percent: 100 * min(ticks_from_rest, tinting_ticks) / tinting_ticks }
}
