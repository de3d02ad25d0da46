// Joins the changes into one loop, in which each letter lasts from its arrival until it leaves.
part proofs/film

import ./choreography
import ./geometry { Rect }
import ./layout { Phrase }
import ./scene { Actor, Pose, Scene, Sight, Step, never_meet, never_overlap }
import ./stage { is_at_rest }

// The letter has its first pose until `first_frame`, and keeps its last one afterward.
pub data Life { char: Char, box: Rect, first_frame: Size, poses: List<Pose> } where poses.size > 0

spec fn Life.at(self, frame: Int) -> Pose {
  @poses[max(0, min(frame - @first_frame, @poses.size - 1))]
}

spec fn Life.sight(self, frame: Int) -> Sight { Sight { char: @char, box: @box, pose: @at(frame) } }

spec fn Life.step(self, frame: Int) -> Step {
  Step { box: @box, from: @at(frame), to: @at(frame + 1) }
}

// `times` has the time of each frame, and the letters move steadily from one frame to the next.
// Phrase n begins to rest at frame `cues[n]`, and the last cue is the end of the film.
pub type Film {
  pub readonly title: Text,
  pub readonly times: List<Duration>,
  pub readonly cues: List<Int>,
  pub readonly lives: List<Life>,
}
  claim @times.size > 0 and every life in @lives { life.fits(@times.size) }

  // Letters never overlap, in a change or a rest, at a frame or at any moment between two.
  claim every frame in 0..@times.size { are_apart(@lives, frame) }

// A letter has a pose for the last frame, unless it has left by then.
spec fn Life.fits(self, frame_count: Int) -> Bool {
  end = @first_frame + @poses.size
  end == frame_count or (end < frame_count and @at(end).opacity <= 0)
}

spec fn are_apart(lives: [Life], frame: Int) -> Bool {
  every i in 0..lives.size {
    every j in 0..i { never_meet(lives[i].step(frame), lives[j].step(frame)) }
  }
}

spec fn Life.follows(self, actor: Actor, start: Int) -> Bool {
  @char == actor.char
    and @box == actor.box
    and every frame in start..start + actor.poses.size { @at(frame) == actor.poses[frame - start] }
}

// Each phrase rests for `hold`, and then changes into the next. The last changes into the first.
pub fn shoot(phrases: [Phrase], hold: Duration) -> Film {
  require phrases.size > 0, hold > 0s

  lane = stage.lane_height(phrases)
  title = phrases.map(phrase => phrase.text.replace("\n", " ")).join(" → ")
  var film = Film(title, phrases[0], lane)
  for at, before in phrases {
    film.add(hold, choreography.change(before, phrases[(at + 1) % phrases.size], lane))
  }

  film
}

// A film of one frame, which shows the phrase at rest.
fn Film.new(title: Str, phrase: Phrase, lane: Int) -> Film {
  proved require stage.fits_in_a_lane(phrase, lane)

  lives = phrase.letters.map(letter => Life {
    char: letter.char,
    box: letter.box,
    first_frame: 0,
    poses: [Pose { at: stage.resting_place(letter, phrase, lane), opacity: 100 }],
  })

  proof rest_apart(lives, phrase, lane)
  Film { title, times: [0s], cues: [0], lives }
}

// Rests for `hold`, and then plays a scene, which has to start with the letters that are standing.
fn Film.add(edit self, hold: Duration, played: Scene) {
  (start, opening) = (@times.size, @length() + hold)
  spec earlier = @lives
  join(edit @lives, played, start)
  proof stay_apart(earlier, @lives, played, start)

  @times.append(List.filled_by(played.last_tick + 1, tick => opening + scene.tick_time * tick))
  @cues.push(@times.size - 1)
}

// An actor carries on the life of the identical letter that's standing in its place, or else
// arrives and begins a new one.
fn join(edit lives: List<Life>, played: Scene, start: Size) {
  proved require every life in lives { life.fits(start) }
  claim are_joined(old lives, lives, played, start)

  for id in 0..lives.size {
    invariant lives.size == (old lives).size
    invariant every other in 0..lives.size {
      if other < id {
        is_carried_on((old lives)[other], lives[other], played, start)
      } else {
        lives[other] == (old lives)[other]
      }
    }

    edit life = lives[id]
    pose = life.poses[life.poses.size - 1]
    if pose.opacity <= 0 { continue }
    actor = played.actors.first_where(
      each => each.char == life.char and each.box == life.box and each.poses[0] == pose
    ) else panic("a scene lacks a letter that's standing")
    life.poses.extend(actor.poses)
  }

  lives.append(played.actors.filter(actor => actor.poses[0].opacity <= 0).map(actor => Life {
    char: actor.char,
    box: actor.box,
    first_frame: start,
    poses: actor.poses,
  }))
}

pub fn Film.length(self) -> Duration { @times[@times.size - 1] }

pub data Key { time: Duration, pose: Pose }

// The letter's poses, from the start of the film to its end.
pub fn Film.keys(self, life: Life) -> List<Key> {
  var keys = List<Key>()
  if life.first_frame > 0 { keys.push(Key { time: 0s, pose: life.poses[0] }) }
  for at, pose in life.poses { keys.push(Key { time: @times[life.first_frame + at], pose }) }
  if life.first_frame + life.poses.size < @times.size {
    keys.push(Key { time: @length(), pose: life.poses[life.poses.size - 1] })
  }

  keys
}

// The smallest rectangle that's centered on the resting phrases, and that no letter ever leaves.
pub fn Film.extent(self) -> Rect {
  var x = 0, y = 0
  for life in @lives {
    for pose in life.poses {
      box = life.box.placed(pose.at)
      x = max(x, max(-box.left, box.right))
      y = max(y, max(-box.top, box.bottom))
    }
  }

  Rect { left: -x, top: -y, right: x, bottom: y }
}
