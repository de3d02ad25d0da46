// Joins the changes into one loop, in which each letter lasts from its arrival until it leaves.
part proofs/film

import ./choreography
import ./font { Pen }
import ./geometry { Rect }
import ./layout { Phrase }
import ./matching { is_anagram }
import ./scene { Actor, Pose, Scene, Step, never_meet, never_overlap }
import ./stage { is_at_rest, show_just }

// The letter has its first pose until `first_frame`, and keeps its last one afterward.
pub data Life { first_frame: Size, poses: List<Pose> } where poses.size > 0

spec fn Life.at(self, frame: Int) -> Pose {
  @poses[max(0, min(frame - @first_frame, @poses.size - 1))]
}

spec fn Life.step(self, frame: Int) -> Step {
  Step { box: @at(frame).shape.box, from: @at(frame), to: @at(frame + 1) }
}

// `times` has the time of each frame, and the letters move steadily from one frame to the next.
// Phrase n begins to rest at frame `cues[n]`, and the last cue is the end of the film.
pub type Film {
  pub readonly title: Text,
  pub readonly pen: Pen,
  pub readonly times: List<Duration>,
  pub readonly cues: List<Int>,
  pub readonly lives: List<Life>,
}
  claim @times.size > 0 and every life in @lives { life.fits(@times.size) }

  // Letters never overlap, in a change or a rest, at a frame or at any moment between two.
  claim every frame in 0..@times.size { are_apart(@lives, frame) }

  // The boxes that are kept apart are those of the pen that draws the film, so no ink sticks out.
  claim every life in @lives { life.suits(@pen) }

spec fn Life.suits(self, pen: Pen) -> Bool {
  every pose in @poses { pose.shape.suits(pen) }
}

// A letter has a pose for the last frame, unless it has left by then.
spec fn Life.fits(self, frame_count: Int) -> Bool {
  end = @first_frame + @poses.size
  end == frame_count or (end < frame_count and @at(end).opacity <= 0)
}

spec fn are_apart(lives: [Life], frame: Int) -> Bool {
  every i in 0..lives.size {
    every j in 0..i { never_meet(lives[i].step(frame), lives[j].step(frame)) }
  }
}

spec fn sights(lives: [Life], frame: Int) -> [Pose] { lives.map(life => life.at(frame)) }

// From frame `start`, each of the scene's actors is on the screen, and nothing else is.
spec fn replay(lives: [Life], played: Scene, start: Int) -> Bool {
  (every actor in played.actors {
    any life in lives { life.follows(actor, start) }
  })
    and every life in lives {
      life.is_hidden(start, start + played.last_tick)
        or any actor in played.actors { life.follows(actor, start) }
    }
}

spec fn Life.follows(self, actor: Actor, start: Int) -> Bool {
  every frame in start..start + actor.poses.size { @at(frame) == actor.poses[frame - start] }
}

spec fn Life.is_hidden(self, first: Int, last: Int) -> Bool {
  every frame in first..last + 1 { @at(frame).opacity <= 0 }
}

spec fn Life.never_fades(self, first: Int, last: Int) -> Bool {
  @is_hidden(first, last) or every frame in first..last + 1 { @at(frame).opacity == 100 }
}

spec fn lasts(times: [Duration], frame: Int, time: Duration) -> Bool {
  0 <= frame < times.size - 1 and times[frame + 1] == times[frame] + time
}

// One phrase's share of the film, from frame `first` to frame `last`.
spec data Passage { first: Int, last: Int, before: Phrase, after: Phrase, lane: Int, played: Scene }

// The phrase rests, and then changes as was planned, and ends as the next phrase. If that's an
// anagram, nothing enters or leaves.
spec fn Passage.is_shown_by(self, lives: [Life]) -> Bool {
  opaque
  show_just(sights(lives, @first), @before, @lane)
    and (every life in lives { life.at(@first + 1) == life.at(@first) })
    and replay(lives, @played, @first + 1)
    and @last == @first + 1 + @played.last_tick
    and show_just(sights(lives, @last), @after, @lane)
    and (not is_anagram(@before.letters, @after.letters)
      or every life in lives { life.never_fades(@first, @last) })
}

// Each phrase rests for `hold`, and then changes into the next. The last changes into the first.
pub fn shoot(phrases: [Phrase], hold: Duration) -> Film {
  require phrases.size > 0, hold > 0s
  require every phrase in phrases {
    phrase.counting == phrases[0].counting and phrase.pen == phrases[0].pen
  }

  claim result.pen == phrases[0].pen
  claim result.cues.size == phrases.size + 1
    and result.cues[0] == 0
    and result.cues[phrases.size] == result.times.size - 1
  claim every n, before in phrases {
    (after, lane) = (phrases[(n + 1) % phrases.size], stage.lane_height(phrases))
    played = choreography.change(before, after, lane)
    Passage {
      first: result.cues[n],
      last: result.cues[n + 1],
      before,
      after,
      lane,
      played,
    }.is_shown_by(result.lives)
  }

  claim every cue in result.cues[..phrases.size] { lasts(result.times, cue, hold) }

  lane = stage.lane_height(phrases)
  title = phrases.map(phrase => phrase.text.replace("\n", " ")).join(" → ")
  var film = Film(title, phrases[0], lane)
  spec var passages = List<Passage>()
  for at, before in phrases {
    invariant film.cues.size == at + 1
      and film.cues[0] == 0
      and film.cues[at] == film.times.size - 1

    // The last frame so far shows the phrase that the next change starts from.
    invariant show_just(sights(film.lives, film.times.size - 1), phrases[at % phrases.size], lane)
    invariant passages.size == at
    invariant every passage in passages {
      0 <= passage.first and passage.last < film.times.size and passage.is_shown_by(film.lives)
    }

    invariant every n, passage in passages {
      passage.first == film.cues[n]
        and passage.last == film.cues[n + 1]
        and passage.before == phrases[n]
        and passage.after == phrases[(n + 1) % phrases.size]
        and passage.lane == lane
        and passage.played == choreography.change(passage.before, passage.after, lane)
    }

    after = phrases[(at + 1) % phrases.size]
    played = choreography.change(before, after, lane)
    spec earlier = film
    prove at % phrases.size == at
    film.add(hold, played)
    spec latest = Passage {
      first: earlier.times.size - 1,
      last: film.times.size - 1,
      before,
      after,
      lane,
      played,
    }

    proof shows_the_latest(earlier.lives, film.lives, latest)
    prove every passage in passages { passage.is_shown_by(film.lives) } by {
      still_shows(earlier.lives, film.lives, played, earlier.times.size, passage)
    }

    spec passages += [latest]
  }

  film
}

// A film of one frame, which shows the phrase at rest.
fn Film.new(title: Str, phrase: Phrase, lane: Int) -> Film {
  proved require stage.fits_in_a_lane(phrase, lane)
  claim result.times.size == 1 and result.cues == [0] and result.pen == phrase.pen
  claim show_just(sights(result.lives, 0), phrase, lane)

  lives = phrase.letters.map(letter => Life {
    first_frame: 0,
    poses: [
      Pose { shape: letter.shape(), at: stage.resting_place(letter, phrase, lane), opacity: 100 },
    ],
  })

  proof rest_apart(lives, phrase, lane)
  Film { title, pen: phrase.pen, times: [0s], cues: [0], lives }
}

// Rests for `hold`, and then plays a scene, which has to start with the letters that are standing.
fn Film.add(edit self, hold: Duration, played: Scene) {
  proved require every actor in played.actors { actor.suits(@pen) }
  claim @pen == old @pen
  claim @times.size == old @times.size + played.last_tick + 1
    and @cues == old @cues + [@times.size - 1]
  claim (old @times).is_prefix_of(@times) and lasts(@times, old @times.size - 1, hold)
  claim are_joined(old @lives, @lives, played, old @times.size)

  (start, opening) = (@times.size, @length() + hold)
  spec earlier = @lives
  join(edit @lives, played, start)
  proof stay_apart(earlier, @lives, played, start)

  @times.append(List.filled_by(played.last_tick + 1, tick => opening + scene.tick_time * tick))
  @cues.push(@times.size - 1)
}

// An actor carries on the life of the identical letter that's standing in its place, or else
// arrives and begins a new one.
fn join(edit lives: List<Life>, played: Scene, start: Size) {
  proved require every life in lives { life.fits(start) }
  claim are_joined(old lives, lives, played, start)

  for id in 0..lives.size {
    invariant every other in 0..lives.size {
      if other < id {
        is_carried_on((old lives)[other], lives[other], played, start)
      } else {
        lives[other] == (old lives)[other]
      }
    }

    edit life = lives[id]
    pose = life.poses[life.poses.size - 1]
    if pose.opacity <= 0 { continue }
    actor = played.actors.first_where(each => each.poses[0] == pose)
      else panic("a scene lacks a letter that's standing")
    life.poses.extend(actor.poses)
  }

  lives.append(played.actors
    .filter(actor => actor.poses[0].opacity <= 0)
    .map(actor => Life { first_frame: start, poses: actor.poses }))
}

pub fn Film.length(self) -> Duration { @times[@times.size - 1] }

pub data Key { time: Duration, pose: Pose }

// The letter's poses, from the start of the film to its end.
pub fn Film.keys(self, life: Life) -> List<Key> {
  var keys = List<Key>()
  if life.first_frame > 0 { keys.push(Key { time: 0s, pose: life.poses[0] }) }
  for at, pose in life.poses { keys.push(Key { time: @times[life.first_frame + at], pose }) }
  if life.first_frame + life.poses.size < @times.size {
    keys.push(Key { time: @length(), pose: life.poses[life.poses.size - 1] })
  }

  keys
}

// The smallest rectangle that's centered on the resting phrases, and that no letter ever leaves.
pub fn Film.extent(self) -> Rect {
  var x = 0, y = 0
  for life in @lives {
    for pose in life.poses {
      box = pose.shape.box.placed(pose.at)
      x = max(x, max(-box.left, box.right))
      y = max(y, max(-box.top, box.bottom))
    }
  }

  Rect { left: -x, top: -y, right: x, bottom: y }
}
