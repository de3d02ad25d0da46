// Why a scene can be joined to a film without changing what either shows, or making letters
// overlap.
part of film

spec fn arrivals(played: Scene) -> [Actor] {
  played.actors.filter(actor => actor.poses[0].opacity <= 0)
}

// The life ends with the actor's poses.
spec fn Life.ends_as(self, actor: Actor, start: Int) -> Bool {
  @follows(actor, start)
    and @first_frame <= start
    and @first_frame + @poses.size == start + actor.poses.size
}

// Nothing about the letter differs up to frame `last`.
spec fn Life.matches(self, earlier: Life, last: Int) -> Bool {
  every frame in 0..last + 1 { @at(frame) == earlier.at(frame) }
}

spec fn is_carried_on(earlier: Life, life: Life, played: Scene, start: Int) -> Bool {
  if earlier.at(start).opacity <= 0 { return life == earlier }
  life.matches(earlier, start) and any actor in played.actors { life.ends_as(actor, start) }
}

spec fn are_joined(earlier: [Life], lives: [Life], played: Scene, start: Int) -> Bool {
  lives.size == earlier.size + arrivals(played).size
    and (every id in 0..earlier.size { is_carried_on(earlier[id], lives[id], played, start) })
    and every id in earlier.size..lives.size {
      lives[id].first_frame == start
        and lives[id].ends_as(arrivals(played)[id - earlier.size], start)
    }
}

proof fn rest_apart(lives: [Life], phrase: Phrase, lane: Int) {
  require stage.fits_in_a_lane(phrase, lane), lives.size == phrase.letters.size
  require every id, life in lives {
    life.poses.size == 1 and is_at_rest(life.at(0), phrase.letters[id], phrase, lane)
  }

  claim are_apart(lives, 0)

  prove every i in 0..lives.size {
    every j in 0..i {
      never_meet(lives[j].step(0), lives[i].step(0))
        and never_meet(lives[i].step(0), lives[j].step(0))
    }
  } by {
    scene.still_and_apart(lives[j].step(0), lives[i].step(0))
  }
}

// Two actors that never overlap are apart in the film, at every frame from the scene's start.
proof fn followers_stay_apart(
  a: Life,
  b: Life,
  first: Actor,
  second: Actor,
  last_tick: Int,
  start: Int,
  frame: Int,
) {
  require first.is_complete(last_tick), second.is_complete(last_tick)
  require a.ends_as(first, start), b.ends_as(second, start), never_overlap(first, second, last_tick)
  require start <= frame <= start + last_tick
  claim never_meet(a.step(frame), b.step(frame)) and never_meet(b.step(frame), a.step(frame))

  tick = min(frame - start, last_tick - 1)
  scene.stop_apart(first.step(tick), second.step(tick))
  scene.meeting_is_mutual(a.step(frame), b.step(frame))
}

proof fn two_stay_apart(
  earlier: [Life],
  lives: [Life],
  played: Scene,
  start: Int,
  i: Int,
  j: Int,
  frame: Int,
) {
  require start > 0, are_joined(earlier, lives, played, start)
  require every life in earlier { life.fits(start) }
  require every past in 0..start { are_apart(earlier, past) }
  require 0 <= j < i < lives.size, 0 <= frame <= start + played.last_tick
  claim never_meet(lives[i].step(frame), lives[j].step(frame))

  (a, b) = (lives[i], lives[j])
  scene.unseen_never_meets(a.step(frame), b.step(frame))
  if frame < start {
    if i < earlier.size {
      prove a.step(frame) == earlier[i].step(frame) and b.step(frame) == earlier[j].step(frame)
    }
  } else if j >= earlier.size {
    followers_stay_apart(
      a,
      b,
      arrivals(played)[i - earlier.size],
      arrivals(played)[j - earlier.size],
      played.last_tick,
      start,
      frame,
    )
  } else if played.actors.find_where(actor => a.ends_as(actor, start)) is some(first)
      and played.actors.find_where(actor => b.ends_as(actor, start)) is some(second) {
    // If both had one actor, they would have been standing in one place.
    if i < earlier.size {
      prove are_apart(earlier, start - 1)
      scene.start_in_one_place(earlier[i].step(start - 1), earlier[j].step(start - 1))
    }

    prove first != second
    if first > second {
      followers_stay_apart(
        a,
        b,
        played.actors[first],
        played.actors[second],
        played.last_tick,
        start,
        frame,
      )
    } else {
      followers_stay_apart(
        b,
        a,
        played.actors[second],
        played.actors[first],
        played.last_tick,
        start,
        frame,
      )
    }
  }
}

proof fn stay_apart(earlier: [Life], lives: [Life], played: Scene, start: Int) {
  require start > 0, are_joined(earlier, lives, played, start)
  require every life in earlier { life.fits(start) }
  require every past in 0..start { are_apart(earlier, past) }
  claim every life in lives { life.fits(start + played.last_tick + 1) }
  claim every frame in 0..start + played.last_tick + 1 { are_apart(lives, frame) }

  prove every frame in 0..start + played.last_tick + 1 {
    every i in 0..lives.size {
      every j in 0..i { never_meet(lives[i].step(frame), lives[j].step(frame)) }
    }
  } by {
    two_stay_apart(earlier, lives, played, start, i, j, frame)
  }
}

proof fn still_at_rest(
  earlier: [Life],
  lives: [Life],
  played: Scene,
  start: Int,
  frame: Int,
  phrase: Phrase,
  lane: Int,
) {
  require are_joined(earlier, lives, played, start), 0 <= frame <= start
  require show_just(sights(earlier, frame), phrase, lane)
  claim show_just(sights(lives, frame), phrase, lane)

  prove every id in 0..earlier.size { sights(lives, frame)[id] == sights(earlier, frame)[id] }
}

proof fn still_shows(earlier: [Life], lives: [Life], played: Scene, start: Int, passage: Passage) {
  require are_joined(earlier, lives, played, start), 0 <= passage.first, passage.last < start
  require passage.is_shown_by(earlier)
  claim passage.is_shown_by(lives)

  Passage { first, last, before, after, lane, .. } = passage
  still_at_rest(earlier, lives, played, start, first, before, lane)
  still_at_rest(earlier, lives, played, start, last, after, lane)
  prove every id in 0..earlier.size {
    every actor in passage.played.actors {
      lives[id].follows(actor, first + 1) == earlier[id].follows(actor, first + 1)
    }
  }
}

// Two actors that can be seen don't start alike, since they would overlap.
proof fn start_differently(played: Scene, i: Int, j: Int) {
  require 0 <= j < i < played.actors.size, played.actors[i].poses[0].opacity > 0
  claim played.actors[i].poses[0] != played.actors[j].poses[0]

  scene.start_in_one_place(played.actors[i].step(0), played.actors[j].step(0))
}

proof fn replays(
  earlier: [Life],
  lives: [Life],
  played: Scene,
  start: Int,
  phrase: Phrase,
  lane: Int,
) {
  require start > 0, every life in earlier { life.fits(start) }
  require are_joined(earlier, lives, played, start)
  require show_just(sights(earlier, start - 1), phrase, lane),
    show_just(played.sights(0), phrase, lane)
  claim replay(lives, played, start)

  prove every at, actor in played.actors {
    any life in lives { life.follows(actor, start) }
  } by {
    // A letter is standing where the actor starts, and no other actor can have taken it.
    if actor.poses[0].opacity > 0 and sights(earlier, start - 1).find(actor.poses[0]) is some(id) {
      prove is_carried_on(earlier[id], lives[id], played, start)
      if played.actors.find_where(other => lives[id].ends_as(other, start)) is some(found) {
        if found != at { start_differently(played, max(at, found), min(at, found)) }
      }

      prove lives[id].follows(actor, start)
    }
  }
}

proof fn ends_as_the_scene_does(
  lives: [Life],
  played: Scene,
  start: Int,
  phrase: Phrase,
  lane: Int,
) {
  require replay(lives, played, start), show_just(played.sights(played.last_tick), phrase, lane)
  claim show_just(sights(lives, start + played.last_tick), phrase, lane)

  (seen, planned) = (sights(lives, start + played.last_tick), played.sights(played.last_tick))
  prove every at, actor in played.actors { seen.has(planned[at]) } by {
    if lives.find_where(life => life.follows(actor, start)) is some(id) {
      prove seen[id] == planned[at]
    }
  }
}

proof fn shows_the_latest(earlier: [Life], lives: [Life], passage: Passage) {
  spec (first, last, played) = (passage.first, passage.last, passage.played)
  spec (before, after, lane) = (passage.before, passage.after, passage.lane)

  require first >= 0,
    last == first + 1 + played.last_tick,
    every life in earlier { life.fits(first + 1) }
  require are_joined(earlier, lives, played, first + 1),
    show_just(sights(earlier, first), before, lane)
  require show_just(played.sights(0), before, lane),
    show_just(played.sights(played.last_tick), after, lane)
  require not is_anagram(before.letters, after.letters)
    or every actor in played.actors { actor.is_solid() }

  claim passage.is_shown_by(lives) and show_just(sights(lives, last), after, lane)

  still_at_rest(earlier, lives, played, first + 1, first, before, lane)
  replays(earlier, lives, played, first + 1, before, lane)
  ends_as_the_scene_does(lives, played, first + 1, after, lane)
}
