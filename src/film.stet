// Joins the changes into one loop, in which each letter lasts from its arrival until it leaves.
import ./choreography
import ./geometry { Point, Rect }
import ./layout { Phrase }
import ./scene { Pose, Scene }
import ./stage

pub data Key { time: Duration, pose: Pose }

// The keys run from the start of the film to its end, and the letter moves steadily between them.
pub data Life { char: Char, box: Rect, keys: List<Key> }

pub data Film { title: Text, length: Duration, lives: List<Life> }

// Each phrase rests for `hold`, and then changes into the next. The last changes into the first.
pub fn shoot(phrases: [Phrase], hold: Duration) -> Film {
  require phrases.size > 0, hold > 0s

  lane = stage.lane_height(phrases)
  title = phrases.map(phrase => phrase.text.replace("\n", " ")).join(" → ")
  var film = Film { title, length: 0s, lives: [] }
  for at, phrase in phrases {
    film.length += hold
    film.add(choreography.change(phrase, phrases[(at + 1) % phrases.size], lane))
  }

  for edit life in film.lives {
    if life.last_key().time < film.length {
      life.keys.push(Key { time: film.length, pose: life.last_key().pose })
    }
  }

  film
}

fn Film.add(edit self, played: Scene) {
  // An actor carries on the life of the identical letter that's standing in its place.
  var standing = Map<(Char, Point), Int>()
  for id, life in @lives {
    pose = life.last_key().pose
    if pose.opacity > 0 { standing[(life.char, pose.at)] = id }
  }

  for actor in played.actors {
    first = actor.poses[0]
    earlier = if first.opacity > 0 { standing.get((actor.char, first.at)) } else { none }
    id = earlier else @lives.size
    if earlier is none {
      @lives.push(Life { char: actor.char, box: actor.box, keys: [Key { time: 0s, pose: first }] })
    }

    for tick, pose in actor.poses {
      @lives[id].keys.push(Key { time: @length + scene.tick_time * tick, pose })
    }
  }

  @length += scene.tick_time * played.last_tick
}

fn Life.last_key(self) -> Key { @keys[@keys.size - 1] }

// The smallest rectangle that's centered on the resting phrases, and that no letter ever leaves.
pub fn Film.extent(self) -> Rect {
  var x = 0, y = 0
  for life in @lives {
    for key in life.keys {
      box = life.box.placed(key.pose.at)
      x = max(x, max(-box.left, box.right))
      y = max(y, max(-box.top, box.bottom))
    }
  }

  Rect { left: -x, top: -y, right: x, bottom: y }
}
