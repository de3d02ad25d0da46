// Where the lines and the lanes are while one phrase changes into the next.
//
// At rest, the lines are one lane apart. For a change they move apart, so that each line has a lane
// of its own above it, and another below.
import ./font
import ./geometry { Point, Rect }
import ./layout { Letter, Phrase }
import ./scene { Pose }

// The space between the letters of one lane and the next, which leaves room to round a corner.
const clearance = 24

// A lane is tall enough for any letter of any of the phrases.
pub fn lane_height(phrases: [Phrase]) -> Int {
  claim every phrase in phrases { fits_in_a_lane(phrase, result) }

  var top = -font.capital_height, bottom = 0
  for at, phrase in phrases {
    invariant every done in phrases[..at] { lie_between(done.letters, top, bottom) }

    for letter in phrase.letters {
      top = min(top, letter.box.top)
      bottom = max(bottom, letter.box.bottom)
    }
  }

  bottom - top + clearance
}

spec fn lie_between(letters: [Letter], top: Int, bottom: Int) -> Bool {
  every letter in letters { top <= letter.box.top and letter.box.bottom <= bottom }
}

pub spec fn fits_in_a_lane(phrase: Phrase, lane: Int) -> Bool {
  every a in phrase.letters {
    every b in phrase.letters { a.box.bottom - b.box.top < lane }
  }
}

// Where a letter stands while its phrase is at rest. The phrase is centered on the origin.
pub fn resting_place(letter: Letter, phrase: Phrase, lane: Int) -> Point {
  claim is_resting_place(result, letter, phrase, lane)

  Point { x: letter.x, y: letter.line * lane - (phrase.line_count - 1) * lane / 2 }
}

pub spec fn is_resting_place(at: Point, letter: Letter, phrase: Phrase, lane: Int) -> Bool {
  at.x == letter.x and at.y + (phrase.line_count - 1) * lane / 2 == letter.line * lane
}

// The letter is in its place, solid, and in plain ink.
pub spec fn is_at_rest(sight: Pose, letter: Letter, phrase: Phrase, lane: Int) -> Bool {
  sight.shape == letter.shape()
    and is_resting_place(sight.at, letter, phrase, lane)
    and sight.opacity == 100
    and sight.tint is none
}

// Every letter of the phrase is at rest, and nothing else can be seen.
pub spec fn show_just(sights: [Pose], phrase: Phrase, lane: Int) -> Bool {
  (every letter in phrase.letters {
    any sight in sights { is_at_rest(sight, letter, phrase, lane) }
  })
    and every sight in sights {
      sight.opacity <= 0 or any letter in phrase.letters { is_at_rest(sight, letter, phrase, lane) }
    }
}

// The lines of both phrases stand in rows. No letter of either is left of `left` or right of
// `right`.
pub type Stage {
  pub readonly lane: Int,
  row_pitch: Int,
  row_count: Int,
  line_shift: Int,
  left: Int,
  right: Int,
}

pub fn Stage.new(
  before: Phrase,
  after: Phrase,
  line_shift: Int,
  lane: Int,
  needs_lanes: Bool,
) -> Stage {
  letters = before.letters + after.letters
  Stage {
    lane,
    row_pitch: if needs_lanes { 3 * lane } else { lane },
    row_count: max(before.line_count, after.line_count),
    line_shift,
    left: letters.map(letter => letter.x + letter.box.left).min() else 0,
    right: letters.map(letter => letter.x + letter.box.right).max() else 0,
  }
}

// Where a letter of the first phrase is, once the lines have moved apart.
pub fn Stage.source(self, letter: Letter) -> Point {
  @in_row(letter.x, letter.line + max(@line_shift, 0))
}

// Where a letter of the second phrase has to be, before the lines close up.
pub fn Stage.target(self, letter: Letter) -> Point {
  @in_row(letter.x, letter.line - min(@line_shift, 0))
}

fn Stage.in_row(self, x: Int, row: Int) -> Point {
  Point { x, y: row * @row_pitch - (@row_count - 1) * @row_pitch / 2 }
}

// The place that's this many lanes below another, or above it if `lanes` is negative.
pub fn Stage.below(self, place: Point, lanes: Int) -> Point {
  Point { x: place.x, y: place.y + lanes * @lane }
}

// The x at which a letter can pass all the rows on their left, and on their right.
pub fn Stage.margins(self, box: Rect) -> [Int; 2] {
  [@left - clearance - box.right, @right + clearance - box.left]
}
