import random
import unicode
import ./counting { Counting }
import ./font { Pen }
import ./samples { PuzzleChars, SampleChars, phrase, puzzle, text_of }

// The pens whose boxes are larger than the default's.
type BoldPen = Pen where it >= 14

// What can be seen at a tick, in reading order.
fn showing(played: Scene, tick: Int) -> List<(Int, Int, Char, Int)> {
  played.actors
    .filter(actor => actor.poses[tick].opacity > 0)
    .map(
      actor => (
        actor.poses[tick].at.y,
        actor.poses[tick].at.x,
        actor.poses[tick].shape.char,
        actor.poses[tick].opacity,
      )
    )
    .sorted_by(((y, x, _, _)) => (y, x))
}

fn at_rest(resting: Phrase, lane: Int) -> List<(Int, Int, Char, Int)> {
  resting.letters.map(
    letter => (stage.resting_place(letter, resting, lane).y, letter.x, letter.char, 100)
  )
}

// A Scene has no overlaps, so what's left to test is that there is one, and how it starts and ends.
fn play(
  first: Str,
  second: Str,
  width: Int = 20,
  counting: Counting = :exact,
  pen: Pen = font.default_pen,
) -> Scene {
  (before, after) =
    (layout.typeset(first, width, counting, pen), layout.typeset(second, width, counting, pen))
  lane = stage.lane_height([before, after])
  played = change(before, after, lane)
  expect showing(played, 0) == at_rest(before, lane)
  expect showing(played, played.last_tick) == at_rest(after, lane)
  for actor in played.actors {
    for pose in [actor.poses[0], actor.poses[played.last_tick]] {
      expect pose.opacity == 0 or pose.tint is none
    }
  }

  played
}

fn Actor.char(self) -> Char { @poses[0].shape.char }

// What it's tinted for, at each tick that it's tinted.
fn Actor.errands(self) -> List<Errand> { @poses.filter_map(pose => pose.tint?.errand) }

fn Actor.keeps_baseline(self) -> Bool { @poses.all(pose => pose.at.y == @poses[0].at.y) }

test "any phrase can become any other" (a: SampleChars, b: SampleChars) {
  _ = play(text_of(a), text_of(b))
}

test "an anagram's letters are all solid all the time" (chars: SampleChars) {
  played = play(text_of(chars), text_of(chars.reversed()))
  expect played.actors.all(actor => actor.poses.all(pose => pose.opacity == 100))
}

test "on one line, just a longest common sequence keeps to the baseline" (
  a: SampleChars,
  b: SampleChars,
) {
  (first, second) =
    (text_of(a).replace("\n", "").first_bytes(20), text_of(b).replace("\n", "").first_bytes(20))
  expect play(first, second).actors.count(actor => actor.keeps_baseline())
    == subsequence.keep(phrase(first), phrase(second)).pairs.size
}

test "nothing moves if the phrase is the same" {
  expect play("one\ntwo", "one\ntwo").last_tick == 1
}

test "awkward changes" {
  (first, second) = each(
    ("", ""),
    ("", "all new"),
    ("ABCDEFGHIJKLMNOPQRST", "TSRQPONMLKJIHGFEDCBA"),
    ("WWWWWiiiiii", "iiiiiiWWWWW"),
    ("abc\ndef\nghi\njkl", "lkj\nihg\nfed\ncba"),
    ("a\nb\nc\nd\ne", "edcba"),
    ("Ångström, ça va", "va ça, mörtsgnÅ"),
    ("a b", "\n\n\nab"),
  )
  pen = each(9, 14, 16, 18)
  _ = play(first, second, pen: pen)
  _ = play(second, first, pen: pen)
}

test "the route of last resort works for every letter" (a: SampleChars, b: SampleChars) {
  send_all_by_the_margin(phrase(text_of(a + b)), phrase(text_of(b.reversed() + a)))
}

test "the route of last resort has room for a change of case" (a: PuzzleChars, b: PuzzleChars) {
  send_all_by_the_margin(puzzle(text_of(a + b)), puzzle(other_case(text_of(b.reversed() + a))))
}

test "the route of last resort has room for any pen" (a: PuzzleChars, b: PuzzleChars, pen: Pen) {
  send_all_by_the_margin(
    layout.typeset(text_of(a + b), 20, :puzzle, pen),
    layout.typeset(other_case(text_of(b.reversed() + a)), 20, :puzzle, pen),
  )
}

// A change that's planned up to the hoppers' routes, so that a test can choose how they're found.
data Draft { before: Phrase, after: Phrase, plan: Plan, hoppers: List<Int>, missing: List<Letter> }

fn Draft.new(before: Phrase, after: Phrase) -> Draft {
  kept = subsequence.keep(before, after)
  matched = matching.match_letters(before, after, kept)
  var plan = Plan(before, after, kept, matched, stage.lane_height([before, after]))
  hoppers = plan.clear_and_slide(kept, matched)
  Draft { before, after, plan, hoppers, missing: matched.missing }
}

// Plans the rest, and expects the change to end on its second phrase.
fn Draft.finish(edit self) -> Scene {
  @plan.bring_in(@missing)
  played = @plan.perform(@before, @after)
  expect showing(played, played.last_tick) == at_rest(@after, stage.lane_height([@before, @after]))
  played
}

fn send_all_by_the_margin(before: Phrase, after: Phrase) {
  var draft = Draft(before, after)
  for id in draft.hoppers { draft.plan.send_by_the_margin(id) }
  _ = draft.finish()
}

// A search is chosen by the phrases' length, but each has to work for any.
test "every search gets each hopper home, by way of a lane" (
  a: PuzzleChars,
  b: PuzzleChars,
  pen: Pen,
  search: Search,
) {
  before = layout.typeset(text_of(a + b), 20, :puzzle, pen)
  after = layout.typeset(other_case(text_of(b + a)), 20, :puzzle, pen)
  var draft = Draft(before, after)
  draft.plan.search = search
  draft.plan.route(draft.hoppers)
  played = draft.finish()
  expect draft.hoppers.all(id => played.actors[id].poses.any(pose => pose.tint is not none))
}

fn search_for(first: Str, second: Str) -> Search {
  Draft(phrase(first), phrase(second)).plan.search
}

expect search_for("a".repeat(100), "e\u{301}".repeat(100)) is :short
expect search_for("a".repeat(101), "") is :long
expect search_for("", "a ".repeat(51)) is :long

test "a long phrase is only a crowd if most of its letters change lines" {
  (a, b) = ("aaaa ".repeat(12), "bbbb ".repeat(12))
  expect search_for(a + b, b + a) is :crowded
  expect search_for(a + b, "\n\n\n" + a + b) is :long
  expect search_for(a[..50] + b[..50], b[..50] + a[..50]) is :short
}

test "no two hoppers start together" (chars: SampleChars) {
  text = text_of(chars).replace("\n", "").first_bytes(20).text()
  starts = play(text, text.char_list().reversed().map(char => "{char}").join("")).actors
    .filter_map(actor => actor.poses.find_where(pose => pose.at.y != actor.poses[0].at.y))
  expect Set.of(starts).size == starts.size
}

test "L goes over, M goes under, and they're in the air together" {
  played = play("LEMON", "MELON")
  [l, m] = played.actors.filter(actor => not actor.keeps_baseline()) else panic("two should hop")
  expect l.char() == 'L' and l.poses.all(pose => pose.at.y <= 0)
  expect m.char() == 'M' and m.poses.all(pose => pose.at.y >= 0)
  expect List
    .filled_by(played.last_tick, tick => tick)
    .any(tick => l.poses[tick].at.y < 0 < m.poses[tick].at.y)
}

test "a change across two lines takes only a few seconds" {
  played = play("THE PUBLIC ART GALLERIES", "LARGE PICTURE HALLS I BET")
  expect scene.tick_time * played.last_tick < 6s
}

// Each letter, in Unicode order, with what it's tinted for, if anything.
fn errands_by_letter(played: Scene) -> List<(Char, Errand?)> {
  played.actors.map(actor => (actor.char(), actor.errands().first())).sorted_by(((char, _)) => char)
}

test "each letter is tinted for what it does, and a kept one isn't" {
  expect errands_by_letter(play("LEMONS", "MELONY")) == [
    ('E', none),
    ('L', :over),
    ('M', :under),
    ('N', none),
    ('O', none),
    ('S', :leaving),
    ('Y', :arriving),
  ]
}

test "on any number of lines, the kept letters hold their baselines, and the others leave them" (
  a: SampleChars,
  b: SampleChars,
) {
  (first, second) = (text_of(a + b.first_items(12)), text_of(b + a.first_items(12)))
  (before, after) = (phrase(first), phrase(second))
  lane = stage.lane_height([before, after])
  played = play(first, second)
  kept = subsequence.keep(before, after).pairs
  var baselines = Map<Int, List<Int>>()
  for letter in before.letters {
    start = stage.resting_place(letter, before, lane)
    actor = played.actors.first_where(
      each_actor => each_actor.poses[0] == Pose { shape: letter.shape(), at: start, opacity: 100 }
    ) else panic("a letter has no actor")
    heights = actor.poses.map(pose => pose.at.y)
    pair = kept.first_where(each_pair => each_pair.from == letter) else {
      expect actor.poses.any(pose => pose.tint is not none)
      continue
    }

    expect actor.poses[played.last_tick].at == stage.resting_place(pair.to, after, lane)

    // It only rises or sinks with its whole line, as the lines move apart and close up.
    expect heights == baselines.get_or_insert(letter.line, heights)
    for tick in spreading_ticks..played.last_tick - spreading_ticks {
      expect heights[tick + 1] == heights[tick]
    }

    expect actor.poses.all(pose => pose.tint is none)
  }
}

// The samples have just six letters, and none that's very wide, tall or flat.
test "a plan is found for the font's odder letters, in narrow and wide lines" (
  seed: u64,
  bold_pen: BoldPen,
) {
  chars = "W—@.|_`ÅģĵÇ…i1  \n".char_list()
  var rng = random.new(seed)
  first = List.filled_by(rng.below(30), _ => "{rng.choice(chars) else ' '}")
  var second = first + List.filled_by(rng.below(4), _ => "{rng.choice(chars) else ' '}")
  rng.shuffle(edit second)
  width = [1, 6, 60][rng.below(3)]
  for pen in [font.default_pen, Int(bold_pen)] {
    _ = play(first.join(""), second.join(""), width, pen: pen)
    _ = play(second.join(""), first.join(""), width, pen: pen)
  }
}

test "letters drop out and arrive one after another, and fade by degrees" {
  actors = play("abc", "xyz").actors
  for is_leaving in [true, false] {
    group = actors.filter(actor => (actor.poses[0].opacity > 0) == is_leaving)
    starts = group.filter_map(actor => actor.poses.find_where(pose => pose.at != actor.poses[0].at))
    expect Set.of(starts).size == 3
    for actor in group {
      opacities =
        actor.poses.map(pose => if is_leaving { 100 - pose.opacity } else { pose.opacity })
      for tick in 1..opacities.size { expect 0 <= opacities[tick] - opacities[tick - 1] <= 25 }
    }
  }
}

// The comma has the same place in both phrases, and two apostrophes could slide by above it.
test "a letter that isn't kept hops, even if nothing would hit it" {
  (first, second) = ("'AiAgAAg'iA,,i'iii'A", "Ag'gAgA'g'g''g,Wgggg")
  stayers = play(first, second).actors.filter(actor => actor.keeps_baseline())
  expect stayers.size == subsequence.keep(phrase(first), phrase(second)).pairs.size
}

// The P makes way by rising to the lane above it, but then it comes down and passes under the line.
test "a hopper that waits above the line, and then goes under it, is tinted as going under" {
  p = play("T>GPqET", ">qEPGTT").actors.first_where(actor => actor.char() == 'P')
    else panic("there's no P")
  expect p.poses.any(pose => pose.at.y < 0)
  expect p.poses.filter(pose => pose.at.y < 0).all(pose => pose.at.x == p.poses[0].at.x)
  expect p.errands().all(errand => errand is :under)
}

// The side of its new baseline that a hopper is on, in each step that takes it sideways.
fn Actor.sides_passed(self) -> List<Errand> {
  landing = (@poses.find_last_where(pose => pose.tint is not none) else return []) + 1
  var sides = List<Errand>()
  for tick in 0..landing {
    (from, to) = (@poses[tick].at, @poses[tick + 1].at)
    if from.x != to.x {
      sides.push(if from.y + to.y < 2 * @poses[landing].at.y { :over } else { :under })
    }
  }

  sides
}

// A shuffle of different letters makes a crowd, in which many have to wait.
test "a hopper is only tinted as going over a line, or under it, if it does" (seed: u64) {
  var rng = random.new(seed), letters = "ABCDEFGHIJKLMNOP".char_list().map(char => "{char}")
  first = letters.join("")
  rng.shuffle(edit letters)
  if rng.below(2) == 0 { letters.insert(rng.below(letters.size), "\n") }
  for actor in play(first, letters.join("")).actors {
    sides = actor.sides_passed()
    errands = actor.errands()
    expect errands.all(errand => errand == errands[0] and (sides.is_empty() or sides.has(errand)))
  }
}

fn other_case(text: Str) -> Text {
  text.char_list()
    .map(
      char => "{if unicode.is_upper(char) { unicode.lower_char(char) } else { unicode.upper_char(char) }}"
    )
    .join("")
}

// Each character that the actor shows, in turn.
fn Actor.spellings(self) -> Text {
  var chars = @poses.map(pose => "{pose.shape.char}")
  chars.dedup()
  chars.join("")
}

test "for a puzzler, the L of Listen becomes l, and the s becomes S" {
  actors = play("Listen", "Silent", 20, :puzzle).actors
  expect actors.map(actor => actor.spellings()).sorted() == ["Ll", "e", "i", "n", "sS", "t"]
  expect actors.all(actor => actor.poses.all(pose => pose.opacity == 100))
}

test "a letter changes case once at most, and stays solid" (a: PuzzleChars, b: PuzzleChars) {
  for actor in play(text_of(a), text_of(b), 20, :puzzle).actors {
    char = "{actor.char()}"
    if actor.spellings() == char { continue }
    expect actor.spellings() == char + other_case(char)
    expect actor.poses.all(pose => pose.opacity == 100)
  }
}

test "if only the case changes, every letter slides" (chars: PuzzleChars) {
  text = text_of(chars).replace("\n", "")
  expect play(text, other_case(text), 60, :puzzle).actors.all(actor => actor.keeps_baseline())
}

test "a letter that doesn't move changes case during the change, and not at either end" {
  [actor] = play("O", "o", 20, :puzzle).actors else panic("there should be one")
  expect actor.spellings() == "Oo"
  [still] = play("M", "m", 20, :puzzle).actors else panic("there should be one")
  expect still.poses.map(pose => (pose.at.x, pose.shape.char))
    == [(-30, 'M'), (-30, 'm'), (-30, 'm')]
}

// The accent of an î is wider than its stem, so neither its box nor its capital's holds the other.
test "every letter can change case within the gap beside it, however far it slides" {
  for char in samples.alphabet() {
    first = puzzle("{char}").letters[0]
    last = puzzle(other_case("{char}")).letters[0]
    who = Traveler { id: 0, first_box: first.box, last_box: last.box, presence: :staying }
    for x in -150..=150 {
      (source, target) = (Point { x: 0, y: 0 }, Point { x, y: 0 })
      points = [source] + motion.through([source, target], 0) + [target]
      expect overhang(who, points, roomiest_case_change(who, points)) <= layout.letter_gap
    }
  }
}

// Lines that are tightly packed, and nearly the same, leave the sliders least room.
test "a plan is found when neighbors grow and shrink" (seed: u64, bold_pen: BoldPen) {
  chars = "îĩīïíĵľiljfrtgwaomÇ,'".char_list()
  var rng = random.new(seed)
  for _ in 0..20 {
    var first = "", second = ""
    for _ in 0..rng.below(12) {
      char = "{chars[rng.below(chars.size)]}"
      if rng.below(12) > 0 {
        first.add(if rng.below(2) == 0 { char } else { other_case(char) })
      }

      if rng.below(12) > 0 {
        second.add(if rng.below(2) == 0 { char } else { other_case(char) })
      }
    }

    for pen in [font.default_pen, Int(bold_pen)] { _ = play(first, second, 20, :puzzle, pen) }
  }
}

test "a puzzler's marks fade in plain ink where they stand, and the lines stay put for them" {
  actors = play("one,\ntwo", "one\ntwo!", 20, :puzzle).actors
  expect actors.all(actor => actor.keeps_baseline() and actor.poses.all(pose => pose.tint is none))
  marks = actors.filter(actor => actor.poses.any(pose => pose.opacity < 100))
  expect marks.map(actor => actor.char()) == [',', '!']
  for mark in marks {
    expect mark.poses.all(pose => pose.at == mark.poses[0].at)
    expect mark.poses.count(pose => 0 < pose.opacity < 100) == fading_ticks - 1
  }
}

test "a puzzler's marks hop to their twins, and spare letters and digits still drop out" {
  expect errands_by_letter(play("!ab7c", "ab!d", 20, :puzzle))
    == [('!', :over), ('7', :leaving), ('a', none), ('b', none), ('c', :leaving), ('d', :arriving)]
}

test "a mark that fades stays in its line, even when the lines move" (
  a: PuzzleChars,
  b: PuzzleChars,
) {
  (first, second) = (text_of(a), text_of(b))
  actors = play(first, second, 20, :puzzle).actors
  for mark in actors.filter(actor => actor.char() is ',' | '\'') {
    if mark.poses.all(pose => pose.opacity == 100) { continue }
    expect mark.poses.all(pose => pose.at.x == mark.poses[0].at.x and pose.tint is none)

    // It's level with each letter that slides along the same line.
    rest = if mark.poses[0].opacity > 0 { 0 } else { mark.poses.size - 1 }
    for slider in actors.filter(
      actor => actor.poses.all(pose => pose.opacity == 100 and pose.tint is none)
    ) {
      if slider.poses[rest].at.y != mark.poses[rest].at.y { continue }
      for tick, pose in mark.poses {
        expect pose.opacity == 0 or pose.at.y == slider.poses[tick].at.y
      }
    }
  }
}
