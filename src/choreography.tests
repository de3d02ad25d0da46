import random
import ./samples { Keys, phrase, typed }

// What can be seen at a tick, in reading order.
fn showing(played: Scene, tick: Int) -> List<(Int, Int, Char, Int)> {
  played.actors
    .filter(actor => actor.poses[tick].opacity > 0)
    .map(
      actor => (
        actor.poses[tick].at.y,
        actor.poses[tick].at.x,
        actor.poses[tick].shape.char,
        actor.poses[tick].opacity,
      )
    )
    .sorted_by(((y, x, _, _)) => (y, x))
}

fn at_rest(resting: Phrase, lane: Int) -> List<(Int, Int, Char, Int)> {
  resting.letters.map(
    letter => (stage.resting_place(letter, resting, lane).y, letter.x, letter.char, 100)
  )
}

// A Scene has no overlaps, so what's left to test is that there is one, and how it starts and ends.
fn play(first: Str, second: Str, width: Int = 20) -> Scene {
  (before, after) = (layout.typeset(first, width), layout.typeset(second, width))
  lane = stage.lane_height([before, after])
  played = change(before, after, lane)
  expect showing(played, 0) == at_rest(before, lane)
  expect showing(played, played.last_tick) == at_rest(after, lane)
  for actor in played.actors {
    for pose in [actor.poses[0], actor.poses[played.last_tick]] {
      expect pose.opacity == 0 or pose.tint is none
    }
  }

  played
}

fn Actor.char(self) -> Char { @poses[0].shape.char }

fn Actor.keeps_baseline(self) -> Bool { @poses.all(pose => pose.at.y == @poses[0].at.y) }

test "any phrase can become any other" (a: Keys, b: Keys) { _ = play(typed(a), typed(b)) }

test "an anagram's letters are all solid all the time" (keys: Keys) {
  played = play(typed(keys), typed(keys.reversed()))
  expect played.actors.all(actor => actor.poses.all(pose => pose.opacity == 100))
}

test "on one line, just a longest common sequence keeps to the baseline" (a: Keys, b: Keys) {
  (first, second) =
    (typed(a).replace("\n", "").first_bytes(20), typed(b).replace("\n", "").first_bytes(20))
  expect play(first, second).actors.count(actor => actor.keeps_baseline())
    == subsequence.keep(phrase(first), phrase(second)).pairs.size
}

test "nothing moves if the phrase is the same" {
  expect play("one\ntwo", "one\ntwo").last_tick == 1
}

test "awkward changes" {
  (first, second) = each(
    ("", ""),
    ("", "all new"),
    ("ABCDEFGHIJKLMNOPQRST", "TSRQPONMLKJIHGFEDCBA"),
    ("WWWWWiiiiii", "iiiiiiWWWWW"),
    ("abc\ndef\nghi\njkl", "lkj\nihg\nfed\ncba"),
    ("a\nb\nc\nd\ne", "edcba"),
    ("Ångström, ça va", "va ça, mörtsgnÅ"),
    ("a b", "\n\n\nab"),
  )
  _ = play(first, second)
  _ = play(second, first)
}

test "the route of last resort works for every letter" (a: Keys, b: Keys) {
  (before, after) = (phrase(typed(a + b)), phrase(typed(b.reversed() + a)))
  lane = stage.lane_height([before, after])
  kept = subsequence.keep(before, after)
  matched = matching.match_letters(before, after, kept)
  var plan = Plan(before, after, kept, matched, lane)
  for id in plan.clear_and_slide(kept, matched) { plan.send_by_the_margin(id) }
  plan.bring_in(matched.missing)
  played = plan.perform(before, after)
  expect showing(played, played.last_tick) == at_rest(after, lane)
}

test "no two hoppers start together" (keys: Keys) {
  text = typed(keys).replace("\n", "").first_bytes(20).text()
  starts = play(text, text.char_list().reversed().map(char => "{char}").join("")).actors
    .filter_map(actor => actor.poses.find_where(pose => pose.at.y != actor.poses[0].at.y))
  expect Set.of(starts).size == starts.size
}

test "L goes over, M goes under, and they're in the air together" {
  played = play("LEMON", "MELON")
  [l, m] = played.actors.filter(actor => not actor.keeps_baseline()) else panic("two should hop")
  expect l.char() == 'L' and l.poses.all(pose => pose.at.y <= 0)
  expect m.char() == 'M' and m.poses.all(pose => pose.at.y >= 0)
  expect List
    .filled_by(played.last_tick, tick => tick)
    .any(tick => l.poses[tick].at.y < 0 < m.poses[tick].at.y)
}

test "a change across two lines takes only a few seconds" {
  played = play("THE PUBLIC ART GALLERIES", "LARGE PICTURE HALLS I BET")
  expect scene.tick_time * played.last_tick < 6s
}

test "each letter is tinted for what it does, and a kept one isn't" {
  errands = play("LEMONS", "MELONY").actors
    .map(actor => (actor.char(), actor.poses.filter_map(pose => pose.tint?.errand).first()))
  expect errands.sorted_by(((char, _)) => char) == [
    ('E', none),
    ('L', :over),
    ('M', :under),
    ('N', none),
    ('O', none),
    ('S', :leaving),
    ('Y', :arriving),
  ]
}

test "on any number of lines, the kept letters hold their baselines, and the others leave them" (
  a: Keys,
  b: Keys,
) {
  (first, second) = (typed(a + b.first_items(12)), typed(b + a.first_items(12)))
  (before, after) = (phrase(first), phrase(second))
  lane = stage.lane_height([before, after])
  played = play(first, second)
  kept = subsequence.keep(before, after).pairs
  var baselines = Map<Int, List<Int>>()
  for letter in before.letters {
    start = stage.resting_place(letter, before, lane)
    actor = played.actors.first_where(
      each_actor => each_actor.poses[0] == Pose { shape: letter.shape(), at: start, opacity: 100 }
    ) else panic("a letter has no actor")
    heights = actor.poses.map(pose => pose.at.y)
    pair = kept.first_where(each_pair => each_pair.from == letter) else {
      expect actor.poses.any(pose => pose.tint is not none)
      continue
    }

    expect actor.poses[played.last_tick].at == stage.resting_place(pair.to, after, lane)

    // It only rises or sinks with its whole line, as the lines move apart and close up.
    expect heights == baselines.get_or_insert(letter.line, heights)
    for tick in spreading_ticks..played.last_tick - spreading_ticks {
      expect heights[tick + 1] == heights[tick]
    }

    expect actor.poses.all(pose => pose.tint is none)
  }
}

// The samples have just six letters, and none that's very wide, tall or flat.
test "a plan is found for the font's odder letters, in narrow and wide lines" (seed: u64) {
  chars = "W—@.|_`ÅģĵÇ…i1  \n".char_list()
  var rng = random.new(seed)
  first = List.filled_by(rng.below(30), _ => "{rng.choice(chars) else ' '}")
  var second = first + List.filled_by(rng.below(4), _ => "{rng.choice(chars) else ' '}")
  rng.shuffle(edit second)
  width = [1, 6, 60][rng.below(3)]
  _ = play(first.join(""), second.join(""), width)
  _ = play(second.join(""), first.join(""), width)
}

test "letters drop out and arrive one after another, and fade by degrees" {
  actors = play("abc", "xyz").actors
  for is_leaving in [true, false] {
    group = actors.filter(actor => (actor.poses[0].opacity > 0) == is_leaving)
    starts = group.filter_map(actor => actor.poses.find_where(pose => pose.at != actor.poses[0].at))
    expect Set.of(starts).size == 3
    for actor in group {
      opacities =
        actor.poses.map(pose => if is_leaving { 100 - pose.opacity } else { pose.opacity })
      for tick in 1..opacities.size { expect 0 <= opacities[tick] - opacities[tick - 1] <= 25 }
    }
  }
}

// The comma has the same place in both phrases, and two apostrophes could slide by above it.
test "a letter that isn't kept hops, even if nothing would hit it" {
  (first, second) = ("'AiAgAAg'iA,,i'iii'A", "Ag'gAgA'g'g''g,Wgggg")
  stayers = play(first, second).actors.filter(actor => actor.keeps_baseline())
  expect stayers.size == subsequence.keep(phrase(first), phrase(second)).pairs.size
}

// The P makes way by rising to the lane above it, but then it comes down and passes under the line.
test "a hopper that waits above the line, and then goes under it, is tinted as going under" {
  p = play("T>GPqET", ">qEPGTT").actors.first_where(actor => actor.char() == 'P')
    else panic("there's no P")
  expect p.poses.any(pose => pose.at.y < 0)
  expect p.poses.filter(pose => pose.at.y < 0).all(pose => pose.at.x == p.poses[0].at.x)
  expect p.poses.filter_map(pose => pose.tint?.errand).all(errand => errand is :under)
}

// The side of its new baseline that a hopper is on, in each step that takes it sideways.
fn Actor.sides_passed(self) -> List<Errand> {
  landing = (@poses.find_last_where(pose => pose.tint is not none) else return []) + 1
  var sides = List<Errand>()
  for tick in 0..landing {
    (from, to) = (@poses[tick].at, @poses[tick + 1].at)
    if from.x != to.x {
      sides.push(if from.y + to.y < 2 * @poses[landing].at.y { :over } else { :under })
    }
  }

  sides
}

// A shuffle of different letters makes a crowd, in which many have to wait.
test "a hopper is only tinted as going over a line, or under it, if it does" (seed: u64) {
  var rng = random.new(seed), letters = "ABCDEFGHIJKLMNOP".char_list().map(char => "{char}")
  first = letters.join("")
  rng.shuffle(edit letters)
  if rng.below(2) == 0 { letters.insert(rng.below(letters.size), "\n") }
  for actor in play(first, letters.join("")).actors {
    sides = actor.sides_passed()
    errands = actor.poses.filter_map(pose => pose.tint?.errand)
    expect errands.all(errand => errand == errands[0] and (sides.is_empty() or sides.has(errand)))
  }
}
