import ./samples { phrase, text_of }

fn film_of(texts: [Text]) -> Film { shoot(texts.map(text => phrase(text)), 1s) }

// An anagram is played by the same letters all the way round.
expect film_of(["LEMON", "MELON", "NO\nELM"]).lives.size == 5

// The T that comes back is a new one, since the first has dropped out.
expect film_of(["CAT", "CAR"]).lives.map(life => "{life.poses[0].shape.char}").sorted().join("")
  == "ACRTT"

test "every letter's keys run in order through the whole film" (
  a: samples.SampleChars,
  b: samples.SampleChars,
) {
  film = film_of([text_of(a), text_of(b), text_of(a.reversed())])
  for life in film.lives {
    keys = film.keys(life)
    expect keys[0].time == 0s and keys[keys.size - 1].time == film.length()
    for i in 1..keys.size { expect keys[i - 1].time < keys[i].time }
  }
}

test "each phrase rests for the hold, and each other frame lasts one tick" {
  film = film_of(["LEMON", "MELON", "MELON", "", "NO\nELM"])
  for frame in 0..film.times.size - 1 {
    expect film.times[frame + 1] - film.times[frame] == if film.cues.has(frame) { 1s } else { 50ms }
  }
}
