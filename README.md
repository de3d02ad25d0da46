# Letters Changing Places

Animates each phrase rearranging into the next, and the last into the first, as a looping SVG.

A longest common sequence of letters slides along the baseline. The others hop over (red) and under
(blue) with staggered starts, spare letters drop out (gray), and missing ones arrive (green). The
SVG has its own stroke letters and no script, so it plays in a browser or in an `<img>`.

## Running it

    stet build    # writes tmp/main

    tmp/main LEMON MELON -o lemon.svg
    tmp/main --capitals Listen Silent Tinsel --hold 1.5s > listen.svg
    tmp/main -w 14 "THE PUBLIC ART GALLERIES" "LARGE PICTURE HALLS I BET" -o art.svg
    tmp/main --puzzle "Clint Eastwood" "Old West action" -o clint.svg
    tmp/main --pen 12 LEMON MELON -o bold.svg
    tmp/main --check --puzzle "A decimal point" "I'm a dot in place!"

| Option | Meaning |
|-|-|
| `-o`, `--out FILE` | Save the SVG instead of printing it. |
| `-w`, `--width N` | Wrap lines at N characters. The default is 20, or more for long phrases. A newline in a phrase always starts a new line. |
| `--hold TIME` | How long each phrase rests, from `100ms` to `60s`. The default is `2s`. |
| `--pen N` | How thick the strokes are, as a whole number from 3 to 18. The default is 9, and a capital is 70 high. From 14, the letters stand a little farther apart, and an accent may touch its own letter. |
| `--capitals` | Draw every letter as a capital. Without it or `--puzzle`, `L` and `l` are different letters. |
| `--puzzle` | Ignore case and marks, as puzzlers do, but keep the spelling. A letter changes case on its way, and a spare or missing mark fades in its place. A mark is anything but a letter or a digit. Accents still count. |
| `--check` | Print a report instead of the picture. It needs two phrases or more, and can't be used with `-o`. |

`--check` compares each phrase with the next and, if there are three or more, the last with the
first. It exits with 0 if all are anagrams, and otherwise with 3.

    $ tmp/main --check --puzzle Listen Silent "Tinsels, 7s"
    1 to 2: anagram (6)
    2 to 3: not an anagram
      missing: 7 S S
    3 to 1: not an anagram
      spare: 7 S S

The number in brackets is how many characters count. Spare ones are those that the earlier phrase
has over, which would drop out of the picture, and missing ones are those that would arrive.

The font has printable ASCII, curly quotes, dashes, the ellipsis, and Latin letters with one grave,
acute, circumflex, tilde, macron, diaeresis, ring, caron or cedilla. Any other character, such as ż,
ğ or ø, is refused with exit code 2, as is a bad option. A failed save gives 1.

A sentence takes under a second to plan, 400 characters about 6 s, and 1,600 about 90 s. Long phrases
also play for longer: a change of 400 characters lasts over 20 s, and one of 1,600 about a minute.
The boldest pens can take about half as long again to plan.
A report on 10,000 characters takes a few hundredths of a second.

## How sure it is

The proofs run from a phrase's text to the film, which is the place of every letter in every frame.
They cover the runs that finish, and they stop before the film is written as an SVG. Here letters
are *alike* if they're identical or, with `--puzzle`, if they have the same capital.

**Proved:**
- A phrase is set with all of its letters and no others, in order, once its accents are composed.
  It's only refused for a character that the font lacks.
- The film rests on each phrase in turn for the whole hold, and ends on the first. At rest, each of
  the phrase's letters is solid and still in its place, and nothing else can be seen.
- Only letters that are alike are paired. Each letter is paired, dropped or brought in exactly once,
  and none is dropped while one like it is brought in.
- The film keeps to that matching. A paired letter goes from its one place to the other, and is
  solid all the way. It has its first shape and then its last, with one change at most, and no other.
- If two phrases have just the same letters and marks, nothing enters, leaves or fades. With
  `--puzzle`, their case may differ.
- A comparison finds each character that counts as often as it's over or short, in Unicode order.
  Those are just the ones that the matching leaves unpaired, apart from a puzzler's marks.
- The letters that are chosen for the baselines are a longest common sequence, line by line. No other
  way of lining up the shorter phrase within the longer keeps more. They're paired as chosen.
- Every pen has the same characters, with the same strokes.
- The film has the pen that its phrases were set with. In every frame, the points that define a
  letter's strokes are more than half that pen's width inside its box.

**Checked on every run:** the letters' boxes never overlap during a change, whichever shape each
has, and no letter changes shape just as the change ends. A change that fails the check stops the
program before anything is written. It's proved that if the changes pass, no two boxes that can be
seen overlap anywhere in the film: in a change, a rest or a join, or between two frames.

**Only tested:**
- That each character looks like itself. The strokes are compared with src/specimen.txt, which anyone
  can read. Every accented letter that the font accepts is checked to be its plain letter and its
  accent, and no two characters have the same strokes.
- Which characters have the same capital, and which are marks. That's tried for the whole font.
- That unpaired letters drop out or arrive, while a puzzler's marks fade in place in plain ink.
- The report's wording, which phrases it compares, its exit codes and its speed.
- That pictures without `--puzzle` are as they were before it, which is tried on six lists of phrases.
  Those and three puzzles are also as they were before `--pen`, without it or with `--pen 9`.
- That the SVG's strokes are as thick as the pen, that a bad pen is refused, and that the pen changes
  neither the line breaks nor the report.
- That the SVG shows the film. The tests compare its markup, and play its text back to look at each
  frame, the spelling, overlaps, the edges of the picture and the seam of the loop. None uses a
  browser.
- Spaces, line breaks and centering, how long the frames of a change last, and that the command
  passes its phrases and options on.
- That the chosen letters really slide along their baselines, that the others hop with staggered
  starts and in the right colors, and that repeated letters take the shortest trips.
- That a plan is always found, with every pen.

## The code

In src/, `layout` sets a phrase in the letters of `font` and `strokes`. `counting` says which are
alike, `anagrams` writes the report, and `subsequence` and `matching` choose which letter goes
where. `choreography`, `sliding` and `hopping` plan a change on a `stage`, from `routes`, `motion`
and the timetable in `traffic`, and `scene` checks it. `film` joins the changes, and `svg` writes
them. The lemmas are in src/proofs/.
