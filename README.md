# Letters Changing Places

Animates each phrase rearranging into the next, and the last into the first, as a looping SVG.

A longest common sequence of letters slides along the baseline. The others hop over (red) and under
(blue) with staggered starts, spare letters drop out (gray), and missing ones arrive (green). The
SVG has its own stroke letters and no script, so it plays in a browser or in an `<img>`.

## Running it

    stet build    # writes tmp/main

    tmp/main LEMON MELON -o lemon.svg
    tmp/main --capitals Listen Silent Tinsel --hold 1.5s > listen.svg
    tmp/main -w 14 "THE PUBLIC ART GALLERIES" "LARGE PICTURE HALLS I BET" -o art.svg
    tmp/main --puzzle "Clint Eastwood" "Old West action" -o clint.svg
    tmp/main --pen 12 LEMON MELON -o bold.svg
    tmp/main --check --puzzle "A decimal point" "I'm a dot in place!"
    tmp/main -o dash.svg -- -ology gooly

| Option | Meaning |
|-|-|
| `-o`, `--out FILE` | Save the SVG instead of printing it. `-o` takes its file only as the next word, and a longer word that begins with `-o` is refused. `--out=FILE` works too. |
| `-w`, `--width N` | Wrap lines at N characters. The default is 20, or more for long phrases. A newline in a phrase always starts a new line. |
| `--hold TIME` | How long each phrase rests, from `100ms` to `60s`. The default is `2s`. |
| `--pen N` | How thick the strokes are, as a whole number from 3 to 18. The default is 9, and a capital is 70 high. From 14, the letters stand a little farther apart, and an accent above a letter rises one unit for each unit of pen over 13. Rings and double quotes may fill in. |
| `--capitals` | Draw every letter as a capital. Without it or `--puzzle`, `L` and `l` are different letters. |
| `--puzzle` | Ignore case and marks, as puzzlers do, but keep the spelling. A letter changes case on its way, and a spare or missing mark fades in its place. A mark is anything but a letter or a digit. Accents still count. |
| `--check` | Print a report instead of the picture. It needs two phrases or more, and can't be used with `-o`. |
| `--` | Every word after it is a phrase. Put it after the options and before the phrases, if one of them begins with a dash. |

`--check` compares each phrase with the next and, if there are three or more, the last with the
first. It exits with 0 if all are anagrams, and otherwise with 3.

    $ tmp/main --check --puzzle Listen Silent "Tinsels, 7s"
    1 to 2: anagram (6)
    2 to 3: not an anagram
      missing: 7 S S
    3 to 1: not an anagram
      spare: 7 S S

The number in brackets is how many characters count. Spare ones are those that the earlier phrase
has over, which would drop out of the picture, and missing ones are those that would arrive.

In a phrase, a tab or a no-break space (U+00A0 or U+202F) is one ordinary space. A carriage return,
alone or with a newline after it, is one newline. Newlines at the very end are dropped.

The font has printable ASCII and ‘ ’ “ ” – — …. It also has the letters A to Z, in either case, with
one grave, acute, circumflex, tilde, macron, diaeresis, ring, caron or cedilla, if Unicode has that
letter as a single character. The caron of ď, ľ, ť and Ľ is a wedge on top, where printed Czech and
Slovak have a mark like an apostrophe. Anything else, such as ż, ğ, ø or n̈, is refused with exit code
2, as is a bad option. A failed save gives 1.

These are the times to plan two phrases on a fast computer. A slower one may take twice as long.

| Characters | A shuffled paragraph | The same with `-w 1` | Two blocks of repeated words that trade places |
|-|-|-|-|
| 100 | 0.3 s | 0.6 s | up to 1.5 s |
| 400 | 2.5 s | 1.5 s | 2 to 2.5 s |
| 1,600 | 20 s | 8 s | 35 to 45 s, and 1 GB of memory |

At other widths, the paragraph of 400 takes from 0.5 to 3.5 s. The boldest pens can take about half as
long again. Long phrases also play for longer: a change of 400 characters lasts 20 to 35 s, and one of
1,600 about a minute, or over two if blocks trade places.
A report on 10,000 characters takes a few hundredths of a second.

## How sure it is

The proofs are about the *film*, which is the program's plan of every letter's place in every frame.
They don't cover writing it as an SVG, and they don't promise that a run finishes, or how soon.
Here a "letter" is any character but a space or a newline. Two are *alike* if they're identical or,
with `--puzzle`, if they have the same capital.

**Proved:**
- A phrase is laid out with all of its letters and no others, in order. A letter and its accent count
  as one. A phrase is only refused for a character that the font lacks, or with `--capitals`, for
  one whose capital it lacks.
- The film rests on each phrase in turn for the whole hold, and ends on the first. At rest, each of
  the phrase's letters is solid and still in its place, and nothing else can be seen.
- In a change, each letter either goes to the place of one that's alike, or leaves, or arrives. None
  leaves while one like it arrives.
- A letter that goes to a new place is solid all the way, and never turns into a different one. With
  `--puzzle` it may change case, once at most.
- If two phrases have just the same letters and marks, nothing enters, leaves or fades. With
  `--puzzle`, their case may differ.
- `--check` finds each spare or missing character as often as it's over or short, in Unicode order.
  Those are just the ones that leave or arrive in the film, apart from the marks that `--puzzle`
  ignores.
- The letters that are chosen to slide are a longest common sequence, line by line. So wrapping can
  leave fewer of them. A phrase with fewer lines is lined up where the most letters can slide.
- Every pen has the same characters, with the same strokes, except that an accent above a letter
  rises one unit for each unit of pen over 13. Which strokes are such an accent is only tested.
- In every frame, each letter has a box around it, with room for its strokes at the chosen pen.

**Checked whenever a picture is made:** the boxes of visible letters never overlap during a change.
If they did, the program would stop before writing anything. It's proved that once the changes pass
this check, those boxes don't overlap anywhere in the film, even between frames. A letter shares its
box with its accent.

**Only tested:**
- That each character looks like itself. The strokes are compared with src/specimen.txt, which anyone
  can read. Every accented letter that the font accepts is checked to be its plain letter and its
  accent, and no two characters have the same strokes. No test judges how they read with a bold pen.
- That each accent above a letter is as clear of it with a bolder pen as at 13. That's tried for the
  whole font.
- Which characters have the same capital, and which are marks. That's tried for the whole font.
- How letters leave and arrive: they drop out or come down, while a puzzler's marks fade in place in
  plain ink.
- The report's verdict of "anagram" or "not an anagram", the rest of its wording, which phrases it
  compares, its exit codes and its speed.
- That pictures without `--puzzle` are as they were before it, which is tried on six lists of phrases.
  Those and three puzzles are also as they were before `--pen`, without it or with `--pen 9`.
- That the SVG's strokes are as thick as the pen, that a bad pen is refused, and that the pen changes
  neither the line breaks nor the report.
- That the SVG shows the film. The tests compare its markup, and play its text back to look at each
  frame, the spelling, overlaps, the edges of the picture and the seam of the loop. None uses a
  browser.
- Spaces, line breaks and centering, how long the frames of a change last, and that the command
  passes its phrases and options on.
- That pasted tabs, no-break spaces and line endings are read as spaces and newlines. The proofs start
  from the phrase that this gives.
- That no file is written unless it was named after `-o` or with `--out`.
- That of the longest sequences, and the ways to line them up, the one that slides least is chosen.
- That the chosen letters really slide along their baselines, that the others hop with staggered
  starts and in the right colors, and that repeated letters take the shortest trips.
- That trading blocks of 120 to 400 characters takes at most twice as long to plan as a shuffled
  paragraph, and how long it plays. That's tried on 14 pairs of phrases.
- That any phrases that the font can draw get a picture, with every pen.

## The code

In src/, `layout` sets a phrase in the letters of `font` and `strokes`. `counting` says which are
alike, `anagrams` writes the report, and `subsequence` and `matching` choose which letter goes
where. `choreography`, `sliding` and `hopping` plan a change on a `stage`, from `routes`, `motion`
and the timetable in `traffic`, and `scene` checks it. `film` joins the changes, and `svg` writes
them. The lemmas are in src/proofs/.
