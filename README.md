# Letters Changing Places

Animates each phrase rearranging into the next, and the last into the first, as a looping SVG.

A longest common sequence of letters slides along the baseline. The others hop over (red) and under
(blue) with staggered starts, spare letters drop out (gray), and missing ones arrive (green). The
SVG has its own stroke letters and no script, so it plays in a browser or in an `<img>`.

## Running it

    stet build    # writes tmp/main

    tmp/main LEMON MELON -o lemon.svg
    tmp/main --capitals Listen Silent Tinsel --hold 1.5s > listen.svg
    tmp/main -w 14 "THE PUBLIC ART GALLERIES" "LARGE PICTURE HALLS I BET" -o art.svg

| Option | Meaning |
|-|-|
| `-o`, `--out FILE` | Save the SVG instead of printing it. |
| `-w`, `--width N` | Wrap lines at N characters. The default is 20, or more for long phrases. A newline in a phrase always starts a new line. |
| `--hold TIME` | How long each phrase rests, from `100ms` to `60s`. The default is `2s`. |
| `--capitals` | Draw every letter as a capital. Without it, `L` and `l` are different letters. |

The font has printable ASCII, curly quotes, dashes, the ellipsis, and Latin letters with one common
accent. Any other character is refused with exit code 2, as is a bad option. A failed save gives 1.

A sentence takes under a second to plan, 400 characters about 6 s, and 1,600 about 90 s.

## How sure it is

**Proved,** about the choice of which letter goes where:
- Only identical letters are paired.
- Each letter of either phrase is paired, dropped or brought in exactly once, and none is dropped
  while an identical one is brought in.
- For a true anagram, none is dropped or brought in.

**Checked on every run:** the letters' boxes never overlap. A change that fails the check stops the
program before anything is written. It's proved that a change that passes has no overlap at any
moment, even between two of its steps.

**Only tested:**
- That the SVG shows what was planned. The tests play its text back, and look at the spelling of
  each resting phrase, at overlaps, at the edges of the picture and at the seam of the loop.
- That each letter's ink is inside its box.
- That the sequence on the baseline is a longest one, and that the starts are staggered.
- That a plan is always found.

## The code

In src/, `layout` sets a phrase in the letters of `font` and `strokes`. `subsequence` and `matching`
choose which letter goes where. `choreography` and `hopping` plan a change on a `stage`, from
`routes`, `motion` and the timetable in `traffic`, and `scene` checks it. `film` joins the changes,
and `svg` writes them.
