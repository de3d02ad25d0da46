# Reviews

## 2027-01-09, at fa107bb

I found one bug, and it's one of speed. I saw no wrong picture or report, and no crash.

### Bug: trading two blocks of repeated words takes minutes to plan

    a=$(printf 'Lemon %.0s' $(seq 33)); b=$(printf 'Fruit %.0s' $(seq 33))
    tmp/main "$a$b" "$b$a" -o slow.svg

**Right:** seconds. Each phrase has 396 characters, README.md gives about 6 s for 400, and a shuffled
paragraph of 340 took 8 s here.

**Seen:** 94 s, with no message. It's worst when the blocks have few different letters, and then
twice the text takes about 40 times as long:

| The two blocks | Characters | Time |
|-|-|-|
| `aaaa ` and `bbbb `, 20 of each | 200 | 14 s |
| 25 of each | 250 | 59 s |
| 30 of each | 300 | 369 s |
| 40 of each | 400 | 607 s |
| `TICK TOCK` and `hush now`, 21 lines of each | 399 | 104 s |
| `she loves me` and `SHE LOVES ME NOT`, 13 lines of each | 390 | 63 s |

Those in the table ran up to four at a time, on four cores. Each did end with a picture. It takes a
refrain or a pattern to get this slow: a sonnet of 600 characters with its halves traded took 24 s.

### For the owner to decide
- **With `--pen 18`, ī reads as a small T.** `Rīga līdz` looks like "RTga lTdz" at a phone's width,
  since the macron joins the stem. NOTES.md asks whether accents should rise, but doesn't say that a
  letter can then be taken for another.
- **Wrapping can halve the letters that slide.** From `The quick brown fox` to
  `The quick brown foxes`, 8 of the 16 letters hop, since the second phrase wraps. With `-w 30` none
  does. NOTES.md says that the sequence is chosen line by line, and SPEC.md just says a longest one.
- **A phrase that begins with `-o` is taken for that option.** `tmp/main -ology gooly` prints
  nothing, exits with 0, and saves a still "gooly" in a file named `logy`. Putting `--` before the
  phrases works, but neither `--help` nor README.md mentions it.
- **Some ordinary text is refused,** with exit code 2 and the character's code: a no-break space, a
  Windows line ending, a tab, a non-breaking hyphen, the low quote „, and n̈ or g̃, which Unicode
  doesn't have as single characters. The first two can't be seen in pasted text.

### What I tried
- About 17,000 random lists, through a checker of my own that plays the SVG's text. They mixed all
  287 characters, seven pens, widths, newlines, `--puzzle` and `--capitals`. It looked at spelling,
  overlaps at and between frames, the picture's edges, the loop's seam, what leaves and arrives, and
  the report. On single lines it also checked the longest sequence and the staggered starts. Another
  27,000 lists each got a picture.
- 1,500 lists gave the same bytes as the program from before `--pen`.
- The colors of 13,000 hops. One went over its line, round the end and under it, and was blue.
- Chromium played two puzzles, one of them an hour long. At 450 moments of each, every letter had the
  right place, shape, opacity and thickness. I tried no other browser.
- Empty and blank phrases, markup and the program's own SVG as a phrase, and odd pens, widths and holds.
- Saving through a link, four times at once, to a missing folder, and printing to a full disk. A
  refused phrase leaves the old file alone.
- Large input: 1,000 phrases (0.2 s), a report on 100,000 characters (0.1 s), and a shuffle of 1,600
  (79 s). 1,700 characters dropping out to an empty phrase took 2 s, but 713 MB.

## 2027-01-09, a second look, at d56fb56

I found no new bug. The code hasn't changed since the review above, so its bug is still open.

### For the owner to decide
- **When lines tie, the one that slides least can lose.** In `tmp/main $'ALONE\nA LONE' ALONE`, the
  first line is already right, but it drops out, and the second slides together. NOTES.md says that
  of several longest sequences, the one that slides least is kept. That held once the lines were
  lined up, but not in choosing how to line them up, where the middle wins a tie.
- **With `--puzzle`, marks can outvote letters.** From `...so` to `so...`, the three dots slide and
  both letters hop. The ticket said that marks slide or hop as before, so this may be wanted.
- **ď, ľ, ť and Ľ have a wedge on top.** Printed Czech and Slovak use a mark like an apostrophe
  beside them, as in `šťastie` and `Ľubica`. The font does follow print for the Latvian ģ.
- **Narrow columns plan more slowly than README.md says.** A shuffled paragraph of 399 characters
  took 11 s at the default width, 23 s with `-w 10`, and 27 s with `-w 1`. Reversing 40 names, one to
  a line, took 30 s. These ran four at a time, on four cores, and README.md gives about 6 s.

### What I tried
- The rules that the first review checked only on single lines, or not at all. About 31,000 lists
  went through a new checker that plays the SVG's text, with pens from 3 to 18 and five widths. It
  looked at wrapping, centering, spaces, the longest sequence on several lines, the least sliding,
  the shortest trips (by brute force), staggered starts, changes of case, fading marks and overlaps.
  The tie above was all that it found.
- The lists were made to be awkward: letters whose two cases differ most in width, such as î and Î,
  marks that can pass each other, blank lines and many repeats. Another 104,000 each got a picture.
- A puzzle played in an `<img>` in Chromium, in real time, which I looked at in 16 screenshots. I
  also looked at about 90 accented letters with four pens. There's no other browser here.
- About 30 long inputs in other shapes: one line, one word to a line, a column into a paragraph, 400
  blank lines, digits and DNA. None took over 30 s. 10,000 short phrases took 5 s, but 770 MB.
- Reports on 10,000 accented letters, newlines or spaces, and on 20 such long phrases (under 0.1 s).
- Saving to a named pipe, /dev/stdout, a folder, and hard, dangling and looping links. A save that's
  cut short by a size limit exits with 1, and leaves the old file whole.
- Phrases that look like options or their values, and options given twice. The last one wins, so
  `--pen 19 --pen 12` is accepted.
