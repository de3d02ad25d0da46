# Reviews

## 2027-01-09, at fa107bb

I found one bug, and it's one of speed. I saw no wrong picture or report, and no crash.

### Bug: trading two blocks of repeated words takes minutes to plan

    a=$(printf 'Lemon %.0s' $(seq 33)); b=$(printf 'Fruit %.0s' $(seq 33))
    tmp/main "$a$b" "$b$a" -o slow.svg

**Right:** seconds. Each phrase has 396 characters, README.md gives about 6 s for 400, and a shuffled
paragraph of 340 took 8 s here.

**Seen:** 94 s, with no message. It's worst when the blocks have few different letters, and then
twice the text takes about 40 times as long:

| The two blocks | Characters | Time |
|-|-|-|
| `aaaa ` and `bbbb `, 20 of each | 200 | 14 s |
| 25 of each | 250 | 59 s |
| 30 of each | 300 | 369 s |
| 40 of each | 400 | 607 s |
| `TICK TOCK` and `hush now`, 21 lines of each | 399 | 104 s |
| `she loves me` and `SHE LOVES ME NOT`, 13 lines of each | 390 | 63 s |

Those in the table ran up to four at a time, on four cores. Each did end with a picture. It takes a
refrain or a pattern to get this slow: a sonnet of 600 characters with its halves traded took 24 s.

### For the owner to decide
- **With `--pen 18`, ī reads as a small T.** `Rīga līdz` looks like "RTga lTdz" at a phone's width,
  since the macron joins the stem. NOTES.md asks whether accents should rise, but doesn't say that a
  letter can then be taken for another.
- **Wrapping can halve the letters that slide.** From `The quick brown fox` to
  `The quick brown foxes`, 8 of the 16 letters hop, since the second phrase wraps. With `-w 30` none
  does. NOTES.md says that the sequence is chosen line by line, and SPEC.md just says a longest one.
- **A phrase that begins with `-o` is taken for that option.** `tmp/main -ology gooly` prints
  nothing, exits with 0, and saves a still "gooly" in a file named `logy`. Putting `--` before the
  phrases works, but neither `--help` nor README.md mentions it.
- **Some ordinary text is refused,** with exit code 2 and the character's code: a no-break space, a
  Windows line ending, a tab, a non-breaking hyphen, the low quote „, and n̈ or g̃, which Unicode
  doesn't have as single characters. The first two can't be seen in pasted text.

### What I tried
- About 17,000 random lists, through a checker of my own that plays the SVG's text. They mixed all
  287 characters, seven pens, widths, newlines, `--puzzle` and `--capitals`. It looked at spelling,
  overlaps at and between frames, the picture's edges, the loop's seam, what leaves and arrives, and
  the report. On single lines it also checked the longest sequence and the staggered starts. Another
  27,000 lists each got a picture.
- 1,500 lists gave the same bytes as the program from before `--pen`.
- The colors of 13,000 hops. One went over its line, round the end and under it, and was blue.
- Chromium played two puzzles, one of them an hour long. At 450 moments of each, every letter had the
  right place, shape, opacity and thickness. I tried no other browser.
- Empty and blank phrases, markup and the program's own SVG as a phrase, and odd pens, widths and holds.
- Saving through a link, four times at once, to a missing folder, and printing to a full disk. A
  refused phrase leaves the old file alone.
- Large input: 1,000 phrases (0.2 s), a report on 100,000 characters (0.1 s), and a shuffle of 1,600
  (79 s). 1,700 characters dropping out to an empty phrase took 2 s, but 713 MB.
