# Letters Changing Places

This command shows one phrase rearranging itself into another, as a looping SVG picture. It's for
people who make or publish anagrams, and it can also check whether two phrases really are anagrams.

    stet build
    tmp/main LEMON MELON -o lemon.svg

The first line builds the program as tmp/main, and the second saves a picture. Open lemon.svg in a
browser. LEMON rests for two seconds, and then the L hops over the line in red while the M passes
under it in blue. The E slides along to make room, and the O and N stay where they are. MELON rests
in its turn, and then changes back.

Every picture works that way. A longest common sequence of letters slides along the baseline, and
the other letters hop over or under it with staggered starts. If the phrases aren't anagrams, spare
letters drop out in gray, and missing ones arrive in green. The SVG has its own stroke letters and no
script, so it also plays in an `<img>` on a web page.

## Making a picture

Give as many phrases as you like, and put quotes around any that has a space. Each changes into the
next, and the last into the first. Without `-o`, the SVG is printed.

    tmp/main --capitals Listen Silent Tinsel --hold 1.5s > listen.svg

Ordinarily `L` and `l` are different letters, and punctuation counts. `--capitals` draws every
letter as a capital. `--puzzle` ignores both case and punctuation, and keeps your spelling.

    tmp/main --puzzle "Clint Eastwood" "Old West action" -o clint.svg

You can choose where the lines wrap, and how bold the letters are.

    tmp/main -w 14 "THE PUBLIC ART GALLERIES" "LARGE PICTURE HALLS I BET" -o art.svg
    tmp/main --pen 12 LEMON MELON -o bold.svg

If a phrase begins with a dash, put `--` after the options and before the phrases.

    tmp/main -o dash.svg -- -ology gooly

## Checking an anagram

`--check` prints a report instead of a picture. The number in brackets is how many characters count.

    $ tmp/main --check --puzzle "A decimal point" "I'm a dot in place!"
    1 to 2: anagram (13)

It compares each phrase with the next and, if there are three or more, the last with the first.

    $ tmp/main --check --puzzle Listen Silent "Tinsels, 7s"
    1 to 2: anagram (6)
    2 to 3: not an anagram
      missing: 7 S S
    3 to 1: not an anagram
      spare: 7 S S

Spare characters are those that the earlier phrase has over, which would drop out of the picture.
Missing ones are those that would arrive.

## Options

| Option | Meaning |
|-|-|
| `-o`, `--out FILE` | Save the SVG instead of printing it. `-o` takes its file only as the next word, and a longer word that begins with `-o` is refused. `--out=FILE` works too. |
| `-w`, `--width N` | Wrap lines at N characters. The default is 20, or more for long phrases. A newline in a phrase always starts a new line. |
| `--hold TIME` | Rest on each phrase for this long, from `100ms` to `60s`. The default is `2s`. |
| `--pen N` | Draw the strokes this thick, as a whole number from 3 to 18. The default is 9, and a capital is 70 high. From 14, the letters stand a little farther apart, and an accent above a letter rises one unit for each unit of pen over 13. Rings and double quotes may fill in. |
| `--capitals` | Draw every letter as a capital. |
| `--puzzle` | Ignore case and marks, as puzzlers do, but keep the spelling. A letter changes case on its way, and a spare or missing mark fades in its place. A mark is anything but a letter or a digit. Accents still count. |
| `--check` | Print a report instead of the picture. It needs two phrases or more, and can't be used with `-o`. |
| `--` | Take every word after this as a phrase. |

The program exits with 0 if all went well, with 1 if it couldn't save or print, and with 2 if it
refused an option or a phrase. `--check` exits with 3 unless all the phrases are anagrams.

## Limits and times

The font has printable ASCII and ‘ ’ “ ” – — …. It also has the letters A to Z, in either case, with
one grave, acute, circumflex, tilde, macron, diaeresis, ring, caron or cedilla, if Unicode has that
letter as a single character. The caron of ď, ľ, ť and Ľ is a wedge on top, where printed Czech and
Slovak have a mark like an apostrophe. Anything else, such as ż, ğ, ø or n̈, is refused.

In a phrase, a tab or a no-break space (U+00A0 or U+202F) is one ordinary space. A carriage return,
alone or with a newline after it, is one newline. Newlines at the very end are dropped.

These are the times to plan two phrases on a fast computer. A slower one may take twice as long.

| Characters | A shuffled paragraph | The same with `-w 1` | Two blocks of repeated words that trade places |
|-|-|-|-|
| 100 | 0.3 s | 0.6 s | up to 1.5 s |
| 400 | 2.5 s | 1.5 s | 2 to 2.5 s |
| 1,600 | 20 s | 8 s | 35 to 45 s, and 1 GB of memory |

At other widths, the paragraph of 400 takes from 0.5 to 3.5 s. The boldest pens can take about half as
long again. Long phrases also play for longer: a change of 400 characters lasts 20 to 35 s, and one of
1,600 about a minute, or over two if blocks trade places.
A report on 10,000 characters takes a few hundredths of a second.

## What is proved, and what is only tested

The proofs are about the *film*, which is the program's plan of every letter's place in every frame.
They start from each phrase's text as it's to be drawn. They don't cover writing the film as an SVG,
and they don't promise that a run finishes, or how soon. Here a "letter" is any character but a space
or a newline. Two are *alike* if they're identical or, with `--puzzle`, if they have the same capital.

### Proved

- A phrase is laid out with all of its letters and no others, in order. A letter and its accent count
  as one. A phrase is only refused for a character that the font lacks, or with `--capitals`, for
  one whose capital it lacks.
- The film rests on each phrase in turn for the whole hold, and ends on the first. At rest, each of
  the phrase's letters is solid and still in its place, and nothing else can be seen.
- In a change, each letter either goes to the place of one that's alike, or leaves, or arrives. None
  leaves while one like it arrives.
- A letter that goes to a new place is solid all the way, and never turns into a different one. With
  `--puzzle` it may change case, once at most.
- If two phrases have just the same letters and marks, nothing enters, leaves or fades. With
  `--puzzle`, their case may differ.
- `--check` finds each spare or missing character as often as it's over or short, in Unicode order.
  Those are just the ones that leave or arrive in the film, apart from the marks that `--puzzle`
  ignores.
- The letters that are chosen to slide are a longest common sequence, line by line. So wrapping can
  leave fewer of them. A phrase with fewer lines is lined up where the most letters can slide.
- Every pen has the same characters, with the same strokes, except that an accent above a letter
  rises one unit for each unit of pen over 13. Which strokes are such an accent is only tested.
- In every frame, each letter has a box around it, with room for its strokes at the chosen pen.

### Checked whenever a picture is made

The program checks that the boxes of visible letters never overlap during a change. If they did, it
would stop before writing anything. It's proved that once the changes pass this check, those boxes
don't overlap anywhere in the film, even between frames. A letter shares its box with its accent.

### Only tested

**The command.** Tests check that the phrases and options reach the picture, that a bad option is
refused, and that pasted tabs, no-break spaces and line endings are read as spaces and newlines. They
also check that no file is written unless it was named after `-o` or with `--out`.

**The font.** The strokes are compared with src/specimen.txt, which anyone can read, to see that each
character looks like itself. Tests of the whole font check that no two characters have the same
strokes, that an accented letter is its plain letter and its accent, and that an accent above a letter
is as clear of it with a bolder pen as at 13. No test judges how the characters read with a bold pen.

**The lines.** Tests check the spaces, the line breaks and the centering, and that the pen doesn't
change where lines break.

**Which letter goes where.** Which characters have the same capital, and which are marks, is tried
for the whole font. Of the longest sequences, and the ways to line them up, the one that slides least
in total is chosen, and repeated letters take the shortest trips. Both are compared with a search of
every choice, on short phrases.

**How the letters move.** Tests check that the chosen letters really slide along their baselines, and
that the others hop with staggered starts and in the right colors. They check that letters drop out or
come down, that a puzzler's marks fade in place in plain ink, and how long each frame lasts. Generated
phrases are used to check that whatever the font can draw gets a picture, with every pen.

**The SVG.** Tests compare its markup, and play its text back to see that it shows the film. They look
at each frame, the spelling, the thickness of the strokes, overlaps, the edges of the picture and the
seam of the loop. None uses a browser. Twelve pictures are also pinned by their digests, so that any
change to them is noticed.

**The report.** Tests check its verdict of "anagram" or "not an anagram", the rest of its wording,
which phrases it compares and its exit codes, and that the pen doesn't change it.

**Speed.** A script checks that trading blocks of 120 to 400 characters takes at most twice as long to
plan as a shuffled paragraph, and how long the picture plays, on 14 pairs of phrases. Another checks
that a report on 10,000 characters takes under a second.

## The code

In src/, `main` reads the options, and `input` makes the arguments into phrases. `layout` sets a
phrase in the letters of `font` and `strokes`. `counting` says which are alike, `anagrams` writes the
report, and `subsequence` and `matching` choose which letter goes where. `choreography`, `sliding` and
`hopping` plan a change on a `stage`, from `routes`, `motion` and the timetable in `traffic`.
`performing` makes the plan into poses, fades and colors, and `scene` checks those. `film` joins the
changes, and `svg` writes them.

The lemmas are in src/proofs/. Each module's tests are beside it, those in src/command/ run the whole
command, and the scripts in test/ run the built program. NOTES.md has the rules that a change has to
keep. These two commands check everything:

    stet prove --thorough
    stet test --thorough --scripts
