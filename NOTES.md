# Notes

## Rules that must always hold
1. The picture rests on each phrase in order, spelled exactly as it was given, and goes back to the
   first without a jump.
2. No letter turns into a different one. With `--puzzle`, it only ever turns into its own other case.
3. With the same options, what the report calls spare or missing is exactly what drops out or
   arrives. So for a true anagram, nothing enters or leaves. With `--puzzle`, marks don't count, and
   may fade.
4. Nothing that can be seen overlaps, in any frame, whichever shape a letter has, and with any pen.
   A letter and its accent, raised or not, count as one thing.
5. A longest common sequence stays on the baseline, and only the other letters hop.
6. Any phrases that can be drawn get their animation, with every pen, even if the letters have to go
   one at a time.
7. Every stroke in every frame is exactly as thick as the user asked.
8. No file is written unless the user named it, as a word of its own after `-o`, or with `--out`.

## Other rules that a user would notice

### Phrases
- An accented letter is the same letter whether it was typed as one character or as two.
- With `--capitals`, ß becomes SS. The letters ǰ, ẗ, ẘ and ẙ have no capitals, so `--capitals` refuses
  them, and `--check --puzzle` lists them as they are.
- Pasted text is made plain only once a word is known to be a phrase. So one that begins with a dash
  and a tab or a no-break space needs `--`, though one with a dash and an ordinary space doesn't.
- A phrase may be empty, so that everything drops out. A single phrase gives a still picture.
- `--check` lists characters with their accents composed, and with `--puzzle`, as capitals.

### The picture at rest
- Lines are centered, and wrapped to even lengths. A word is never split, even if it's too long.
- Spaces never count toward an anagram. Those between words are kept, however many there are, and
  those at the ends of a line aren't drawn.
- An accent replaces the dot of an i or a j. The cedilla of ģ is a turned comma above it, which rises
  with a bold pen like any accent above. The dot of a plain i or j doesn't rise.
- Pens up to 13 change nothing but the thickness. From 14, the lines stand a little farther apart, as
  the letters do. The picture is then larger, and the letters may take other routes.
- A viewer that doesn't animate shows the first phrase. The same input always gives the same SVG.

### A change
- Several lines move apart to make lanes for a change, and close up again afterward. They don't move
  just for a puzzler's marks to fade, but if they do move, a fading mark rises or sinks with its line.
- If two ways to line up the lines keep as many letters, and those slide as far in total, the one
  that's nearest the middle is chosen.
- Kept marks may pass each other as they slide, as a comma does under an apostrophe.
- Repeated letters that hop take the trips that are shortest together, by the sum of their squares.
  Going to the next line counts as about six capitals' width.
- A hopper whose route isn't free yet may wait in the lane next to its place. Whichever way it set
  off, it's red if it passes over the line that it lands in, and blue if it passes under that line.
- To or from a phrase of over 100 characters, a hopper that's hemmed in may take square corners. If
  most letters change lines, all take tight corners, and some go farther out into the margins, so the
  picture is a little wider. The characters are counted as they're drawn, with spaces and newlines.
- With `--puzzle`, a letter changes case in one step. A hopper does it halfway through its flight,
  and a slider as near halfway as it has room to.
