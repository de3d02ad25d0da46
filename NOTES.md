# Notes

## Open questions
- May the routes of shorter phrases change too? Blocks of repeated words of up to 100 characters keep
  their pictures exactly, and so can take up to five times as long as a shuffled paragraph, though
  that's under 2 s. Only longer ones keep to the twice that you asked for.

## Rules that must always hold
1. Each resting phrase is spelled exactly as I gave it.
2. No letter turns into a different one. With `--puzzle`, it only ever turns into its own other case.
3. For a true anagram, nothing enters or leaves. With `--puzzle`, marks don't count, and may fade.
4. Nothing that can be seen overlaps, in any frame, whichever shape a letter has, and with any pen.
   A letter and its accent, raised or not, count as one thing.
5. A longest common sequence stays on the baseline, and only the other letters hop.
6. Any phrases that can be drawn get their animation, with every pen, even if the letters have to go
   one at a time.
7. The picture goes through all my phrases in order, and back to the first without a jump.
8. The report and the picture agree. With the same options, what's reported as spare or missing is
   exactly what drops out or arrives.
9. `--puzzle`, `--check` and `--pen` change nothing unless they're given, and `--pen 9` changes
   nothing. Every picture and report stays exactly as it is, unless I ask for a change to it.
10. Every stroke in every frame is exactly as thick as I asked.
11. No file is written unless I named it, as a word of its own after `-o`, or with `--out`.

## Other rules that a user would notice
- Without `--puzzle`, `L` and `l` are different letters, and marks count. Spaces never count.
- Lines are centered, and wrapped to even lengths. A word is never split, even if it's too long.
- Spaces between words are kept, however many there are. Those at the ends of a line aren't drawn.
- Several lines move apart to make lanes for a change, and close up again afterward.
- If the phrases differ in their number of lines, the shorter one lines up where most letters stay,
  then where those slide least in total, and then nearest the middle.
- The longest common sequence is chosen line by line, so wrapping can leave fewer letters sliding.
- Kept marks may pass each other as they slide, as a comma does under an apostrophe.
- Of several longest sequences, the one that slides least is kept. The other repeated letters take
  the trips that are shortest together, by the sum of their squares. Going to the next line counts as
  about six capitals' width.
- A hopper whose route isn't free yet may wait in the lane next to its place.
- To or from a phrase of over 100 characters, a hopper that's hemmed in may turn square corners. If
  most letters change lines, all take tight turns, and some go farther out into the margins, so the
  picture is a little wider. The characters are counted as they're drawn, with spaces and newlines.
- A hopper is red if it passes over the line that it lands in, and blue if it passes under that line,
  whichever way it set off.
- An accented letter is the same letter whether it was typed as one character or as two.
- Pasted text is made plain only once a word is known to be a phrase. So one that begins with a dash
  and a tab or a no-break space needs `--`, though one with a dash and an ordinary space doesn't.
- A phrase may be empty, so that everything drops out. A single phrase gives a still picture.
- A viewer that doesn't animate shows the first phrase. The same input always gives the same SVG.
- An accent replaces the dot of an i or a j, and the cedilla of ģ is a turned comma above it.
- With `--capitals`, ß becomes SS, and ǰ, ẗ, ẘ and ẙ are refused.
- With `--puzzle`, a letter changes case once, in one step, and stays solid. A hopper does it halfway
  through its flight, and a slider as near halfway as it has room to.
- With `--puzzle`, a mark that fades keeps its place in its line, so it rises or sinks with the line
  if the lines move. They don't move apart just for marks to fade.
- `--check` lists each character as often as it's over or short, with accents composed, in Unicode
  order. With `--puzzle` it lists capitals, except for ǰ, ẗ, ẘ and ẙ, which have none.
- Pens up to 13 change nothing but the thickness. From 14, letters and lines stand a little farther
  apart, so that they can't touch. The picture is then larger, and the letters may take other routes.
- The turned comma of ģ rises with a bold pen like any accent above. The dot of an i or a j doesn't.
