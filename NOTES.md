# Notes

## Open questions
- **Are `L` and `l` the same letter?** The spec matches "identical" letters and spells each phrase
  "exactly as given", so here they are different, and so are `e` and `é`. Punctuation marks count as
  letters, and spaces don't. "Listen" and "Silent" are therefore not a true anagram, unless
  `--capitals` is given.
- **What is the longest common sequence of phrases with several lines?** A letter that changes line
  can't stay on its baseline, so here each line keeps a longest sequence that it has in common with
  the line that replaces it. Wrapping can therefore leave fewer letters sliding than one line would.
- **Must the kept letters stay in order while they slide?** The spec only has them slide without
  overlapping, so here a high mark may pass over a low one. From `V’,` to `’,V`, the comma goes under
  the apostrophe and ahead of it for a moment. It could wait instead, in a slightly longer change.
- **Should `--capitals` accept ǰ, ẗ, ẘ and ẙ?** Unicode has no one character for their capitals, so
  here they're refused, with a message that names the bare accent. They could stay small instead.

## Rules that must always hold
1. Each resting phrase is spelled exactly as I gave it.
2. No letter turns into a different one.
3. For a true anagram, nothing enters or leaves.
4. Letters never overlap, in any frame.
5. A longest common sequence stays on the baseline, and only the other letters hop.
6. Any phrases that can be drawn get their animation, even if the letters have to go one at a time.
7. The picture goes through all my phrases in order, and back to the first without a jump.

## Other rules that a user would notice
- Lines are centered, and wrapped to even lengths. A word is never split, even if it's too long.
- Spaces between words are kept, however many there are. Those at the ends of a line aren't drawn.
- Several lines move apart to make lanes for a change, and close up again afterward.
- If the phrases differ in their number of lines, the shorter one lines up where most letters stay.
- Of several longest sequences, the one that slides least is kept. The other repeated letters take
  the trips that are shortest together, by the sum of their squares. Going to the next line counts as
  about six capitals' width.
- A hopper whose route isn't free yet may wait in the lane next to its place.
- A hopper is red if it passes over the line that it lands in, and blue if it passes under that line,
  whichever way it set off.
- An accented letter is the same letter whether it was typed as one character or as two.
- A phrase may be empty, so that everything drops out. A single phrase gives a still picture.
- A viewer that doesn't animate shows the first phrase. The same input always gives the same SVG.
- An accent replaces the dot of an i or a j, and the cedilla of ģ is a turned comma above it.
- With `--capitals`, ß becomes SS.
