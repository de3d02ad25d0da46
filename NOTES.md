# Notes

## Open questions
- **Are `L` and `l` the same letter?** The spec matches "identical" letters and spells each phrase
  "exactly as given", so here they are different, and so are `e` and `é`. Punctuation marks count as
  letters, and spaces don't. "Listen" and "Silent" are therefore not a true anagram.
- **What is the longest common sequence of phrases with several lines?** A letter that changes line
  can't stay on its baseline, so here each line keeps a longest sequence that it has in common with
  the line that replaces it.

## Rules that must always hold
1. Each resting phrase is spelled exactly as I gave it.
2. No letter turns into a different one.
3. For a true anagram, nothing enters or leaves.
4. Letters never overlap, in any frame.
5. A longest common sequence stays on the baseline, and only the other letters hop.
6. Any phrases that can be drawn get their animation, even if the letters have to go one at a time.
7. The picture goes through all my phrases in order, and back to the first without a jump.
